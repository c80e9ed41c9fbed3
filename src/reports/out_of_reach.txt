Process   gain 2, lag 30 s, delay 6 s
Actuator  0 to 100, resting at 50
Tests     step 10, disturbance 60, noise 0.02, on the process as described
Limits    overshoot at most 5%, settling within 2%

Nothing is recommended, since every candidate was rejected.
  With the process as described, the actuator would need to reach -5 to cancel the disturbance.

   Candidate                        Kp      Ki    Kd  Overshoot %  worst  Settling s  worst  Wear  worst

Rejected
-  Ziegler-Nichols PI             1.66  0.0773     0        42.21  42.21       never  never  56.9   56.9
      fails to settle after the disturbance, with the process as described
-  Ziegler-Nichols PI, refined    1.66  0.0773     0        42.21  42.21       never  never  56.9   56.9
      fails to settle after the disturbance, with the process as described
-  Ziegler-Nichols PID            2.21   0.172  7.13        67.45  67.45       never  never   137    137
      fails to settle after the disturbance, with the process as described
-  Ziegler-Nichols PID, refined   2.21   0.172  7.13        67.45  67.45       never  never   137    137
      fails to settle after the disturbance, with the process as described
-  Tyreus-Luyben PI               1.15  0.0203     0         0.00   0.00       never  never  59.3   59.3
      fails to settle after the disturbance, with the process as described
-  Tyreus-Luyben PI, refined      1.15  0.0203     0         0.00   0.00       never  never  59.3   59.3
      fails to settle after the disturbance, with the process as described
-  Cohen-Coon PID                 2.98    0.19  7.28        99.53  99.53       never  never   927    927
      fails to settle after the disturbance, with the process as described
-  Cohen-Coon PID, refined        2.98    0.19  7.28        99.53  99.53       never  never   927    927
      fails to settle after the disturbance, with the process as described
-  AMIGO PID                      1.06  0.0567  3.48        15.13  15.13       never  never    55     55
      fails to settle after the disturbance, with the process as described
-  AMIGO PID, refined             1.06  0.0567  3.48        15.13  15.13       never  never    55     55
      fails to settle after the disturbance, with the process as described
-  IMC PID                         1.6  0.0476     5         4.45   4.45       never  never  61.3   61.3
      fails to settle after the disturbance, with the process as described
-  IMC PID, refined                1.6  0.0476     5         4.45   4.45       never  never  61.3   61.3
      fails to settle after the disturbance, with the process as described
-  SIMC PI                        1.07  0.0357     0         4.11   4.11       never  never    55     55
      fails to settle after the disturbance, with the process as described
-  SIMC PI, refined               1.07  0.0357     0         4.11   4.11       never  never    55     55
      fails to settle after the disturbance, with the process as described
-  Lambda PI                     0.405  0.0135     0         0.00   0.00       never  never    55     55
      fails to settle after the disturbance, with the process as described
-  Lambda PI, refined            0.405  0.0135     0         0.00   0.00       never  never    55     55
      fails to settle after the disturbance, with the process as described

Each figure is for the process as described, and is followed by the worst on any tested process.
Wear is the furthest that the actuator travels in one run.
