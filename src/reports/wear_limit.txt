Process   gain 3, lag 30 s, delay 6 s
Actuator  0 to 100, resting at 50, moving at most 1 a second
Tests     step 12, disturbance 2, noise 0.024, on the process as described
Limits    overshoot at most 40%, settling within 5%, wear at most 12

Recommended: Tyreus-Luyben PI, refined
  Kp 0.559, Ki 0.0241, Kd 0
  Sampled every 2 s.
  At worst it overshoots by 7.82% and settles in 58.6 s.
  The actuator stays between 46.0311 and 57.9689.

   Candidate                        Kp       Ki     Kd  Overshoot %   worst  Settling s  worst  Wear  worst
1  Tyreus-Luyben PI, refined     0.559   0.0241      0         7.82    7.82        58.6   58.6    12     12
2  Lambda PI, refined            0.559   0.0241      0         7.82    7.82        58.6   58.6    12     12
3  Ziegler-Nichols PI, refined   0.558   0.0241      0         7.85    7.85        58.6   58.6    12     12
4  SIMC PI, refined              0.558   0.0241      0         7.85    7.85        58.6   58.6    12     12
5  IMC PID, refined              0.565   0.0238   0.23         7.03    7.03        59.9   59.9  11.9   11.9
6  Cohen-Coon PID, refined       0.568   0.0239  0.342         7.02    7.02        60.1   60.1    12     12
7  Ziegler-Nichols PID, refined  0.574   0.0234  0.628         6.22    6.22        61.7   61.7  11.9   11.9
8  AMIGO PID, refined             0.59   0.0233   1.08         5.88    5.88        63.1   63.1    12     12
9  Lambda PI                      0.27  0.00901      0         0.00    0.00         122    122  4.26   4.26

Rejected
-  Ziegler-Nichols PI             1.11   0.0516      0        45.76   45.76          62     62  31.1   31.1
      overshoots by 45.76% on the step of a tenth, with the process as described
-  Ziegler-Nichols PID            1.48    0.115   4.76        76.74   76.74        66.7   66.7  41.3   41.3
      overshoots by 76.74% on the step of a tenth, with the process as described
-  Tyreus-Luyben PI              0.769   0.0136      0         0.00    0.00         123    123  16.8   16.8
      passes the wear limit, with 16.7917, on the step, with the process as described
-  Cohen-Coon PID                 1.99    0.126   4.85       108.10  108.10       never  never  5340   5340
      fails to settle after the step of a fifth, with the process as described
-  AMIGO PID                      0.71   0.0378   2.32        16.69   16.69        71.2   71.2  14.5   14.5
      passes the wear limit, with 14.5148, on the step, with the process as described
-  IMC PID                        1.06   0.0317   3.33         5.24    5.24        50.1   50.1  23.5   23.5
      passes the wear limit, with 23.5181, on the step, with the process as described
-  SIMC PI                       0.714   0.0238      0         6.15    6.15        58.5   58.5    15     15
      passes the wear limit, with 14.965, on the step, with the process as described

Each figure is for the process as described, and is followed by the worst on any tested process.
Wear is the furthest that the actuator travels in one run.
