Process   gain 3, lag 30 s, delay 6 s
Actuator  0 to 100, resting at 50, moving at most 1 a second
Tests     step 12, disturbance 2, noise 0.024, on the process as described
Limits    overshoot at most 10%, settling within 5%

Recommended: IMC PID, refined
  Kp 1.14, Ki 0.037, Kd 4.13
  Sampled every 2 s, with the derivative of the measurement filtered over 0.362281 s.
  At worst it overshoots by 9.91% and settles in 44.9 s.
  The actuator stays between 42 and 62.

    Candidate                        Kp       Ki    Kd  Overshoot %   worst  Settling s  worst  Wear  worst
 1  IMC PID, refined               1.14    0.037  4.13         9.91    9.91        44.9   44.9  27.1   27.1
 2  Cohen-Coon PID, refined        1.15   0.0367  4.16         9.93    9.93        44.9   44.9  27.5   27.5
 3  Ziegler-Nichols PID, refined   1.09   0.0347  3.14         9.76    9.76        46.8   46.8  24.1   24.1
 4  AMIGO PID, refined            0.904   0.0319   1.3         9.82    9.82        48.3   48.3  17.9   17.9
 5  IMC PID                        1.06   0.0317  3.33         5.24    5.24        50.1   50.1  23.5   23.5
 6  Tyreus-Luyben PI, refined     0.799   0.0264     0         9.91    9.91        52.8   52.8    18     18
 7  Lambda PI, refined            0.712   0.0267     0        10.00   10.00        52.9   52.9  15.1   15.1
 8  SIMC PI, refined              0.711   0.0267     0        10.00   10.00        52.9   52.9  15.1   15.1
 9  Ziegler-Nichols PI, refined    0.72   0.0266     0         9.96    9.96          53     53  15.4   15.4
10  SIMC PI                       0.714   0.0238     0         6.15    6.15        58.5   58.5    15     15
11  Lambda PI                      0.27  0.00901     0         0.00    0.00         122    122  4.26   4.26
12  Tyreus-Luyben PI              0.769   0.0136     0         0.00    0.00         123    123  16.8   16.8

Rejected
 -  Ziegler-Nichols PI             1.11   0.0516     0        45.76   45.76          62     62  31.1   31.1
      overshoots by 45.76% on the step of a tenth, with the process as described
 -  Ziegler-Nichols PID            1.48    0.115  4.76        76.74   76.74        66.7   66.7  41.3   41.3
      overshoots by 76.74% on the step of a tenth, with the process as described
 -  Cohen-Coon PID                 1.99    0.126  4.85       108.10  108.10       never  never  5340   5340
      fails to settle after the step of a fifth, with the process as described
 -  AMIGO PID                      0.71   0.0378  2.32        16.69   16.69        71.2   71.2  14.5   14.5
      overshoots by 16.69% on the step of a fifth, with the process as described

Each figure is for the process as described, and is followed by the worst on any tested process.
Wear is the furthest that the actuator travels in one run.
