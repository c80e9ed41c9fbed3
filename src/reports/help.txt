usage: tuner [options]
Tries textbook and searched PID gains on a delayed, saturating process, and recommends the
fastest setting that keeps to an overshoot limit. All times are in seconds.
Give the largest step and load that you expect. Smaller steps are tested too, but larger steps
and loads aren't, and can swing forever.
A tank's level needs an integrator, and settles much sooner with a low weight, as in:
tuner --gain 1 --integrator 100 --delay 10 --min 0 --max 100 --step 5 --overshoot 5 --weight 0
  --gain GAIN            a gain in the chain, in output per unit of the actuator (can be repeated)
  --integrator SECONDS   a part whose output changes each second by its input over this; only one
  --lag SECONDS          a first-order lag's time constant (can be repeated)
  --delay SECONDS        a pure delay; delays add up, to at most 1e12 (can be repeated)
  --min POSITION         the actuator's lowest position (required)
  --max POSITION         the actuator's highest position (required)
  --rest POSITION        its position before the step (default: midway)
  --slew RATE            the furthest that it can move in a second (default: no limit)
  --step CHANGE          the change of target, in the output's units (required)
  --overshoot PERCENT    the most overshoot to accept, as a percentage of the change (required)
  --band PERCENT         how near the target counts as settled, as a percentage of the change (2 by default)
  --max-wear TRAVEL      the most actuator travel to accept in one run (default: no limit)
  --uncertainty PERCENT  how far to misestimate the gain, lags and delay (20 by default)
  --disturbance LOAD     a load, in the actuator's units (default: worth half of the step, or with an integrator a tenth
                         of the way from --min to --rest)
  --noise DEVIATION      the sensor's standard deviation (default: 0.2% of the step)
  --sample SECONDS       the controller's sample period (default: to suit the process)
  --weight SHARE         the setpoint weight: how much of a target change Kp acts on, from 0 to 1 (1 by default)
  --form FORM            how your controller takes its gains: parallel is Kp, Ki and Kd, and standard is Kp, Ti and Td,
                         with the times in seconds (one of parallel, standard) (parallel by default)
  --runs                 also list every run of every candidate
  -h, --help
