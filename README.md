# Control Loop Tuner

Tries textbook and searched PID gains on a delayed, saturating process, and recommends the fastest
setting that keeps to your overshoot limit.

## Running it
Build it with `stet release -o out/tuner`. For an oven with a gain of 2, lags of 60 s and 10 s, a
delay of 15 s and a heater that goes from 0 to 100:

    out/tuner --gain 2 --lag 60 --lag 10 --delay 15 --min 0 --max 100 --step 10 --overshoot 5

The report has a recommendation, and then every candidate's overshoot, settling time and wear:

    Recommended: Cohen-Coon PID, refined
      Kp 0.885, Ki 0.0103, Kd 11.6
      Sampled every 2 s, with the derivative of the measurement filtered over 1.31 s.
      At worst it overshoots by 4.96% and settles in 302 s.
      The actuator stays between 43.2567 and 60.9773.

Give `--sample` your controller's real period, and `--noise` your sensor's real noise. `--slew` limits
the actuator's speed, `--max-wear` trades speed for a calmer actuator, and `--runs` lists every run.
`--help` has the rest. It exits with 0 if it recommends a setting, 1 if it rejects every candidate,
2 for a wrong command line, and 3 if the report couldn't be written.

It usually takes from under a second to a few seconds. A short `--sample` takes longer in
proportion: on four cores, the oven takes about 4 s at 0.1 and 45 s at 0.01.

## What it tries
- **The controller** adds `Kp × error + Ki × ∫error − Kd × d(measurement)/dt` to the actuator's
  position. The derivative is filtered over `Kd / Kp / 10`, and the integral stops growing while the
  actuator can't follow. If yours takes times, `Ti = Kp / Ki` and `Td = Kd / Kp`.
- **16 candidates:** Ziegler-Nichols PI and PID, Tyreus-Luyben PI, Cohen-Coon PID, AMIGO PID, IMC PID,
  SIMC PI and Lambda PI, each as the textbook gives it and as a search refines it.
- **Up to 9 processes:** yours, and each mix of its gain, lags and delay being 20% too low or too
  high (`--uncertainty`).
- **5 runs on each:** your step, the step back, a step a hundredth of the size (since saturation can
  hide overshoot), a load disturbance, and sensor noise.

Candidates are ranked by their slowest run. Wear is the furthest that the actuator travels in a run.

## How accurate it is
The lags are solved exactly, and the output counts at every moment, also between samples. The
overshoot, settling time and wear of a run that settles are the true ones, to the digits printed.
An error under 0.001 of a percentage point, at a peak or at the band's edge, doesn't count. A run
that never settles has only the figures that it had reached when it was stopped.

## What's proved, and what's only tested
Proved, of the simulated runs:
- The recommended gains settle, and keep to the overshoot limit, in every run on every tested
  process. So do all the other ranked gains, and none of them is faster.
- Each of the 16 candidates is in the ranked list or the rejected list exactly once. A rejected one
  has a run with the fault that it's rejected for.
- The actuator is always within its limits, and no move exceeds its slew rate for the time it's given.

Only tested:
- That the simulated runs are the true ones, and so that ranked gains truly keep to your limit.
  They're compared with formulas, and with a separate, slow simulation of chosen and generated loops.
  Peaks and the band's edge have to agree to 0.001 of a percentage point, and wear to a millionth.
- The textbook formulas, the choice of misestimates, and the printed report.
- That the search finds good gains. It may miss faster ones, or miss the only acceptable ones.

Nothing is checked about processes or step sizes between the tested ones.
