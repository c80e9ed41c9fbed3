# Control Loop Tuner

This command finds PID gains for a machine before you touch the real one. You describe the machine as
a chain of gains, lags and delays, and give its actuator's limits. The command simulates gains from the
textbook rules and from a search, both on your machine and on misestimates of it. It then recommends
the fastest setting that keeps to your overshoot limit.

## Running it
Build it with `stet release -o out/tuner`. Say that an oven has a gain of 2, lags of 60 s and 10 s, a
delay of 15 s and a heater that goes from 0 to 100. This tunes it to follow a change of 10 in its
target, with at most 5% of overshoot:

    out/tuner --gain 2 --lag 60 --lag 10 --delay 15 --min 0 --max 100 --step 10 --overshoot 5

The report begins with what was tested, and then gives this recommendation:

    Recommended: Cohen-Coon PID, refined
      Kp 0.902, Ki 0.0104, Kd 12.4
      Sampled every 2 s, with the derivative of the measurement filtered over 1.37472 s.
      At worst it overshoots by 4.99% and settles in 302 s.
      The actuator stays between 43.0667 and 61.1606.

A table follows, with every candidate's overshoot, settling time and wear. Each candidate is either
ranked, or rejected with a reason.

**Enter the filter's time as it's printed, along with the gains.** A large Kd can come with a very long
filter, and those gains were tested only with that filter.

**Give the largest `--step` and `--disturbance` that you expect.** Larger ones aren't tested, and gains
that suit yours can swing forever after them.

Repeat `--gain`, `--lag` and `--delay` for each part of your chain, in any order. Gains multiply, and
delays add up. Each delay has to be 0 or from 1e-12 to 1e12, and so does their sum.

### The terms that this page uses
- The *band* is how near the target counts as settled. It's 2% of the step, unless you give `--band`.
- *Wear* is how far the actuator travels in a run, both ways. A candidate's is that of its worst run.
- A *tank* is any process with an integrator. Its *time to fill* is how long the step takes with the
  actuator at the limit nearer to `--rest`.
- A *response time* is the delay, the lags and one sample period, added up. It also includes a tank's
  time to fill and, with `--slew`, the time that the actuator needs to travel as far as the step or the
  disturbance asks. The oven's is 87 s.

### Kp, Ti and Td
If your controller takes a gain, an integral time and a derivative time, add `--form standard`. The
default, `--form parallel`, gives Kp, Ki and Kd. The same oven then gets this:

    Recommended: Ziegler-Nichols PID, refined
      Kp 0.909, Ti 87.1 s, Td 13.9 s
      Sampled every 2 s, with the derivative of the measurement filtered over 1.39 s.
      At worst it overshoots by 5.00% and settles in 302 s.

The table then has `Ti s` and `Td s` columns too. Enter the numbers as they are: each has at most three
significant digits, and it's those rounded numbers that were tested. So the figures, and the gains that
the search finds, can differ between the forms. A Td of 0 means no derivative term.

This form can't give an integral term alone, which some rules ask for on a pure delay. That gets a tiny
Kp, with a Ti of a thousandth of the sample period. There's no shortest Ti, so if your panel won't
take those, choose another ranked candidate.

### A tank, and a setpoint weight
For a process that doesn't level off, such as a tank's level or a motor's position, add one
`--integrator`. Its output changes each second by its input over that many seconds. Here, holding the
valve 10 above `--rest` raises the level by 0.1 a second, forever:

    out/tuner --gain 1 --integrator 100 --lag 5 --delay 10 --min 0 --max 100 --step 5 --sample 2 \
      --overshoot 5 --weight 0

    Recommended: Cohen-Coon PID, refined
      Kp 6.56, Ki 0.11, Kd 53.6
      These gains need a setpoint weight of 0.
      Sampled every 2 s, with the derivative of the measurement filtered over 0.817073 s.
      At worst it overshoots by 2.00% and settles in 158 s.

The level holds still at `--rest`, which has to be strictly between `--min` and `--max`. The default
disturbance is a tenth of the way from `--min` to `--rest`, and the actuator has to be able to more
than cancel it. A misestimated gain changes the rate, and misestimated lags leave the integrator alone.

`--weight` is your controller's setpoint weight, from 0 to 1, and works on any process. It's how much
of a target change the proportional term acts on, so it does nothing to a disturbance or noise. It
isn't searched. With the default of 1, a tank overshoots unless its integral is very slow, and this
one takes 1760 s to settle.

### Other options, and exit codes
Give `--sample` your controller's real period, and `--noise` your sensor's real noise. `--slew` gives
the actuator's speed, `--max-wear` trades speed for a calmer actuator, and `--runs` lists every run.
`--help` has the rest. It exits with 0 if it recommends a setting, 1 if it rejects every candidate,
2 for a wrong command line, and 3 if the report couldn't be written. A closed pipe ends it with 141.

### How long it takes
It usually takes from under a second to a few seconds. The time goes with the number of samples in a
response time, and with how many response times the best gains take to settle. These timings are from
four cores, and are only rough.

| Machine | Samples in a response time | Time |
|-|-:|-:|
| The oven | 44 | 0.2 s |
| with `--sample 0.1` | 850 | 3 s |
| and `--slew 1` | 900 | 5 s |
| or noise that's too loud for any gains | 850 | 15 s |
| The oven with `--sample 0.01` | 8,500 | 30 s |
| A lag of an hour, with `--sample 1` | 3,600 | 7 s |
| and `--max-wear 100` | 3,600 | 20 s |
| or a wear limit that nothing can meet | 3,600 | 45 s |
| The tank, with a weight of 1 | 14 | 0.4 s |
| and `--sample 0.1` | 250 | 6 s |
| and `--max-wear 100` | 250 | 8 s |

A tank with a weight of 1 has long runs, and its response time includes the time that it takes to fill.
With a few hundred samples in that, it takes up to half a minute, and with thousands, minutes. A tiny
overshoot limit, if only a very slow integral can meet it, takes up to ten times as long again.

## What it tries
- **The controller** adds `Kp × error + Ki × ∫error − Kd × d(measurement)/dt` to the actuator's
  position. The derivative is filtered over `Kd / Kp / 10`, and the integral stops growing while the
  actuator can't follow. With `--weight`, the first term is `Kp × (weight × the target's change − the
  measurement's change)`, both counted from the start of the run. With `--form standard`, it's the same
  controller, whose Ki is `Kp / Ti` and whose Kd is `Kp × Td`. Its filter is a tenth of Td.
- **The actuator** jumps to its new position at each sample. With `--slew`, it sets off at exactly that
  rate, goes no further than it can in a period, and stays where it arrives. So a move of 3 at a slew
  of 1 takes 3 s of a 10 s period. The process feels that travel after its delay. A disturbance
  arrives all at once.
- **The 16 candidates** are Ziegler-Nichols PI and PID, Tyreus-Luyben PI, Cohen-Coon PID, AMIGO PID, IMC PID,
  SIMC PI and Lambda PI, each as the textbook gives it and as a search refines it.
- **Up to 9 processes** are tested. They're yours, and each mix of its gain, lags and delay being 20%
  too low or too high (`--uncertainty`).
- **10 runs** are made on each process. They're your step; steps of a half, a fifth, a tenth, a
  twentieth, a fiftieth and a hundredth of it; the step back; a load disturbance; and sensor noise.
  Each smaller step starts from rest, and has percentages of its own size. They're tried because
  saturation can hide an overshoot, and a slew rate can cause one at some sizes only.

A run's settling time is when the output enters the band for good. Candidates are ranked by the longest
settling time of any run, whether a target change or a disturbance, on any tested process.

To settle, a run has to enter the band for good within 200 response times, and then come to rest.
Otherwise its time is "never". It's at rest once the output has stayed within 0.01% of the target for a
*rest time*. That's a response time of the tested process, without the actuator's travel. A tank that's
drifting away isn't at rest.

The noise lasts for 50 response times, and rejects a candidate if it shakes the real output out of the
band. Its wear counts only the first five. Only one stretch of noise is tried, so other noise may still
shake ranked gains out.

### The rules for an integrator
`T` is the integrator's seconds over the gain. `θ` is the delay, half of the longest lag, all of the
other lags and half a sample period. `Ku` and `Pu` are the gain and the period at which the whole
chain oscillates steadily, with half a sample period added to its delay.

| Rule | Kp | Ti | Td |
|-|-|-|-|
| Ziegler-Nichols PI | 0.45 Ku | Pu / 1.2 | |
| Ziegler-Nichols PID | 0.6 Ku | Pu / 2 | Pu / 8 |
| Tyreus-Luyben PI | Ku / 3.2 | 2.2 Pu | |
| Cohen-Coon PID, as its lag grows without end | 4T / (3θ) | 32θ / 13 | 4θ / 11 |
| AMIGO PID | 0.45 T / θ | 8θ | θ / 2 |
| IMC PID, with λ = θ | 4T / (3θ) | 3θ | 5θ / 12 |
| SIMC PI | T / (2θ) | 8θ | |
| Lambda PI, with λ = 3θ | 7T / (16θ) | 7θ | |

## How accurate it is
The lags and the integrator are solved exactly, but for rounding, also while the actuator travels. The
output counts at every moment, also between samples. The overshoot, settling time and wear of a run
that settles are the true ones, to the digits printed. An error under 0.001 of a percentage point, at
a peak or at the band's edge, doesn't count. A run that never settles has only the figures that it had
reached when it was stopped.

A wild loop whose actuator keeps meeting its limits or its slew rate can be chaotic, so that rounding
alone changes its figures. Such gains are never ranked. A run is *erratic* if raising its process's gain
by a billionth of itself moves the output, at any sample, by over 0.001 of a percentage point. A
candidate that has such a run, and no other fault, is rejected as erratic. So only a rejected
candidate's figures can be chaotic. They're printed as simulated, and any fault that they show counts.

Even a calm loop is erratic if the disturbance moves its output by about 10,000 times `--step` or more,
since a billionth of that is over 0.001 of a percentage point. Such gains are rejected, though nothing
about them is chaotic.

## What it can miss
Only the tested processes and step sizes are checked. Between them, even the recommended gains can
pass your overshoot limit, as they do for this machine:

    out/tuner --gain 2 --lag 5 --delay 18 --min 0 --max 100 --step 10 --overshoot 10 --sample 6

This recommends Kp 0.141, Ki 0.0138 and Kd 1.58, which overshoot by at most 9.52% on the tested
processes. But if the gain is 20% high, the lag 20% low and the delay just as described, they overshoot
by 13%.

The search may miss faster gains, or miss the only acceptable ones. It doesn't look for an integral time
of over 10,000 response times, which is about the slowest that can count as coming to rest.

## What's proved, and what's only tested
It's proved that the recommended gains settle and keep to your limits in every simulated run, and that
no ranked gains are faster. **That the simulated runs are the true ones is only tested,** and so it's
only tested that ranked gains truly keep to your limit. The proofs are about the runs that finish, and
it's only tested that the command finishes without crashing.

The rest of this section gives the details, a subject at a time.

### The ranking
These are proved:
- All ranked gains settle, and keep to your overshoot and wear limits, in every run on every tested
  process. None of them is faster than the recommended ones.
- Each of the 16 candidates is in the ranked list or the rejected list exactly once. A rejected one
  has a run that shows the fault that it's rejected for.
- No ranked gains have a run that the check for erratic runs picks out. Gains that are rejected as
  erratic have such a run, and no other fault.

These are only tested:
- The check picks out a run just when a billionth more gain moves it by over 0.001 of a point. Drawn
  loops are compared with a separate, slow simulation, as are runs 2% to either side of that.
- The textbook formulas are right.
- The search finds good gains, also for tanks that only need a slower integral, and a wear limit
  doesn't make it take too long.

### The runs that are made
These are proved:
- The tested processes include yours, and every mix of its gain, lags and delay being too low or too
  high. The lags are all too low or all too high together, and the integrator's time never changes.
- All seven sizes of step are among the runs. Each starts from rest, and has percentages of its own size.
- Each run is on the process that it's named for, with its candidate's gains.
- The controller is given your weight in each target change, and a weight of 1 for the disturbance and
  the noise.
- A noisy run goes on for 50 response times.

These are only tested:
- The command line becomes the right process, resting position, disturbance, noise and defaults, and
  every delay counts.
- Each run has the right start, target, response time, rest time and noise, and its percentages are of
  the right change.
- A disturbance and noise give exactly the same figures with any weight.

### The actuator and the process
These are proved:
- Each of the actuator's moves ends within your limits, and is no longer than its slew rate allows in
  a sample period.
- The process is driven by those moves and the disturbance, and by nothing else.

These are only tested:
- Between samples, the process feels the actuator travel at exactly its slew rate, and never past its
  limits. A disturbance arrives all at once.
- The controller follows its formula and its filter, the process responds as it should, and an
  integrator never leaks.

### A run's figures
A run reads the output at chosen moments. These are proved:
- In a target change, no reading is further past the target than the run's overshoot, by over 0.00001
  of a percentage point.
- All the readings after the settling time are in the band.
- A noisy run counts as settled only if all its readings are in the band. Any other run counts only if
  those of its last rest time are all within 0.01% of the target.
- A tank never counts as settled after a disturbance, unless its actuator has room to cancel that and
  go further.

These are only tested:
- The readings are close enough together, and no figure is too high.
- A run goes on for long enough to tell whether it settles, and a tank that's drifting away doesn't
  count as settled.
- Wear is added up correctly, and a noisy run's is that of its first five response times.

The tests compare runs with formulas, and with the slow simulation of chosen and generated loops. Peaks
and the band's edge have to agree to 0.001 of a percentage point, and wear to a millionth. Of a run
that's chaotic in the slow simulation, only the overshoot is compared.

### The gains that you read
It's proved that every candidate's gains are in the form that you ask for. In standard form, the Ki and
Kd that are simulated are its `Kp / Ti` and `Kp × Td`, with no rounding but the computer's own.

Each time that the program prints a gain, a Ti, a Td or the weight, it checks that this reads back as
exactly the number that was tested. For every setting in standard form, it checks that Kp isn't 0, Ti
is above 0, and Td isn't negative.

It's only tested that Kp has the sign of the process's gain, and that Kp, Ti and Td have at most three
digits. Eight machines' printed gains are tried in the slow simulation, and seven of them in standard
form too.

### The report
These are proved:
- It's the report of the ranking for your limits. Once it's written, the exit code is 0 if something
  is ranked, and 1 if not.
- It recommends the first ranked candidate, by its name and gains, or nothing if none is ranked.
- One row is made for each candidate, in the ranking's order, with that candidate's name and gains.
  Before they're rounded, a row's worst figures are no better than any of its runs.
- The run that a rejection names is one that has the fault.

These are only tested, by reading back the reports of generated rankings:
- Every row reaches the printed table, under the right headings and with its own reason, and the reason
  states the right fault.
- The rest of the report is right, including its wording, rounding, layout, other figures and `--runs`.
