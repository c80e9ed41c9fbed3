# Notes

## Open questions
- Should a calm loop count as erratic just because its load is huge? If a disturbance moves the output
  by about 10,000 times `--step` or more, a billionth of that is over 0.001 of a percentage point. Such
  gains are rejected as erratic, as your definition says, though nothing about them is chaotic.

## Rules that must always hold
1. No ranked setting truly breaks my overshoot limit at any of the seven step sizes, on any tested
   process, at any moment of a run.
2. No ranked setting fails to settle, at any of the seven step sizes, on any tested process, or leaves
   the band in 50 response times of the tested noise.
3. At no moment does the process feel the actuator pass its limits, or move faster than its slew rate.
4. Every candidate appears exactly once, either ranked or rejected with a reason that's true.
5. No acceptable candidate is faster than the one that I'm recommended.
6. The gains that I read are exactly the gains that were tested, in either form.
7. The overshoot, settling time and wear of a run that settles are the true ones, to the digits printed.
   The exception is a rejected candidate's chaotic run, whose figures rounding alone can change.
   They're printed as simulated, and any fault that they show is a true reason.
8. Every delay that I give counts.
9. An integrator never leaks, and a run whose output is drifting away never counts as settled.
10. The weight affects only target changes: the same gains meet a disturbance or noise exactly as they
    do without it.
11. With `--form standard`, every setting is given as Kp, Ti and Td, and I have nothing left to convert.
12. No ranked setting has an erratic run.

These hold with an integrator, with any weight, and in either form. With `--slew`, they're about an
actuator that travels at that rate. In rules 1 and 7, an error under 0.001 of a percentage point, at a
peak or at the band's edge, doesn't count.

## Other rules
- "Fastest" is by the longest settling time of any run, whether a target change or a disturbance, on
  any tested process.
- The overshoot limit covers target changes alone. A disturbance still has to settle.
- Noise can reject a candidate, if it drives the real output out of the settling band.
- What happens after a loop comes to rest counts. The figures are those of a run that goes on forever,
  apart from the noise, which ends.
- Staying in the band isn't enough to settle. A loop that swings forever inside it "fails to settle",
  and so does one whose actuator stops just short.
- A run's settling time is when the output enters the band for good. It only counts as settled once
  the output, and the effect of each position that the actuator is sent to, have stayed within 0.01% of
  the target for a whole response time (the delay, the lags and a sample period). If they then stray,
  it has to settle again.
- A run that hasn't entered the band for good in 200 response times has failed. For that deadline,
  the response time includes the time that a slew-limited actuator needs to move. One that's in the
  band gets 200 more to come to rest, again and again, while its error shrinks by over 1% each time.
- Swings within 0.01% of the target that change by under 1% in 200 response times count as rest.
- The disturbance and the noise arrive while the loop holds the new target, and their band is a
  percentage of `--step`. The disturbance is added at the process's input.
- The noise is Gaussian, and is the same for every candidate. The same command always gives the same
  report.
- A noisy run's wear is that of its first five response times. Its largest error and the actuator's
  range are those of all 50.
- When a run ends at rest, the little that the actuator still has to go counts in its wear and its
  range.
- A run may reach a limit exactly. To allow for rounding, wear may pass its limit by 1e-8 of it.
- Overshoot is printed rounded up. A position, or the wear in a reason, has six digits, or more if
  rounding would put it on the other side of a limit.
- A figure that's exactly halfway between two printed ones may be rounded either way.
- Wear is measured on the actuator's position, so a wear under about 1e-10 of that loses digits.
- Of two equally fast candidates, the one with less wear ranks higher.
- A rejection gives the gravest fault: not settling, then noise, then overshoot, then wear, and
  last an erratic run. Of several erratic runs, it names the first in `--runs`.
- To tell whether a run is erratic, the process with the raised gain starts steady at the same output,
  meets the same noise, and is followed for as many samples as the run lasted.
- Gains are rounded to three significant digits before they're tested. They're negative for a process
  whose gain is negative. The filter's time follows from them, and is printed to six digits.
- Candidates that end up with the same gains are still listed separately.
- Refining never adds a term, so a PI rule stays PI. It may drop one that's too small to matter.
- If the actuator can't bring some run to within 0.01% of its target, nothing is refined, and the
  report says how far it would have to go.
- Delays add up as decimals, so 0.7 and 0.1 give exactly the report of 0.8. A second `--integrator`
  is refused. If any other option but `--gain` or `--lag` is repeated, its last value counts.
- A process needs a lag, a delay or an integrator. Numbers are limited to 1e12 in size, and sizes and
  times that aren't 0 to at least 1e-12. A sample period under a millionth of the response time, or a
  step that moves the actuator by under a billionth of its resting position, is refused as too small to
  simulate.
- A weight isn't rounded. If the step is out of reach, the step back's change of target is counted
  from where the output got to.

### With `--form standard`
- It's Kp, Ti and Td that are rounded to three digits before they're tested, from a rule's unrounded
  values and at each move of the search. Ki and Kd follow from them, unrounded. So a candidate's figures
  and its place can differ between the forms.
- There's no shortest Ti, and no smallest Kp.
- Kp is never 0, and has the sign of the process's gain. Ti is always above 0 and finite, and Td is
  never negative.
- Where the search would drop Kp, it keeps one with a Ti of a thousandth of the sample period. A
  textbook's own Ti is kept however short it is, unless it's 0.

### With an integrator
- `--rest` has to be at least 1e-12 inside each limit, like any other size.
- Every response time above also counts how long the step takes with the actuator at the limit nearer
  to `--rest`. That goes for coming to rest, the deadline, the noise and the default sample period.
- The effect of a position is where it would take the output in a response time. So to be at rest, the
  output has to be both near the target and nearly still.
- However near the target it is, an output that's moving steadily away isn't at rest. It's followed
  while it slows by over 1% in 200 response times, and has failed if it doesn't. A noisy run is still
  judged only by the band, since it ends with its noise.
- The actuator has to be able to go past the position that cancels the disturbance. Otherwise that run
  never settles, however small the disturbance, and nothing is refined. A position that's at a limit
  but for rounding, as 0.4 − 0.3 is at 0.1, is at that limit.
- With `--slew`, the move that counts in the deadline is to the nearer limit, or as far as the actuator
  gets before it has to turn back to end the step, or the disturbance if that's more.
- A step is too small if the move that would make it in one response time is under a billionth of
  `--rest`.
