# Notes

## Rules that must always hold
1. On every tested process, a ranked setting truly keeps to my overshoot limit, at every moment, and
   settles, at each of the seven step sizes. It stays in the band for 50 response times of the tested
   noise, and has no erratic run.
2. At no moment does the process feel the actuator pass its limits, or move faster than its slew rate.
3. Every candidate appears exactly once, even if another has the same gains. It's either ranked, or
   rejected with a reason that's true.
4. No acceptable candidate is faster than the one that I'm recommended.
5. The gains that I read are exactly the gains that were tested. With `--form standard`, every setting
   is given as Kp, Ti and Td, and I have nothing left to convert.
6. The overshoot, settling time and wear of a run that settles are the true ones, to the digits printed.
   The exception is a rejected candidate's chaotic run, whose figures rounding alone can change.
   They're printed as simulated, and any fault that they show is a true reason.
7. Every delay that I give counts.
8. An integrator never leaks, and a run whose output is drifting away never counts as settled.
9. The weight affects only target changes: the same gains meet a disturbance or noise in exactly the
   same way with any weight.

With `--slew`, these are about an actuator that travels at that rate. In rules 1 and 6, an error under
0.001 of a percentage point, at a peak or at the band's edge, doesn't count.

## Other rules
README.md explains the terms *response time*, *rest time* and *tank*.

### Runs
- The disturbance and the noise arrive while the loop holds the new target, and their band is a
  percentage of `--step`. The disturbance is added at the process's input.
- If the step is out of reach, the step back's change of target is counted from where the output got to.
- The noise is Gaussian, and is the same for every candidate. The same command always gives the same
  report.
- A noisy run's largest error and the actuator's range are those of all 50 response times. Any other
  run's figures are those of a run that goes on forever. So what happens after it comes to rest counts,
  down to the little that the actuator still has to go, which is in its wear and its range.
- Wear is measured on the actuator's position, so a wear under about 1e-10 of that loses digits.
- To tell whether a run is erratic, the process with the raised gain starts steady at the same output,
  meets the same noise, and is followed for as many samples as the run lasted.

### Settling
- To be at rest, the effect of each position that the actuator is sent to has to stay within 0.01% of
  the target for a rest time, as the output does. If either then strays, the loop has to come to rest
  again. So one that swings forever inside the band "fails to settle", and so does one whose actuator
  stops just short.
- A loop that's in the band after 200 response times gets 200 more to come to rest, again and again,
  while its error shrinks by over 1% each time.
- Swings within 0.01% of the target that change by under 1% in 200 response times count as rest.

### Ranking and refining
- The overshoot limit covers target changes alone. A disturbance has to settle, like them.
- A run may reach a limit exactly. To allow for rounding, wear may pass its limit by 1e-8 of it.
- Of two equally fast candidates, the one with less wear ranks higher.
- A rejection gives the gravest fault: not settling, then noise, then overshoot, then wear, and
  last an erratic run. Of several erratic runs, it names the first in `--runs`.
- Refining never adds a term, so a PI rule stays PI. It may drop one that's too small to matter.
- If the actuator can't bring some run to within 0.01% of its target, nothing is refined, and the
  report says how far it would have to go.

### Numbers
- Gains are rounded to three significant digits before they're tested, and are negative for a process
  whose gain is negative. The filter's time follows from them, and is printed to six digits. A weight
  isn't rounded.
- Overshoot is printed rounded up. A position, or the wear in a reason, has six digits, or more if
  rounding would put it on the other side of a limit. A figure that's exactly halfway between two
  printed ones may be rounded either way.

### The command line
- A process needs a lag, a delay or an integrator, and a second `--integrator` is refused. Delays add
  up as decimals, so 0.7 and 0.1 give exactly the report of 0.8. If any other option but `--gain` or
  `--lag` is repeated, its last value counts.
- Numbers are limited to 1e12 in size, and sizes and times that aren't 0 to at least 1e-12. A tank's
  `--rest` has to be that far inside each limit.
- A sample period under a millionth of the response time, or a step that moves the actuator by under a
  billionth of `--rest`, is refused as too small to simulate. For a tank, that's the move that would
  make the step in one response time.

### With `--form standard`
- Kp, Ti and Td are rounded from a rule's unrounded values, and at each move of the search. So a
  candidate's place can differ between the forms.
- There's no smallest Kp, and Ti is always finite.
- Where the search would drop Kp, it keeps one with a Ti of a thousandth of the sample period. A
  textbook's own Ti is kept however short it is, unless it's 0.

### For a tank
- The effect of a position is where it would take the output in a rest time. So to be at rest, the
  output has to be both near the target and nearly still.
- An output that's moving steadily away, however near the target it is, is followed while it slows by
  over 1% in 200 response times, and has failed if it doesn't. This doesn't apply to a noisy run, which
  ends with its noise.
- If the actuator can't go past the position that cancels the disturbance, however small that is,
  nothing is refined. A position that's at a limit but for rounding, as 0.4 − 0.3 is at 0.1, is at that
  limit.
- With `--slew`, the actuator's move in a response time is to the nearer limit, or as far as it gets
  before it has to turn back to end the step, or the disturbance if that's more.
- The default sample period allows for the time to fill, as a response time does.
