# Notes

## Open questions
- **What does "fastest" measure?** Here it's the longest settling time of any run, whether a target
  change or a disturbance, on any tested process. A setting that's quick only on the process as
  described, or only for target changes, doesn't win.
- **Does the overshoot limit cover disturbances?** Here it covers target changes alone, since no
  controller can stop a disturbance from moving a delayed process. A disturbance still has to settle.
- **Can sensor noise reject a candidate?** Here it can. If noise drives the real output out of the
  settling band, the loop never stays settled, so that counts as failing to settle.

## Rules that must always hold
1. I'm never recommended a setting that broke my overshoot limit on any tested process.
2. I'm never recommended a setting that failed to settle on any tested process.
3. The actuator never goes past its limits, or moves faster than it can.
4. Every candidate appears exactly once, either ranked or rejected with a reason that's true.
5. No acceptable candidate is faster than the one that I'm recommended.
6. The gains that I read are exactly the gains that were tested, and the figures beside them are what
   the process that I described would do.
