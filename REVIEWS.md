# Reviews

## 2027-01-07, a second review, at 0dbe8ed
This one looked at what the review below left out, above all noise and chaotic runs. It found one bug.

### Bug: in a chaotic run, rounding decides whether gains are recommended or rejected
For a slow valve and a sensor whose noise is 1% of the step:

    tmp/main --gain 1 --lag 30 --lag 10 --min 0 --max 100 --step 10 --overshoot 5 --sample 2 \
      --slew 0.02 --noise 0.1 --weight 0 --runs

- **The program** recommends Kp 10, Ki 0.596 and Kd 47.9. With gain +20% and lags -20%, it gives the
  noise run a largest error of 1.86%, inside the band of 2%.
- **The right answer** is not to rank those gains, since that noise shakes that process out of the band.
  With the program's own noise samples, a separate simulation reaches **2.64%**, alike at 60, 120 and
  240 digits. With the process's gain changed in its 13th digit or beyond, 192 of 200 runs leave the
  band, reaching up to 2.89%. Of 276 random commands with a slow valve and noise, five recommended
  gains that truly leave the band.
- **It also rejects gains for a reason that's false.** `--gain 2 --lag 30 --delay 1 --step 20
  --overshoot 10 --sample 1 --slew 0.05 --noise 0.2 --weight 0` ranks SIMC PI with `--min 0 --max 100`.
  With `--min -50 --max 50`, which is the same machine, it says that the same gains are "shaken out of
  the settling band". That run truly reaches 1.88%.
- **It happens without noise too.** `--gain 0.555 --lag 4.14 --step 0.949 --overshoot 5 --slew 1.8
  --noise 0 --min -50 --max 50` says that Tyreus-Luyben PI "fails to settle after the step, with gain
  +20%, lags -20%". That run truly settles in 18.1 s, as the program says with `--min 0 --max 100`.

The owner's exception for chaos is to NOTES.md's rule 7, and lets printed figures be off by "several
percent". Here the true error is 42% above the printed one, and the verdict changes. Rules 2 and 4 have
no exception, and nor has SPEC.md's "fails to settle on any tested process is never recommended".

### For the owner to decide
README.md names each of these gaps, or says what's tried, so they aren't bugs. Add `--min 0 --max 100`
to each command. The figures in 1 and 2 are from both a separate simulation and a copy of the program's
own. Both were looked for in 721 random recommendations, and turned up only among the 273 that had a
`--slew` and a weight under 1.

1. **The noise that you gave can set recommended gains swinging, if it goes on for longer.** `--gain 2
   --lag 30 --lag 10 --step 10 --overshoot 10 --sample 2 --slew 1 --weight 0` recommends Kp 6.67,
   Ki 0.411 and Kd 33.8, with a largest error of 1.07% in 235 s of the default noise. With gain +20% and
   lags -20%, the same noise starts a lasting swing of **30%** of the step within 20 minutes. With the
   noise ten times as long, 11 recommendations passed twice the band, and three of them passed 14%.
   This is far more than gap 4 below suggests. Should the noise last longer?
2. **Recommended gains can swing forever after twice the tested step or load.** `--gain 1 --integrator
   50 --lag 200 --lag 10 --step 10 --overshoot 25 --sample 10 --slew 0.2 --weight 0.5` recommends
   Kp 3.39, Ki 0.0178 and Kd 223, at 15.14% at worst. On the process as described, a step of 20
   overshoots by **799%** and never settles. In all, 34 recommendations kept swinging, 31 of them for
   tanks. Neither the report nor `--help` says to give the largest step and load that you expect.
3. **The search can miss gains that are twice as fast, in one form only.** `--gain 1.47 --lag 86.6
   --lag 257 --delay 1.06 --step 4.51 --overshoot 1 --sample 10 --disturbance 3.13 --rest 80` settles in
   843 s. With `--form standard` it's 1940 s, though Kp 17.6, Ti 1170 s and Td 38.4 s pass every run of
   the separate simulation in 844 s. This was the only such case in 198 machines.

### What was tried
- 873 random machines, with bands of 0.1% to 50%, overshoot limits up to 100%, loads of either sign and
  long sample periods. A separate simulation reran 131,000 of their `--runs` rows: every noise run, all
  of the recommendation's runs, and a sample of the rest. Outside chaotic runs, the only differences
  were a noise that lasted one more sample, on one machine, and one position's last digits. One more
  machine, a tank, was stopped at 40 s.
- 122 machines in other units of time, output and position, with the signs reversed, and with the
  actuator's range shifted. No exit code changed, and no recommendation's time moved by over 15%.
  Textbook rows differed only by halfway rounding, or in wild loops like those of the bug.
- On the 721 recommendations, the opposite load, half the load, smaller steps and a step the other way.
  None kept swinging.
- On the 198 machines, a looser overshoot limit, a wear limit a tenth above the recommendation's wear,
  and the other form. None lost its recommendation.
- Oddly written numbers and options, and 26 commands for speed, with tiny lags, 200 lags, long delays,
  narrow bands and a step at the actuator's limit. The slowest took 13 s.

The speed bug below wasn't tried again, since the code hasn't changed.

## 2027-01-07, at ada7eb7
One bug, which is about speed. No wrong figure, broken limit or crash was found.

### Bug: `--max-wear` turns seconds into five minutes
For a furnace with a lag of an hour, a controller that samples once a second, and a wear limit of one
full stroke:

    tmp/main --gain 1 --lag 3600 --delay 5 --min 0 --max 100 --step 10 --overshoot 5 --sample 1 \
      --max-wear 100

- **The right answer** is a report in tens of seconds at most. Without `--max-wear`, this takes 13 s.
  README.md says to give the real sample period, and that a short one takes longer in proportion: 45 s
  for the oven at 8,500 samples to a response time, where this has 3,600. It warns of a minute or two
  only for a tank, or for noise that's too loud for any gains, and this is neither.
- **The program** printed nothing for 300 s, on four otherwise idle cores, and then recommended Kp 0.243
  and Ki 0.000164. With `--max-wear 500` it took 281 s.
- **Tanks pass README.md's "a minute" too.** `--gain 1 --integrator 1000 --lag 5 --delay 2 --min 0
  --max 100 --step 20 --overshoot 5 --sample 1` takes 22 s, and 81 s with `--max-wear 100`. With no wear
  limit, `--gain 0.3 --integrator 180 --lag 36 --delay 7.8 --min -10 --max 10 --rest -9.6 --step 3.35
  --overshoot 25 --sample 1.2 --uncertainty 50` was stopped unfinished at 190 s.

### For the owner to decide
README.md or NOTES.md names each of these gaps, so they aren't bugs, but each could hurt a user. Add
`--min 0 --max 100` to each command. The figures in 1 to 3 are from both a separate simulation and the
program's own.

1. **Recommended gains can overshoot badly on a step between the tested sizes.** `--gain 1 --lag 200
   --delay 2 --step 30 --overshoot 5 --slew 2 --sample 1` recommends Kp 21.2, Ki 0.196 and Kd 50.4, and
   says "At worst it overshoots by 4.96%". On a tested process (gain +20%, lags -20%, delay +20%), a
   step of 6 overshoots by **25.4%**. Of 324 random recommendations, 22 passed their limit by over a
   point in this way, and the worst gave 57% for a limit of 5%. Should more sizes be tried, or the
   report warn of this?
2. **They can also pass the limit on a process between the tested ones.** `--gain 2 --lag 5 --delay 18
   --step 10 --overshoot 10 --sample 6` recommends Kp 0.141, Ki 0.0138 and Kd 1.58, at 9.52% at worst.
   With gain +20%, lags -20% and the delay just as described, the step overshoots by **13.0%**. Of the
   324, 3 passed their limit by over a point.
3. **The search can miss the only acceptable gains, even for README.md's tank.** `--gain 1 --integrator
   100 --lag 5 --delay 10 --step 5 --sample 2 --overshoot 2` recommends nothing, though Kp 3.9,
   Ki 0.00186 and Kd 39 pass every run (1.94%, 5330 s). So does the same tank with `--overshoot 5
   --max-wear 20`, though Kp 1.5 and Ki 0.00107 pass (4.94%, wear 15.2, 4830 s).
4. **The search leaves no margin for other noise.** `--gain 1 --lag 10 --step 10 --overshoot 5 --noise
   0.1 --sample 0.1` recommends gains whose largest error under noise is 2.00%, in a band of 2%. In a
   separate simulation, 11 of 200 other stretches of the same noise left the band, reaching 2.47%.
5. **The recommendation can have a Ti that a panel may not take,** which is NOTES.md's open question.
   `--gain 2 --delay 15 --step 10 --overshoot 5 --sample 20 --weight 0 --form standard` recommends
   Kp 0.000437 and Ti 0.02 s, with no warning in the report.

### What was tried
- All 28 given cases, and the ticket's textbook rows. The tuning rules were read against their formulas.
- 372 random machines, with tanks, slew, weights, both forms, wear limits, and a rest at or near a limit.
  Eight, all tanks, were stopped at 90 s. For the rest, a separate simulation reran the recommendation's
  runs, two runs of every other candidate, and the run named in each rejection, leaving out noise.
  Overshoot, settling time and wear agreed, within what NOTES.md allows. Every report had 16 candidates,
  the ranked ones fastest first, and no refined one was slower than its ranked textbook one.
- 700 commands with extreme numbers. None crashed, or printed a NaN or an infinity. 78 were stopped at
  6 s. Five of those were run again and finished within a minute, and the rest are unchecked.
- A step just in and just out of reach, the ends of the options' ranges, repeated and misspelled
  options, a full disk and a closed standard output.

Chaotic runs weren't looked into, and the noise runs' figures weren't checked.
