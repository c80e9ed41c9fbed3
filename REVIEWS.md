# Reviews

## 2027-01-07, at ada7eb7
One bug, which is about speed. No wrong figure, broken limit or crash was found.

### Bug: `--max-wear` turns seconds into five minutes
For a furnace with a lag of an hour, a controller that samples once a second, and a wear limit of one
full stroke:

    tmp/main --gain 1 --lag 3600 --delay 5 --min 0 --max 100 --step 10 --overshoot 5 --sample 1 \
      --max-wear 100

- **The right answer** is a report in tens of seconds at most. Without `--max-wear`, this takes 13 s.
  README.md says to give the real sample period, and that a short one takes longer in proportion: 45 s
  for the oven at 8,500 samples to a response time, where this has 3,600. It warns of a minute or two
  only for a tank, or for noise that's too loud for any gains, and this is neither.
- **The program** printed nothing for 300 s, on four otherwise idle cores, and then recommended Kp 0.243
  and Ki 0.000164. With `--max-wear 500` it took 281 s.
- **Tanks pass README.md's "a minute" too.** `--gain 1 --integrator 1000 --lag 5 --delay 2 --min 0
  --max 100 --step 20 --overshoot 5 --sample 1` takes 22 s, and 81 s with `--max-wear 100`. With no wear
  limit, `--gain 0.3 --integrator 180 --lag 36 --delay 7.8 --min -10 --max 10 --rest -9.6 --step 3.35
  --overshoot 25 --sample 1.2 --uncertainty 50` was stopped unfinished at 190 s.

### For the owner to decide
README.md or NOTES.md names each of these gaps, so they aren't bugs, but each could hurt a user. Add
`--min 0 --max 100` to each command. The figures in 1 to 3 are from both a separate simulation and the
program's own.

1. **Recommended gains can overshoot badly on a step between the tested sizes.** `--gain 1 --lag 200
   --delay 2 --step 30 --overshoot 5 --slew 2 --sample 1` recommends Kp 21.2, Ki 0.196 and Kd 50.4, and
   says "At worst it overshoots by 4.96%". On a tested process (gain +20%, lags -20%, delay +20%), a
   step of 6 overshoots by **25.4%**. Of 324 random recommendations, 22 passed their limit by over a
   point in this way, and the worst gave 57% for a limit of 5%. Should more sizes be tried, or the
   report warn of this?
2. **They can also pass the limit on a process between the tested ones.** `--gain 2 --lag 5 --delay 18
   --step 10 --overshoot 10 --sample 6` recommends Kp 0.141, Ki 0.0138 and Kd 1.58, at 9.52% at worst.
   With gain +20%, lags -20% and the delay just as described, the step overshoots by **13.0%**. Of the
   324, 3 passed their limit by over a point.
3. **The search can miss the only acceptable gains, even for README.md's tank.** `--gain 1 --integrator
   100 --lag 5 --delay 10 --step 5 --sample 2 --overshoot 2` recommends nothing, though Kp 3.9,
   Ki 0.00186 and Kd 39 pass every run (1.94%, 5330 s). So does the same tank with `--overshoot 5
   --max-wear 20`, though Kp 1.5 and Ki 0.00107 pass (4.94%, wear 15.2, 4830 s).
4. **The search leaves no margin for other noise.** `--gain 1 --lag 10 --step 10 --overshoot 5 --noise
   0.1 --sample 0.1` recommends gains whose largest error under noise is 2.00%, in a band of 2%. In a
   separate simulation, 11 of 200 other stretches of the same noise left the band, reaching 2.47%.
5. **The recommendation can have a Ti that a panel may not take,** which is NOTES.md's open question.
   `--gain 2 --delay 15 --step 10 --overshoot 5 --sample 20 --weight 0 --form standard` recommends
   Kp 0.000437 and Ti 0.02 s, with no warning in the report.

### What was tried
- All 28 given cases, and the ticket's textbook rows. The tuning rules were read against their formulas.
- 372 random machines, with tanks, slew, weights, both forms, wear limits, and a rest at or near a limit.
  Eight, all tanks, were stopped at 90 s. For the rest, a separate simulation reran the recommendation's
  runs, two runs of every other candidate, and the run named in each rejection, leaving out noise.
  Overshoot, settling time and wear agreed, within what NOTES.md allows. Every report had 16 candidates,
  the ranked ones fastest first, and no refined one was slower than its ranked textbook one.
- 700 commands with extreme numbers. None crashed, or printed a NaN or an infinity. 78 were stopped at
  6 s. Five of those were run again and finished within a minute, and the rest are unchecked.
- A step just in and just out of reach, the ends of the options' ranges, repeated and misspelled
  options, a full disk and a closed standard output.

Chaotic runs weren't looked into, and the noise runs' figures weren't checked.
