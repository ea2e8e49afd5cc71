# Reviews

## 2027-01-06, at 546384f
No bug was found.

### What I tried
- 6,000 random command lines, against a separate model in exact fractions that walks through each day and tries each size of change. They had cycles of up to 30 days, with and without each optional setting. The tables' rows, the advice, the long-run peaks, the reasons, the remedies for going over before the first change, the shorter intervals and the exit codes all agreed. So did the 15 given cases.
- The edges: a peak exactly at the ceiling and a millionth to each side, a catch-up of exactly 60 changes and a start that's a millionth higher, a cycle that peaks before a top-off, a tank that just runs dry, half a liter, no production, and replacement water that raises nitrate.
- Odd options: commas, units, signs, exponents, NaN, 50,000 digits, bytes that aren't UTF-8, repeats, and a value after `--by-cycle`. Each was read correctly, or refused with exit code 2.
- The largest measurements with the longest cycles, a century of daily changes (8 to 10 s), and output that's full or closed (exit code 101).

### For the owner to decide
Each of these is as README.md or NOTES.md describes it, but could hurt a keeper. Add the options to `--volume 100 --nitrate 20 --production 100 --evaporation 1 --replacement 5 --every 7 --ceiling 40`.

1. **A plan can take a tank over a ceiling that it's under today.** With `--nitrate 39.9 --production 10 --replacement 0 --evaporation 3 --every 2 --safe-change 1`, days 1 to 3 of the catch-up are marked `OVER`, at up to 40.83. The exit code is 0, and the verdict doesn't mention them. Should it?
2. **Nearly the whole tank can be recommended with no warning.** `--replacement 30` gives "Change 98 L every 7 days". Should so large a change come with a pointer to `--safe-change`?
3. **Only README.md says that top-offs are counted from the last change.** With `--top-off-every 3 --ceiling 39`, the summary says "every 3 days, and just before each change", and 21 L holds at 38.73. A keeper who instead tops off on every third day of the calendar, and before each change, reaches 39.52 by my simulation. Should the summary or the help say how to count?
4. **The exit code is 0 even if the keeper's own change fails.** `--change 10` says that it goes over and heads for 80.65, but exits with 0 because 22 L would hold. Should a script be able to tell?
5. **"Goes over" can stand beside a peak that's well under the ceiling.** `--nitrate 35 --change 50` ends with "50 L goes over. In the long run, each cycle peaks at 20.44 mg/L." Only the first cycle is over, so a keeper could give up a good routine. Should that line say so?
