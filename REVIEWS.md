# Reviews
The owner has since answered questions 1 to 11 below. The output changed for 3, 5, 8, 9 and 10, README.md warns of 6 and 7, and the rest stay as they are.

## 2027-01-06, at 546384f
No bug was found.

### What I tried
- 6,000 random command lines, against a separate model in exact fractions that walks through each day and tries each size of change. They had cycles of up to 30 days, with and without each optional setting. The tables' rows, the advice, the long-run peaks, the reasons, the remedies for going over before the first change, the shorter intervals and the exit codes all agreed. So did the 15 given cases.
- The edges: a peak exactly at the ceiling and a millionth to each side, a catch-up of exactly 60 changes and a start that's a millionth higher, a cycle that peaks before a top-off, a tank that just runs dry, half a liter, no production, and replacement water that raises nitrate.
- Odd options: commas, units, signs, exponents, NaN, 50,000 digits, bytes that aren't UTF-8, repeats, and a value after `--by-cycle`. Each was read correctly, or refused with exit code 2.
- The largest measurements with the longest cycles, a century of daily changes (8 to 10 s), and output that's full or closed (exit code 101).

### For the owner to decide
Each of these is as README.md or NOTES.md describes it, but could hurt a keeper. Add the options to `--volume 100 --nitrate 20 --production 100 --evaporation 1 --replacement 5 --every 7 --ceiling 40`.

1. **A plan can take a tank over a ceiling that it's under today.** With `--nitrate 39.9 --production 10 --replacement 0 --evaporation 3 --every 2 --safe-change 1`, days 1 to 3 of the catch-up are marked `OVER`, at up to 40.83. The exit code is 0, and the verdict doesn't mention them. Should it?
2. **Nearly the whole tank can be recommended with no warning.** `--replacement 30` gives "Change 98 L every 7 days". Should so large a change come with a pointer to `--safe-change`?
3. **Only README.md says that top-offs are counted from the last change.** With `--top-off-every 3 --ceiling 39`, the summary says "every 3 days, and just before each change", and 21 L holds at 38.73. A keeper who instead tops off on every third day of the calendar, and before each change, reaches 39.52 by my simulation. Should the summary or the help say how to count?
4. **The exit code is 0 even if the keeper's own change fails.** `--change 10` says that it goes over and heads for 80.65, but exits with 0 because 22 L would hold. Should a script be able to tell?
5. **"Goes over" can stand beside a peak that's well under the ceiling.** `--nitrate 35 --change 50` ends with "50 L goes over. In the long run, each cycle peaks at 20.44 mg/L." Only the first cycle is over, so a keeper could give up a good routine. Should that line say so?

## 2027-01-06, again, at 3fdbf82
No bug was found. This review followed the printed advice as a keeper would, and compared runs with each other.

### What I tried
- 2,500 random tanks of 1 to 100,000 L, about half with cycles of 31 to 400 days. I carried out each printed top-off and change on a separate exact tank, for 549,663 rows. Every concentration and `OVER` agreed, including those in the `Then` column. With `--by-cycle`, each `Peak` was the daily table's highest, and all but that table stayed the same.
- Running those tanks again as the verdict suggests: a lower start, more frequent changes or top-offs, cleaner water, `--safe-change`, and the named interval. Each removed the obstacle that was named, and a day more than the named interval gave no plan.
- Changing one option at a time. A higher ceiling, less production or evaporation, cleaner water or a shorter cycle never called for a larger change. Planning again from each day of README.md's catch-up gave the rest of the same plan.
- 53 more odd command lines, such as empty values, misspelled options, `--`, `010`, `0x10`, `1.-5`, a seventh decimal place, and numbers that would wrap at 2^64. Each was read correctly, or refused with exit code 2. An empty environment and another locale changed nothing.
- A reader that waits 35 s, on a blocking and a non-blocking pipe, got all of 1.5 MB. SIGINT and SIGTERM stop a million-cycle forecast at once.

### For the owner to decide
The five questions above are still open. These too are as README.md or NOTES.md describes them, but could hurt a keeper. Add the options to the same command line.

6. **Topping off more often can break the advice.** `--every 14 --top-off-every 6` recommends 41 L, which peaks at 39.95. With top-offs every 5 days, 41 L reaches 40.78, since the cycle then ends with four days of evaporation, not two. Should the keeper be warned to run it again for any new schedule?
7. **The advice leaves no room for being late, and doesn't say so.** With no added options, 22 L settles at a peak of 39.59. One change that's then a day late takes the tank to 41.11. Should the verdict say that there's no margin?
8. **"No water change is needed" still depends on top-offs.** `--production 0 --nitrate 35` gives that verdict, and the summary puts top-offs "just before each change". A keeper who makes no changes, and so no top-offs, is over on day 13, at 40.23. With `--by-cycle`, no row shows a top-off either. Should the verdict say to keep topping off every 7 days?
9. **A remedy can lead nowhere.** `--nitrate 35 --replacement 45` says "Bring it down first, or try changing more often", though the replacement water is itself above the ceiling. Only a later run names the water. Should that be said at once?
10. **`--safe-change` hides the remedy of topping off.** `--evaporation 5 --safe-change 30` says "The routine would need larger changes", and names a shorter interval. With `--top-off-every 1`, 22 L every 7 days holds. Should top-offs be suggested, as they are without the option?
11. **One remedy is to drain the tank.** `--volume 10.5 --nitrate 0 --production 59 --evaporation 0 --replacement 0` says "Changing all 10.5 L would do it", and offers nothing else. As in 2, should it warn about the fish?
