# nitrate

Nitrate is a waste product that builds up in an aquarium, and keepers lower it by replacing some of the water on a schedule. This command forecasts your tank's nitrate under such a routine, and finds the smallest whole-liter change that keeps it at or below your ceiling for good. If no change can, it says why. If you give it the largest change that's safe for your fish, it also plans a catch-up for a tank that's too high.

## Running it
Say that a 100 L tank reads 20 mg/L, and you want to keep it at or below 40. It makes 100 mg of nitrate and loses 1 L of water a day. You top it off every 3 days, and make a change every 7 with water that has 5 mg/L. These commands build the program and forecast one cycle, which is the time from one change to the next:

    stet release -o out/nitrate
    out/nitrate --volume 100 --nitrate 20 --production 100 --evaporation 1 \
      --replacement 5 --every 7 --ceiling 40 --top-off-every 3 --cycles 1

The program prints:

    Tank:     100 L at 20 mg/L, with a ceiling of 40 mg/L
    Each day: 100 mg of nitrate is made, and 1 L evaporates
    Changes:  every 7 days, with water at 5 mg/L
    Top-offs: every 3 days, counted from the last change, and just before each change

    Forecast with 21 L changes, at the end of each day:
      Day   Water L  Nitrate mg     mg/L       Then
        1     99.00     2100.00    21.22
        2     98.00     2200.00    22.45
        3     97.00     2300.00    23.72       top off 3 L -> 23.00
        4     99.00     2400.00    24.25
        5     98.00     2500.00    25.52
        6     97.00     2600.00    26.81       top off 3 L -> 26.00
        7     99.00     2700.00    27.28       top off 1 L, change 21 L -> 22.38

    Change 21 L every 7 days. That's the least that keeps nitrate at or below 40 mg/L.
      21 L holds the ceiling. In the long run, each cycle peaks at 38.73 mg/L.
      20 L goes over. In the long run, each cycle peaks at 40.41 mg/L.

| Option | Meaning |
|-|-|
| `--volume` | Liters of water in the full tank |
| `--nitrate` | mg/L in the full tank today. 1 mg/L is 1 ppm |
| `--production` | mg of nitrate made each day. A 100 L tank that rises 1 mg/L a day makes 100 mg |
| `--evaporation` | Liters lost each day |
| `--replacement` | mg/L in the replacement water |
| `--every` | Days between changes |
| `--ceiling` | The most mg/L that you'll allow |
| `--top-off-every` | Optional. Days between top-offs |
| `--change` | Optional. Forecast and judge a change of this many whole liters |
| `--safe-change` | Optional. The most whole liters that one change may take. Plans a catch-up if the tank needs one |
| `--cycles` | Optional. How many cycles to print, 4 by default. The advice doesn't depend on it |
| `--by-cycle` | Optional, and takes no value. Print one row for each cycle, in place of the routine's daily rows |

Measurements may have up to six decimal places. The exit code is 0 if some change holds the ceiling (with `--safe-change`, if there's a plan), 1 if not, 2 for a bad option, and 101 if the output couldn't be written.

## The schedule
The tank is full today, and the routine's first change is one cycle after it starts, which is now unless there's a catch-up. Nitrate builds up and water evaporates all day, so each row shows the end of a day, and then what any top-off or change leaves. Each concentration above the ceiling is marked `OVER`.

You always top off with pure water just before a change. `--top-off-every` adds top-offs in between, counted from the last change. A cycle can then peak before one of those, and not on the day of the change. If you need no changes, you still have to top off what evaporates, and the verdict says how often.

The advice is for the schedule that you give, with no margin. A late change or another top-off interval, even a shorter one, can take the tank over. So run the program again for any new schedule.

A change that "goes over at first" settles below the ceiling, so there's a day after which it's never over again. That day may be many cycles away.

## One row for each cycle
`--by-cycle` shortens a long forecast. For the tank above, with `--change 10 --cycles 6` and no `--top-off-every`, the routine's table is:

    Forecast with 10 L changes, in mg/L for each cycle:
    Cycle   Day     Peak         After
        1     7    29.04         24.80
        2    14    34.20         29.12
        3    21    38.84         33.01
        4    28    43.02 OVER    36.51
        5    35    46.79 OVER    39.66
        6    42    50.17 OVER    42.50 OVER

`Day` is the day of that cycle's change, numbered as in the daily table. `Peak` is the highest that nitrate has been in the cycle before that change, which may be before an earlier top-off. `After` is what the day's top-off and change leave, or the full tank's concentration if there are no water changes. The summary, any catch-up's daily table, the verdict and the exit code are the same as without the switch.

Exact fractions grow with each change, so a very long forecast slows down. A century of weekly changes prints in under a second, and a century of daily ones in about seven. With `--by-cycle` it's a little quicker, and a cycle's length makes almost no difference.

## Catching up
With `--safe-change`, a plan is a catch-up of at most 60 changes, and then a routine that holds the ceiling for good. No change in either is larger than the safe one. For a tank that reads 80 mg/L:

    out/nitrate --volume 100 --nitrate 80 --production 100 --evaporation 1 \
      --replacement 5 --every 7 --ceiling 40 --safe-change 30

This comes before the routine's table, which goes on from day 4:

    Catch-up, from today:
      Day   Water L  Nitrate mg     mg/L       Then
        0    100.00     8000.00    80.00 OVER  change 30 L -> 57.50 OVER
        1     99.00     5850.00    59.10 OVER  top off 1 L, change 30 L -> 42.45 OVER
        2     99.00     4345.00    43.89 OVER  top off 1 L, change 30 L -> 31.92
        3     99.00     3291.50    33.25       top off 1 L, change 10 L -> 30.13

And the verdict is:

    Catch up first: change 30 L a day from today, ending with 10 L on day 3.
    Then, counting from day 3:
    Change 22 L every 7 days. That's the least that keeps nitrate at or below 40 mg/L.
      22 L holds the ceiling. In the long run, each cycle peaks at 39.59 mg/L.
      21 L goes over. In the long run, each cycle peaks at 41.22 mg/L.

The first change is today, on the full tank. Each later one ends the next day, after a top-off, whatever `--top-off-every` says. There are as few as possible, and none if today's tank needs none. All but the last are the safe change, and the last is the smallest that works. The routine starts from exactly what that leaves, and counts its changes and top-offs from that day. During the catch-up the tank may go over the ceiling, even if it's under today.

If there's no plan, the program says why, and names the longest shorter `--every` that would give one, if any would. It also says if topping off every day would give one. Without `--safe-change`, it suggests the option when no change can do it but a plan could.

## What's proved
These promises are proved for every tank that the program accepts, in exact arithmetic. They're about the model in src/model.stet, which assumes that production and evaporation are the same each day, and that you keep to the schedule above.

- **The advice works.** The recommended change fits in the tank, and holds the ceiling on every day of every cycle, forever. If there's a catch-up, that's so once it ends.
- **It's the least that works.** With any smaller change, even one liter less, nitrate goes over on some day.
- **"No" means no.** You're told that no change can do it, or that there's no plan, only when that's so, and the reason that's picked is true.
- **A plan keeps to your safe change.** Its catch-up has at most 60 changes, and no safe one works with fewer, or with as many and a smaller last one.
- **Evaporation and top-offs never remove nitrate.** The same amount sits in less or more water.

The evidence that comes with the advice is proved too:

- The tables follow the same tank as the advice, skip no day or cycle, and have the right figures, rounded as NOTES.md says. `OVER` marks just those that are above the ceiling, and rounding never moves one across it. In the `Then` column, only the `OVER` after a change is proved.
- "Holds the ceiling", "goes over", "goes over at first" and "rises without limit" are true whenever they're said.
- Each peak in the verdict is the one that the tank reaches or approaches, rounded up. A change goes over just when its first cycle or its long run does, which is `long_run_peak_agrees` in src/plan.stet.
- The program decides correctly whether `--safe-change`, a shorter interval or daily top-offs would give a plan, and whether the replacement water is also to blame.
- Options that pass their checks get a table and a verdict. The exit code is then 0 just when there's something to recommend, even if your own `--change` goes over.
- The program's own code can't stop with an internal error, short of printing 2^63 rows. That doesn't cover the libraries, or running out of memory.

## What's only tested
The proofs start once the options have been read, and stop at each row or sentence. So these are only tested:

- How the command line is read, and the messages for a bad option.
- The summary, the rest of the `Then` column, and the tables' layout.
- The remedies, the reminder to top off, and which changes besides your own are judged.
- Most of the verdict's wording, including the intervals and the ceiling that it names, and how its lines are put together.
- That `--by-cycle` leaves everything but the routine's table the same, word for word.

Besides worked examples, the tests run the command on drawn tanks of every size, and compare every byte of its output with a separate, plain version in src/reference.tests. Those cycles are at most 13 days long, so test/run.sh tries longer ones, and the largest tank.

## Working on the code
Check a change with `stet prove --thorough`, and then `stet test --thorough --scripts`. NOTES.md has the rules that it must keep.

Start reading at src/main.stet. It gets a question from options.stet and an answer from answer.stet, which asks plan.stet or safe_plan.stet. Then tables.stet prints the rows that report.stet lays out, and verdict.stet and reasons.stet word the verdict. The longer proofs are in src/proofs/, and the tests of the whole command are in src/end_to_end/.
