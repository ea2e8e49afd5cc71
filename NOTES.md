# Notes

## Open questions about the spec
None.

## Rules that must always hold
1. Evaporation and top-offs never remove any nitrate from my tank. The same amount sits in less or more water.
2. The change that I'm told to make keeps nitrate at or below my ceiling on every day of every cycle, however long I keep it up. If I'm told to catch up first, that's so from the catch-up's last change on.
3. I'm never told to change more each cycle than I need: with one liter less, or any smaller change, nitrate goes over the ceiling sooner or later.
4. If I follow a plan, no change exceeds my `--safe-change`, and the catch-up has at most 60 changes. No safe catch-up with fewer changes would work, and one liter less on its last change fails.
5. I'm told that no change can do it, or that there's no plan, only when that's so, and I'm given a true reason.
6. If there's no plan within my `--safe-change`, I'm told that daily top-offs would give one just when they would, with my other options as they are.
7. The forecast is of the same tank that the advice is about, and rounding never makes a day look as if it's on the other side of the ceiling. A concentration in the table is marked `OVER` just when it's above the ceiling, whether it's the end of a day, a cycle's peak, or what a top-off or a change leaves.
8. `--by-cycle` changes only the routine's table, skips no cycle, and never hides a day that's over my ceiling. A cycle's `Peak` is the highest that the daily table shows at the end of any of its days, and its `After` is what that table's tank is left with on the last one. So `After` is the higher of the two if the replacement water raises nitrate enough.
9. The peaks that I'm quoted are the ones that my tank reaches or approaches, and they never contradict the advice or the table, apart from the long-run peak's last digit. That peak is the exact number that the cycles' peaks approach, rounded up, so if they fall toward exactly 19 it's 19.00, though the table shows 19.01 for good.
10. If I'm told that a change goes over "at first", there's a day after which it's never over again. A change that goes over gets those words just when its exact long-run peak is below the ceiling, even if that's rounded up to the ceiling's figure. Peaks that approach the ceiling itself may never get down to it.

## Other rules
The options:
- Only `--safe-change` caps a change. Without it, anything up to the whole tank may be recommended.
- `--change` and `--cycles` apply to the routine alone, and don't affect the recommendation, the catch-up or the exit code.
- A `--top-off-every` that's longer than `--every` adds no top-offs. If it's shorter and doesn't divide it evenly, the summary says that they're counted from the last change.
- If an option is repeated, its last value is used.
- A routine in which the tank would run dry before a top-off is refused as a bad option, with no forecast. So is a `--change` that's more than the tank holds.
- A `--safe-change` that's below 1, above the volume or below `--change` is refused by name, even if `--change` is too large for the tank as well.
- A measurement above 9,223,372,036,854.775807 is refused, with the same message as one that isn't a number.

The tables:
- If there's nothing to recommend, the forecast starts from today's tank. Unless `--change` names another, it shows the safe change, or without one the largest whole-liter change.
- Worked-out concentrations are rounded up, to two decimal places or as many as the ceiling has. The table's liters and milligrams are rounded to the nearest hundredth, with a half going up.

The verdict:
- A tank that makes no nitrate, and stays under the ceiling as it evaporates, is told that it needs no change. If any water evaporates, the next line says to keep topping off, at the shorter of `--every` and `--top-off-every`. That's so after a catch-up too.
- After a catch-up, each "holds" or "goes over" is about the tank that it leaves.
- If no change can do it, the first of these that's true is given: the tank starts above the ceiling, it goes over before the first change, the replacement water has too much nitrate, or the change would need the last fraction of a liter.
- If the tank goes over before the first change, the first cycle's peak is quoted with the first day on which the daily table shows that figure. A later day may tie with it, or be higher by less than the last digit.
- A remedy is only offered if it can remove the obstacle that's named, though another may be behind it. For a tank that goes over before the first change, those are a lower start, more frequent changes and more frequent top-offs. If none is enough alone, the keeper is told that it takes the first two together, or else that the tank makes too much.
- If the tank starts above the ceiling or goes over before the first change, the line after the remedy names the replacement water if that's to blame too. It is if it's above the ceiling itself, or if a tank of it goes over in one cycle and a tank with no nitrate doesn't.
- If there's no plan, the first of these that's true is given: a tank of replacement water goes over in one cycle, no safe routine holds even from such a tank, or catching up would take more than 60 changes, which includes never getting there.
