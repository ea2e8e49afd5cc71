# Notes

## Open questions about the spec
- **What unit is the daily production in?** It's taken as milligrams a day for the whole tank, since a rise in mg/L would depend on how much water has evaporated.
- **When is the first change?** One whole interval from now, with the tank full today. So a tank that goes over the ceiling before then has no answer, even if a change today would save it.
- **Is there a largest sensible change?** The spec gives none, so anything up to the whole tank may be recommended, though fish may not take it well.
- **Should the long-run peak be quoted as the table would show it?** It's the exact number that the peaks approach, rounded up. If they fall toward exactly 19, it's quoted as 19.00, while each cycle stays a trace above that and the table shows 19.01 for good. The advice isn't affected.

## Rules that must always hold
1. Evaporation and top-offs never remove any nitrate from my tank. The same amount sits in less or more water.
2. The change that I'm told to make keeps nitrate at or below my ceiling on every day of every cycle, however long I keep it up.
3. I'm never told to change more than I need: with one liter less, or any smaller change, nitrate goes over the ceiling sooner or later.
4. I'm told that no change can do it only when that's so, and I'm given a true reason.
5. The forecast is of the same tank that the advice is about, and rounding never makes a day look as if it's on the other side of the ceiling. A concentration in the table is marked `OVER` just when it's above the ceiling, whether it's the end of a day or what a top-off or a change leaves.
6. The peaks that I'm quoted are the ones that my tank reaches or approaches, and they never contradict the advice or the table, apart from the last digit in the question above.

## Other rules
- A peak exactly at the ceiling holds it.
- A tank that makes no nitrate, and stays under the ceiling as it evaporates, is told that it needs no change.
- A routine in which the tank would run dry before a top-off is refused as a bad option, with no forecast. So is a `--change` that's more than the tank holds.
- A `--top-off-every` that's longer than `--every` adds no top-offs.
- If several things prevent an answer, the first of these is given: the tank starts above the ceiling, it goes over before the first change, the replacement water has too much nitrate, or the change would need the last fraction of a liter.
- If the tank goes over before the first change, the first cycle's peak is quoted with the first day on which the table shows that figure. A later day may tie with it, or be higher by less than the last digit.
- A remedy is only offered if it can remove the obstacle that's named, though another may be behind it. For a tank that goes over before the first change, those are a lower start, more frequent changes and more frequent top-offs. If none is enough alone, the keeper is told that it takes the first two together, or else that the tank makes too much.
- If no change can do it, the forecast shows the largest whole-liter change, unless `--change` names another.
- `--change` doesn't affect the recommendation or the exit code.
- Worked-out concentrations are rounded up, to two decimal places or as many as the ceiling has. The table's liters and milligrams are rounded to the nearest hundredth, with a half going up.
- A measurement above 9,223,372,036,854.775807 is refused, with the same message as one that isn't a number.
- If an option is repeated, its last value is used.
