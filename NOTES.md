# Notes

## Open questions about the spec
- **What unit is the daily production in?** It's taken as milligrams a day for the whole tank, since a rise in mg/L would depend on how much water has evaporated.
- **When is the first change?** One whole interval from now, with the tank full today. So a tank that goes over the ceiling before then has no answer, even if a change today would save it.
- **Is there a largest sensible change?** The spec gives none, so anything up to the whole tank may be recommended, though fish may not take it well.

## Rules that must always hold
1. Evaporation and top-offs never remove any nitrate from my tank. The same amount sits in less or more water.
2. The change that I'm told to make keeps nitrate at or below my ceiling on every day of every cycle, however long I keep it up.
3. I'm never told to change more than I need: with one liter less, or any smaller change, nitrate goes over the ceiling sooner or later.
4. I'm told that no change can do it only when that's so, and I'm given a true reason.
5. The forecast is of the same tank that the advice is about, and rounding never makes a day look as if it's on the other side of the ceiling.
