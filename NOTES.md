# Notes

## Open questions
None.

## Rules that must always hold
1. Each pass is counted once, in a cell or as unmatched.
2. A cell's rate is its passes divided by the hours that detectors really listened in that weather. No detector's hour is counted twice.
3. The chosen limits cover at least the target share of matched passes.
4. No pair of limits on the grid meets the target for less lost energy.
5. Conditions that were never monitored look different from conditions with no bats.
6. The outline encloses exactly the cells in which the chosen limits pause the blades, cropped or not.
7. Each pass, hour and kWh is in the cell of its own weather, and a cell with passes has listening time.
8. The curve shows the most coverage that limits on the grid give for each cost, and goes through the chosen limits. With `--monthly`, it has one point for each distinct schedule that would be chosen, under the same floor, for the whole-number targets from 1 to 100 and the given target.
9. Each warning appears exactly when its condition is met.
10. A warning never changes the picture, the summary or the exit code.
11. A monthly schedule meets the target and every month's floor, and no schedule on the grid does so for less energy.
12. In every cell, the months' passes, hours and energy add up to the whole survey's.
13. All the months' maps have the whole survey's axes, cropped alike, and one color scale.
14. Cropping never changes the chosen limits, their coverage or their cost.
15. The passes and hours in the drawn cells, with those under "Not drawn", add up to the matched passes and the listening hours.

## Other rules
- Clicks are grouped for each detector by itself, so a bat that two detectors hear makes two passes. Detector names are case-sensitive.
- A lone click is a pass, so noise has to be filtered out first.
- A detector with running times but no clicks heard no bats, and its hours count.
- A pass is matched by its first click. It's unmatched if its own detector wasn't running then, or else if no reading covers that moment.
- A run, a reading and a cell each include their start or lower edge, and not their end or upper edge.
- A reading's time starts its period. Readings from a logger that stamps the end have to be shifted first.
- A reading lasts until the next one or the end of `--interval`, whichever is first. A blank, `NA` or `NaN` value leaves a gap. Running time in a gap isn't listening time.
- A column's name may be in any case. A file with two of a column that it needs is refused.
- A repeated row counts once. Two readings for one time, or two powers for one wind, are refused if they disagree. Two readings that each lack a value agree, since both are gaps.
- Wind outside 0 to 120 m/s, temperature outside -90 to 60 °C and negative power are refused, since they're likely to be a logger's error codes. Values are rounded down to three places.
- Power follows straight lines between the curve's points, to the nearest watt, and is zero outside them. A curve needs two points.
- Lost energy is for one turbine, over the monitored time, which is when at least one detector was running and the weather is known. It isn't scaled up to a year.
- The grid runs from calm to the windiest monitored cell, and from the coldest to the warmest. Its edges are multiples of the steps, which may be from 0.1 to 100.
- Fine grids are neither refused nor drawn larger.
- The target is above 0 and at most 100, with at most one decimal place. Coverage is rounded down where it's shown.
- Among equally cheap limits, those that cover the most passes win, then the lowest wind limit, then the highest temperature limit.
- A cell that was never monitored adds no passes and no cost, and may lie inside the outline.
- A cell with under an hour of listening has a dot. It sets the color scale only if no other cell has bats, but always counts toward the limits.
- With no matched passes, the map is drawn without an outline or a curve. With no listening time at all, the run fails.
- Each warning comes once, before the summary or the failure for no listening time. In this order, there's one:
  - for each detector with clicks but no running times. These are in the order of the clicks file.
  - for each detector that ran for some length of time and has no clicks at all, inside or outside its runs. These are in order of name.
  - if the power at the curve's lowest wind is more than 5% of its highest power, and some monitored wind is below that lowest wind.
  - if some monitored wind is beyond the end of the power curve.
  - if more than half of the spacings between neighboring readings are longer than `--interval`. Each distinct time counts once, even if its reading lacks a value. A lone reading gives no warning.
  - for each stretch of more than 100 h of a detector's running time before its first click, between neighboring clicks, or after its last. These are in order of name, and then time. Clicks outside its runs count, and so does running time without weather. `--gap` makes no difference. A detector with no clicks gets none of these.
  - for each stretch of more than 24 h of monitored time in which the wind, to three places, never changes. These are in time order. Unmonitored time neither counts nor ends a stretch, whatever the wind was then.
  - if there's any listening time, and more than 10% of all the passes are unmatched, counting both reasons together.
  - for each file with a quoted cell that spans lines: clicks, runs, weather, then power. It has the file's name as given, and the line where the first such row begins, even if that's the header. A name that's given for two inputs gets one. The cell is still read.
- If a file is refused, there are no warnings.
- A warning's hours are written as in the summary, and its date is the UTC day on which the counted hours begin, whatever `--utc-offset` is.
- `--out` is replaced whole or not at all, and can't be one of the inputs.
- With `--crop-wind`:
  - The map ends at that speed, rounded up to a multiple of `--wind-step`, or at the grid's own end if that's sooner.
  - It runs on to the chosen wind limit if that's higher. With `--monthly`, every map runs on to the highest month's, and the one pair for all months plays no part.
  - Cells that are left off still count toward the temperature axis and the color scale.
  - The "Not drawn" line comes last whenever cells are left off, even with no matched passes. It's for the whole survey, gives the map's real end, and makes the picture one line taller.
  - A map whose monitored cells are all left off is still drawn, all hatched. That goes for a month's too.
- With `--monthly`:
  - Listening time and energy are split exactly at the noon that begins a month, and that moment is in the new month. A pass goes by its first click.
  - A month with no listening time isn't monitored, even if a detector ran in it without weather. It gets no limits and no map.
  - A month with no passes meets any floor, and gets no pause.
  - Among equally cheap schedules, the most passes win. Then the earliest month that differs, counting from January, decides: the lowest wind limit, then the highest temperature limit. No pause is the lowest wind limit.
  - The color scale is set by the months' cells, and not by the whole survey's. A dot goes by that month's own hours.
  - The heading of a month with no pause gives 0% and 0 kWh, with no percentage if it has no passes.
  - With no matched passes at all, the summary is the same as without `--monthly`. Each monitored month still has a map, headed by just its name.
