# Notes

## Rules that must always hold
1. Each pass is counted once, as unmatched or in the cell of its own weather. Each hour and kWh is in the cell of its own weather too, so a cell with passes has listening time.
2. A cell's rate is its passes divided by the hours that detectors really listened in that weather. No detector's hour is counted twice.
3. The chosen limits, whether one pair or a monthly schedule, cover at least the target share of matched passes and meet every month's floor. No others of their kind on the grid do so for less lost energy.
4. Conditions that were never monitored look different from conditions with no bats.
5. The outline encloses exactly the cells in which the chosen limits pause the blades, cropped or not.
6. The curve shows the most coverage that limits on the grid give for each cost, and goes through the chosen limits. With `--monthly`, it has one point for each distinct schedule that would be chosen, under the same floor, for the whole-number targets from 1 to 100 and the given target.
7. Each warning appears once, exactly when its condition is met, and never changes the picture, the summary or the exit code.
8. In every cell, the months' passes, hours and energy add up to the whole survey's. All their maps have the whole survey's axes, cropped alike, and one color scale.
9. Cropping never changes the chosen limits, their coverage or their cost. The passes and hours in the drawn cells, with those under "Not drawn", add up to the matched passes and the listening hours.

## Other rules

### Reading the files
- A column's name may be in any case. A file with two of a column that it needs is refused.
- Detector names are case-sensitive.
- A repeated row counts once. Two readings for one time, or two powers for one wind, are refused if they disagree. Two readings that each lack a value agree.
- Wind outside 0 to 120 m/s, temperature outside -90 to 60 °C and negative power are refused, since they're likely to be a logger's error codes. Values are rounded down to three places.
- A reading with a blank, `NA` or `NaN` value leaves the weather unknown.
- A power curve needs two points.

### Counting
- Clicks are grouped for each detector by itself, so a bat that two detectors hear makes two passes.
- A lone click is a pass, so noise has to be filtered out first.
- A pass is matched by its first click. It's unmatched if its own detector wasn't running then, or else if no reading covers that moment.
- A detector with running times but no clicks heard no bats, and its hours count.
- Running time without known weather isn't listening time. With no listening time at all, the run fails.
- A run, a reading and a cell each include their start or lower edge, and not their end or upper edge.
- Readings from a logger that stamps the end of each period have to be shifted first.
- Lost energy is for one turbine, over the monitored time, which is when at least one detector was running and the weather is known. It isn't scaled up to a year.

### The limits and the map
- The grid runs from calm to the windiest monitored cell, and from the coldest to the warmest. Its edges are multiples of the steps, which may be from 0.1 to 100.
- The target is above 0 and at most 100, with at most one decimal place. Coverage is rounded down where it's shown.
- Among equally cheap limits, those that cover the most passes win, then the lowest wind limit, then the highest temperature limit.
- A cell that was never monitored adds no passes and no cost, and may lie inside the outline.
- A cell with under an hour of listening has a dot. It sets the color scale only if no other cell has bats, but always counts toward the limits.
- With no matched passes, the map is drawn without an outline or a curve.

### Warnings
- They come in the order of README.md's table, before the summary or the failure for no listening time. If a file is refused, there are none.
- Their hours are written as in the summary. A date is the UTC day on which the counted hours begin, whatever `--utc-offset` is.
- Detectors with no running times are named in the order of the clicks file.
- Detectors with no clicks are named in order of name. They have to have run for some length of time, and even a click outside their runs spares them.
- In the spacings between readings, each distinct time counts once, even if its reading lacks a value. A lone reading gives no warning.
- Each long silence gets a warning, in order of name and then time. Clicks outside the detector's runs count, and so does running time without weather. `--gap` makes no difference.
- Each stretch of stuck wind gets a warning, in time order. Wind is compared to three places. Unmonitored time neither counts nor ends a stretch, whatever the wind was then.
- Unmatched passes get no warning if there's no listening time.
- Each file with a cell that spans lines gets a warning: clicks, runs, weather, then power. It has the file's name as given, and the line where the first such row begins, even if that's the header. A name that's given for two inputs gets one. The cell is still read.

### With `--crop-wind`
- A map never runs past the grid's own end. With `--monthly`, the one pair for all months plays no part in where the maps end.
- Cells that are left off still count toward the temperature axis and the color scale.
- The "Not drawn" line comes last, even with no matched passes. It's for the whole survey, and makes the picture one line taller.
- A map whose monitored cells are all left off is still drawn, all hatched. That goes for a month's too.

### With `--monthly`
- Listening time and energy are split exactly at the noon that begins a month, and that moment is in the new month. A pass goes by its first click.
- A month with no listening time isn't monitored. It gets no limits and no map.
- A month with no passes meets any floor, and gets no pause.
- Among equally cheap schedules, the most passes win. Then the earliest month that differs, counting from January, decides: the lowest wind limit, then the highest temperature limit. No pause is the lowest wind limit.
- The color scale is set by the months' cells, and not by the whole survey's. A dot goes by that month's own hours.
- The heading of a month with no pause gives 0% and 0 kWh, with no percentage if it has no passes.
- With no matched passes at all, the summary is the same as without `--monthly`. Each monitored month still has a map, headed by just its name.
