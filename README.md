# Bat Activity by Weather

`batmap` is a command for people who survey bats at wind farms. Spinning blades kill bats, so turbines are paused when bats are likely to fly, which is mostly on calm, warm nights. Every pause loses energy, though. `batmap` reads a survey, and finds the weather in which pausing covers enough of the bats' activity for the least loss.

Activity is counted in *passes*. A detector records the clicks that bats make, and a pass is one burst of clicks, as when a bat flies by. A pass is *matched* if its detector was running and the weather at that moment is known.

The answer is a rule of the form "pause when wind is below W and temperature is at least T". It comes with an SVG picture, which has a heat map of passes per hour of listening, on a grid of wind and temperature. The limits W and T are the cheapest pair on that grid that covers a target share of the matched passes.

## Running it

From the project's folder, these commands build the program, make up a survey to try it on, and save the picture:

    stet build
    python3 example/make_survey.py tmp/survey
    tmp/main --clicks tmp/survey/clicks.csv --runs tmp/survey/runs.csv \
      --weather tmp/survey/weather.csv --power tmp/survey/power.csv --out tmp/map.svg

The last command prints this summary to standard error:

    3,495 passes: 3,425 matched in 1,695 h of listening, 70 unmatched (0 outside running times, 70 without weather).
    Pause when wind is below 5.5 m/s and temperature is at least 10 °C.
    That covers 90% of matched passes (target 90%) and loses 35.2 MWh, 6.76% of the energy in the monitored time.

Open tmp/map.svg in a browser. The outline on the heat map encloses the weather in which the blades pause. Hatched cells were never monitored, and gray-blue ones had no bats. The curve beside the map shows what more or less coverage would cost. Hover over a cell or a point for its numbers.

## Using your own survey

Each input is one CSV file in UTF-8, with a header. Rows may be in any order, and other columns are ignored. Times need a zone, as in `2026-08-01T21:30:00.250Z` or `2026-08-01 23:30:00+02:00`.

| File | Columns | A row is |
|-|-|-|
| `--clicks` | `detector,time` | one click |
| `--runs` | `detector,start,end` | a time when that detector was running |
| `--weather` | `time,wind,temperature` | a reading in m/s at hub height and °C, which applies from that time on |
| `--power` | `wind,power` | a point of the power curve in m/s and kW, from cut-in to cut-out |

| Option | Default | Meaning |
|-|-|-|
| `--out` | none | the file to save the SVG in, instead of printing it |
| `--target` | `90` | the percentage of matched passes to cover |
| `--gap` | `1s` | a longer silence ends a pass |
| `--interval` | `10m` | the longest that a reading lasts, so use `1h` for hourly weather |
| `--wind-step` | `0.5` | a cell's width in m/s |
| `--temperature-step` | `2` | a cell's height in °C |
| `--crop-wind` | off | the speed in m/s at which the map ends unless the wind limit is higher, from 0.1 to 120 with at most three decimal places |
| `--monthly` | off | choose limits for each month |
| `--month-floor` | `0` | with `--monthly`, the percentage of its own matched passes that each month has to cover, from 0 to 100 with at most one decimal place |
| `--utc-offset` | `0` | with `--monthly`, the whole hours that the local clock is ahead of UTC, from -12 to 14 |

The `--out` file is replaced whole or not at all, and can't be one of the inputs. The program exits with 1 if a file can't be used, and with 2 for a wrong option, or one that needs `--monthly` and lacks it. It also exits with 2 if an option that takes a value is repeated, but a repeated `--monthly` is accepted. [NOTES.md](NOTES.md) has the finer rules, such as the hours over which lost energy is counted.

## Limits for each month

With `--monthly`, each monitored month gets its own limits, or no pause. It chooses the schedule that loses the least energy in all, and covers the target share of all the matched passes:

    tmp/main --clicks tmp/survey/clicks.csv --runs tmp/survey/runs.csv \
      --weather tmp/survey/weather.csv --power tmp/survey/power.csv --out tmp/months.svg --monthly

    3,495 passes: 3,425 matched in 1,695 h of listening, 70 unmatched (0 outside running times, 70 without weather).
    July: pause when wind is below 5.5 m/s and temperature is at least 14 °C (92.3% of 1,130 passes, 5.3 MWh).
    August: pause when wind is below 5.5 m/s and temperature is at least 12 °C (90.3% of 1,454 passes, 12.1 MWh).
    September: pause when wind is below 5.5 m/s and temperature is at least 8 °C (88.5% of 742 passes, 13.1 MWh).
    October: pause when wind is below 5 m/s and temperature is at least 8 °C (70.7% of 99 passes, 3.78 MWh).
    Not monitored: January, February, March, April, May, June, November, December.
    That covers 90% of matched passes (target 90%) and loses 34.2 MWh, 6.57% of the energy in the monitored time.
    One pair for all months would lose 35.2 MWh.

The picture has a heat map for each of those months, on the same axes and color scale. Its curve shows the schedules that other targets would give.

A month begins at local noon on its first day, so that no night is split, and the same month of different years is pooled. The cheapest schedule may abandon a quiet month. To prevent that, `--month-floor 80` also makes each month cover 80% of its own passes. The floor may exceed the target, and the summary's last line ignores it.

**Limits fitted to one season may cover less in the next.** Each month's limits rest on fewer passes than one pair for the whole survey does, so they follow that season's weather and luck more closely.

On the default grid, two years with 250,000 passes usually take under a second, and a few seconds at worst.

## Cropping the map

One storm can stretch the wind axis until the cells are too narrow to show their rates. `--crop-wind 12` ends every map at that speed, rounded up to a multiple of `--wind-step`. The cells that are left off still count toward the limits and the totals, and the summary and the picture gain a line:

    Not drawn: 0 passes in 21.3 h of listening, at 12 m/s or more.

A crop never hides paused cells. If the chosen wind limit is higher, the map runs on to it, and with `--monthly` every map runs on to the highest month's. "Not drawn" gives the real end, and is left out if nothing is left off.

## Warnings

Some input is allowed, but is often a slip that skews the answer. It gets a line on standard error that begins `batmap: warning: `. A warning never changes the picture, the summary or the exit code. NOTES.md has the finer points.

| There's a warning if | Check for |
|-|-|
| a detector has clicks but no running times | a misspelled name, or missing runs |
| a detector has running times but no clicks | a forgotten export, or a dead microphone |
| the power curve starts above 5% of its highest power, and lighter wind was monitored | missing points near cut-in |
| the power curve ends below some monitored wind | missing points near cut-out |
| more than half of the spacings between weather readings are longer than `--interval` | an interval that's shorter than the logger's |
| a detector that has clicks ran for more than 100 h without one | a missing export, or a microphone that died |
| the wind never changes in more than 24 h of monitored time | a stuck anemometer |
| more than 10% of passes are unmatched | a wrong time zone, or missing runs or weather |
| a file has a quoted cell that spans lines | ditto marks (`"`), which swallow the rows between them |

Smaller slips go unnoticed, and a real winter can set off the warning for 100 h without a click.

## What to watch for

- A detector that's left on by day adds daytime energy to the cost, so trim the runs to the hours in which the turbine would be paused.
- A limit can mark where the data ends, and not where the bats do. The hatching shows this.
- One minute of listening makes a month monitored, and a month without weather is "Not monitored" even if bats were heard.
- A file that's cut inside its last number is read as it stands.
- Axis labels can run together if a step has three decimal places.
- With steps near 0.1, the outline can hide cells, and cells are hard to tell from the hatching.
- Crowded points on the curve can hide each other.

## What is proved

The compiler proves the statements in this section for every input that gives a result, and `stet prove` checks them again. The proofs cover the calculations, but not reading the files, wording the summary or drawing the picture.

Passes, running times and weather:
- Every detector that has clicks or runs is kept, once, with just its own clicks and runs.
- A detector's passes start at exactly those clicks that follow a longer silence than `--gap`, and none is listed twice.
- Where a detector's runs overlap, no running time is lost or counted twice. A run of zero length is left out.
- The weather at any moment is that of the latest reading. It's unknown if there's none, or that reading is older than `--interval` allows or has a value missing. Readings are refused as conflicting just when two for one time disagree.

The whole survey's cells:
- Each pass is counted once. It's in the cell of its own weather if its detector was running and the weather is known. Otherwise it's unmatched, for the reason that's given.
- A cell's hours are the time that each detector ran in that cell's weather, added up. No running time with known weather is left out.
- A cell counts as never monitored just when no detector ran in its weather. One with passes never does.
- A cell's energy is what the turbine would have made in that weather while at least one detector ran, and the cells add up to the whole. Power is within half a watt of the straight line between the given points, is zero outside them, and is never negative.

One pair of limits:
- The chosen limits cover at least the target share of matched passes, and no limits on the grid do so for less energy. Ties are settled as NOTES.md says.
- Coverage and cost count just the cells below the wind limit and at or above the temperature limit.
- Each of the curve's points has the true coverage and cost of some limits, and the chosen limits are one of them. Each point covers more and costs more than the one before, and no limits on the grid lie above the curve.

With `--monthly`:
- The months have the whole survey's grid, and in every cell their passes, hours and energy add up to the whole survey's.
- The schedule has the true coverage and cost of its limits. It meets the target and every month's floor, and no schedule on the grid does so for less energy. Ties are settled as NOTES.md says.
- Both proofs take the split into months on trust. That each pass, hour and kWh goes to the right month is only tested, and so is which of a month's cells count as never monitored.

With `--crop-wind`:
- Cropping never changes the chosen limits or the monthly schedule, their coverage or their cost.
- Cropping keeps just the cells whose wind starts below the given speed or the chosen wind limit, which with `--monthly` is the highest month's. The whole survey's passes and hours in those, with the ones under "Not drawn", add up to the matched passes and the listening hours.

The checks behind five of the warnings:
- A power curve is judged to lack its low end just when the power at its lowest wind is more than 5% of its highest.
- Weather is judged too sparse just when more than half of the spacings between neighboring readings are longer than `--interval`. Readings for the same time count once.
- A detector is judged silent just when it ran at some moment and has no clicks at all.
- The time before a detector's first click, between two neighbors or after its last is judged too long just when the detector ran for more than 100 h of it. Each such stretch is found once, in time order.
- The unmatched passes are judged too many just when, for both reasons together, they're more than 10% of all passes.

## What is only tested

`stet test --scripts` tries the rest on examples and on generated surveys.

- Tests cover reading the files and the options, and handing them from each proved step to the next.
- They check which power curves are refused, the grid's extent, and that its cells are as wide as was asked.
- They check that a run or a reading includes its start and not its end, since the claims and the code share that definition.
- They check where each month begins, which months count as monitored, and which schedules are on the monthly curve.
- They cover dividing passes by hours, converting to hours and kWh, and the summary.
- They cover the rest of the warnings: finding monitored wind outside the curve, wind that never changes, clicks with no runs or cells that span lines, printing each warning once, in order and with the right words and date, and that none changes the result.
- They check that `--out` is replaced whole or not at all, and is never an input.
- The whole picture is only tested. Tests read the SVG of generated surveys as a person would, against its own axes and legend. They check the outline's place, where a cropped map ends, each cell's shade, the curve's points and their hover text, and that unmonitored cells look different from those with no bats. For one to twelve months, they also check that no labels or charts overlap, by estimated widths of text. No test renders it.

As it runs, the program also checks the ranges of the input's numbers, that some limits meet the target and the floors, and any overflow or bad index. A failure of one of these stops the program.
