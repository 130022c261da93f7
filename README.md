# Bat Activity by Weather

`batmap` draws a wind and temperature heat map of bat passes per listening hour, as an SVG. It tests every rule of the form "pause when wind is below W and temperature is at least T" whose limits are on the grid. It outlines the cheapest one that covers a target share of the passes, beside a curve of coverage against lost energy. Hatched cells were never monitored, and gray-blue ones had no bats. In a browser, hover over a cell or a point for its numbers.

## Running it

This builds the program, makes up a survey to try it on, and saves the picture:

    stet build
    python3 example/make_survey.py tmp/survey
    tmp/main --clicks tmp/survey/clicks.csv --runs tmp/survey/runs.csv \
      --weather tmp/survey/weather.csv --power tmp/survey/power.csv --out tmp/map.svg

Without `--out`, the SVG is printed. A summary goes to standard error:

    3,495 passes: 3,425 matched in 1,695 h of listening, 70 unmatched (0 outside running times, 70 without weather).
    Pause when wind is below 5.5 m/s and temperature is at least 10 °C.
    That covers 90% of matched passes (target 90%) and loses 35.2 MWh, 6.76% of the energy in the monitored time.

Each input is a CSV file with a header. Rows may be in any order, and other columns are ignored. Times need a zone, as in `2026-08-01T21:30:00.250Z` or `2026-08-01 23:30:00+02:00`.

| File | Columns | A row is |
|-|-|-|
| `--clicks` | `detector,time` | one click |
| `--runs` | `detector,start,end` | a time when that detector was running |
| `--weather` | `time,wind,temperature` | a reading in m/s at hub height and °C, which applies from that time on |
| `--power` | `wind,power` | a point of the power curve in m/s and kW, from cut-in to cut-out |

| Option | Default | Meaning |
|-|-|-|
| `--target` | `90` | the percentage of matched passes to cover |
| `--gap` | `1s` | a longer silence ends a pass |
| `--interval` | `10m` | the longest that a reading lasts, so use `1h` for hourly weather |
| `--wind-step` | `0.5` | a cell's width in m/s |
| `--temperature-step` | `2` | a cell's height in °C |

It exits with 1 if a file can't be used, and with 2 for a wrong option. [NOTES.md](NOTES.md) has the finer rules, such as the hours over which lost energy is counted.

## How sure it is

**Proved,** whenever there's a result:
- A detector's passes start at exactly those clicks that follow a longer silence than the gap, and none is listed twice.
- The passes in the cells and the unmatched ones add up to all the passes.
- Merging a detector's running times keeps the same moments, and has none twice. No moment has two kinds of weather.
- Given the cells' totals, the chosen limits cover at least the target share of matched passes, and no limits on the grid do so for less energy.

**Only tested:** that passes, hours and energy go in the right cells (against a minute-by-minute model), the rates, the power curve, reading the files, giving each detector its own clicks and runs, the summary, and the whole picture. That includes the outline's place, the curve, and that unmonitored cells look different from those with no bats.

**Checked at run time:** the ranges of the input's numbers, and any overflow or bad index, which stops the program.
