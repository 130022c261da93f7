# Reviews

## 2027-01-08, of f459f7f

No wrong limits, wrong totals, lost data or panics were found. There's one harmless bug.

### Tried
- 4,000 random surveys against a separate brute-force model, with and without `--monthly`, floors, offsets and `--crop-wind`. They had shuffled and repeated rows, mixed time zones, ties, and values on the edges of cells and months. The counts, limits, costs, warnings, cells, outlines and "Not drawn" lines all agreed.
- On the example survey, each curve against the answers for targets 1 to 100, and cropped maps against whole ones. Three pictures were looked at in a browser.
- Odd files (a byte-order mark, other encodings and line ends, stray quotes, the same content twice, cut short, a pipe), odd times and numbers, the ends of the options' ranges, and `--out` through links, onto an input and into a missing folder.
- `--monthly` on two years with 250,000 passes. Likely weather took 0.3 s on the default grid, and 6 s with steps of 0.1. Weather spread over the whole allowed range took 6 s and 32 s.

### Bugs
1. **A repeated `--monthly` is accepted** (harmless).
   - Input: any valid survey, with `--monthly --monthly`.
   - Right answer: exit 2, since README.md says that it exits "with 2 for a wrong or repeated option".
   - It did: exit 0, with the usual monthly result. A repeated `--crop-wind` or `--out` is refused.

### For the owner to decide
These follow the rules as written, but could mislead a surveyor. None gets a warning. The first three use the example survey.
1. **Clicks that stop partway through count as no bats.** Drop the clicks from noon on 1 September onward, as if the last export were forgotten, and keep the runs. `--monthly --month-floor 80` then says "September: no pause (0 passes)", and the same for October. Without `--monthly`, the temperature limit rises from 10 to 14 °C. The warning needs a detector with no clicks at all. Should a long silence get one too?
2. **Missing weather can drop a busy month, or most of the passes.** Drop August's readings, and `--monthly` lists August as "Not monitored" and gives it no limits, though the detectors heard more bats then than in any other month. Keep only July's readings, and the single pair rests on 1,130 of 3,495 passes, with a limit of 16 °C in place of 10. The count of unmatched passes shows the loss, but not when it was. Should either get a warning?
3. **A limit can mark where the data ends, and not where the bats do.** July's limits are "below 5.5 m/s" and "at least 14 °C", but July had no colder reading in such light wind. A lower limit would cost the same, and the tie goes to the narrowest. The map's hatching shows this, but the summary doesn't. Likewise, one minute of listening with no passes gives a month "no pause (0 passes)" in place of "Not monitored". Should the summary give each month's hours, or mark such limits?
4. **A file that's cut inside its last number is read as it stands.** A last reading of `…,5,15` cut to `…,5,1` moved a two-pass survey's limit from 14 to 0 °C. Only the missing final newline could show it, and valid CSV may lack that too. Should it get a warning?

## 2027-01-08, of d4403d6

A second review of the same code, looking where the first didn't. No wrong limits, wrong totals, lost files or panics were found. There are two small bugs in the picture.

### Tried
- Every thousandth of wind and temperature in the allowed ranges, with steps of 0.1. Each cell got the right number of passes.
- Forms and extremes of `--gap` and `--interval`, a gap equal to the clicks' spacing and a microsecond under it, and a run that lasts until the year 9999.
- Slips in the example survey: wrong zones and units, a stuck sensor, error codes within range, a mistyped year, and ditto marks.
- Output to a full device, a closed stream and a named pipe. A failed write left the old `--out` as it was, and six runs saving to it at once left one whole picture and no stray files.
- 165 pictures laid out in Chromium, with the real size of each label measured. In four, the hover text at the middle of every cell and point was checked. Three more were looked at.
- `--monthly` with 500 detectors for a year (3 s), 100,000 detector names (0.5 s), a month of readings a second apart (1 s), and two million passes (2 s, or 27 s and 450 MB with steps of 0.1).

### Bugs
1. **Hovering over the curve's chosen point gives no numbers** (minor).
   - Input: the example survey, with README.md's first command. Hover over the large point on the curve.
   - Right answer: "90% for 35.2 MWh: pause when wind is below 5.5 m/s and temperature is at least 10 °C", since README.md says to "hover over a cell or a point for its numbers". With `--monthly`, the chosen point does give its numbers.
   - It did: the only title there is the page's, "Bat activity by weather". The same goes for the next two points, which lie under it (90.5% for 38.8 MWh, and 90.6% for 40.3 MWh). The chosen point's numbers are printed elsewhere in the picture, but theirs aren't.
2. **Axis labels can run together if a step has three decimal places** (cosmetic).
   - Input: the example survey, with `--wind-step 0.625 --crop-wind 12.5`.
   - Right answer: wind labels that can be told apart.
   - It did: three of them read "10.62511.2511.875". With `--temperature-step 1.111`, three labels also touch the words "Temperature (°C)".

### For the owner to decide
These follow the rules as written, but could mislead a surveyor. None gets a warning. Each changes the example survey, whose limits are 5.5 m/s and 10 °C, for 35.2 MWh.
1. **A stuck anemometer can leave the busiest month with almost no pause.** Set the wind to 0 in all of August's readings. `--monthly` then says "August: pause when wind is below 0.5 m/s and temperature is at least 8 °C (100% of 1,454 passes, 0 kWh)", even with `--month-floor 80`. Without a floor, those free passes also lower September's wind limit from 5.5 to 5 m/s, and October's from 5 to 3. Should a long stretch of unchanging wind get a warning?
2. **Two ditto marks in an ignored column drop the rows between them.** Give the clicks a last column, `species`, with `Pip` in every row but a lone `"` on lines 1,002 and 20,002. That's valid CSV for one long cell, so 19,000 clicks vanish. The summary has 1,818 passes in place of 3,495, with no sign of the rest, and the temperature limit falls to 8 °C. A single mark is refused. Should a cell that spans lines get a warning?
3. **Clicks in the wrong time zone still give limits.** Write `+02:00` for the clicks' `Z`, and the limits become 6.5 m/s and 12 °C, for 68.7 MWh. The summary's "1,043 outside running times" is the only sign, even with `-08:00`, when that's 85% of the passes. A detector can't click while it's off, so should a large share get a warning?
4. **A detector that's left on by day adds daytime energy to the cost.** Add daytime readings, with each dusk's wind and 5 °C more warmth, and run T1 through them too. The same limits, for the same passes, are now said to lose 101 MWh. The advice doesn't say at which hours to pause. Should README.md tell surveyors to trim the runs to the hours in which the turbine would be paused?
