# Reviews

## 2027-01-08, of f459f7f

No wrong limits, wrong totals, lost data or panics were found. There's one harmless bug.

### Tried
- 4,000 random surveys against a separate brute-force model, with and without `--monthly`, floors, offsets and `--crop-wind`. They had shuffled and repeated rows, mixed time zones, ties, and values on the edges of cells and months. The counts, limits, costs, warnings, cells, outlines and "Not drawn" lines all agreed.
- On the example survey, each curve against the answers for targets 1 to 100, and cropped maps against whole ones. Three pictures were looked at in a browser.
- Odd files (a byte-order mark, other encodings and line ends, stray quotes, the same content twice, cut short, a pipe), odd times and numbers, the ends of the options' ranges, and `--out` through links, onto an input and into a missing folder.
- `--monthly` on two years with 250,000 passes. Likely weather took 0.3 s on the default grid, and 6 s with steps of 0.1. Weather spread over the whole allowed range took 6 s and 32 s.

### Bugs
1. **A repeated `--monthly` is accepted** (harmless).
   - Input: any valid survey, with `--monthly --monthly`.
   - Right answer: exit 2, since README.md says that it exits "with 2 for a wrong or repeated option".
   - It did: exit 0, with the usual monthly result. A repeated `--crop-wind` or `--out` is refused.

### For the owner to decide
These follow the rules as written, but could mislead a surveyor. None gets a warning. The first three use the example survey.
1. **Clicks that stop partway through count as no bats.** Drop the clicks from noon on 1 September onward, as if the last export were forgotten, and keep the runs. `--monthly --month-floor 80` then says "September: no pause (0 passes)", and the same for October. Without `--monthly`, the temperature limit rises from 10 to 14 °C. The warning needs a detector with no clicks at all. Should a long silence get one too?
2. **Missing weather can drop a busy month, or most of the passes.** Drop August's readings, and `--monthly` lists August as "Not monitored" and gives it no limits, though the detectors heard more bats then than in any other month. Keep only July's readings, and the single pair rests on 1,130 of 3,495 passes, with a limit of 16 °C in place of 10. The count of unmatched passes shows the loss, but not when it was. Should either get a warning?
3. **A limit can mark where the data ends, and not where the bats do.** July's limits are "below 5.5 m/s" and "at least 14 °C", but July had no colder reading in such light wind. A lower limit would cost the same, and the tie goes to the narrowest. The map's hatching shows this, but the summary doesn't. Likewise, one minute of listening with no passes gives a month "no pause (0 passes)" in place of "Not monitored". Should the summary give each month's hours, or mark such limits?
4. **A file that's cut inside its last number is read as it stands.** A last reading of `…,5,15` cut to `…,5,1` moved a two-pass survey's limit from 14 to 0 °C. Only the missing final newline could show it, and valid CSV may lack that too. Should it get a warning?
