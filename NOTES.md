# Notes

## Open questions
- **Which hours does a pause apply to?** SPEC.md doesn't say. Detectors run when bats may fly, so lost energy is counted over the time when at least one detector was running and the weather is known. It's for one turbine, and isn't scaled up to a year.
- **Does a weather reading's time mark the start or the end of its period?** It's taken as the start. Readings from a logger that stamps the end have to be shifted first.
- **Is a lone click a pass?** It's taken as one, so that no activity is dropped. Noise has to be filtered out first.

## Rules that must always hold
1. Each pass is counted once, in a cell or as unmatched.
2. A cell's rate is its passes divided by the hours that detectors really listened in that weather. No detector's hour is counted twice.
3. The chosen limits cover at least the target share of matched passes.
4. No pair of limits on the grid meets the target for less lost energy.
5. Conditions that were never monitored look different from conditions with no bats.
6. The outline encloses exactly the cells in which the chosen limits pause the blades.
