// Matches passes, listening time and energy to the weather.
import ./grid { Bin, Cell, Grid, Steps }
import ./passes
import ./power
import ./schedule { Schedule, Span, covers }
import ./weather { Period, Timeline }

pub data Detector { name: Text, passes: List<Moment>, running: Schedule }

// A detector that has only runs heard no bats. One that has only clicks has unmatched passes.
pub fn detectors_from(
  clicks: Map<Text, List<Moment>>,
  runs: Map<Text, List<Span>>,
  gap: passes.Gap,
) -> List<Detector> {
  // Each name in either file makes exactly one detector.
  claim every name: Text {
    result.any(each => each.name == name) == (clicks.has(name) or runs.has(name))
  }

  claim result.all_distinct(each => each.name)

  // It gets its own clicks and runs, and nobody else's.
  claim every detector in result {
    if clicks.get(detector.name) is some(own) {
      detector.passes == passes.group(own, gap)
    } else {
      detector.passes.is_empty()
    }
  }

  claim every detector in result {
    every time: Moment {
      covers(detector.running.spans, time)
        == (runs.get(detector.name) is some(own) and covers(own, time))
    }
  }

  Set.of(clicks.keys() + runs.keys()).keys().map(name => Detector {
    name,
    passes: if clicks.get(name) is some(times) { passes.group(times, gap) } else { [] },
    running: Schedule(runs.get(name) else []),
  })
}

pub data Survey { detectors: List<Detector>, weather: Timeline, turbine: power.Curve }

pub data Tally {
  grid: Grid,
  detector_off: Size = 0,  // passes outside their own detector's running times
  no_weather: Size = 0,    // other passes that no reading covers
}

pub fn Tally.unmatched(self) -> Int { @detector_off + @no_weather }

spec fn Tally.counted(self) -> Int { @grid.passes() + @detector_off + @no_weather }

// Whether the detector was running at this moment, in weather that belongs to the bin.
spec fn listens_in(bin: Bin, time: Moment, running: Schedule, timeline: Timeline) -> Bool {
  covers(running.spans, time)
    and any period in timeline.periods { period.span.has(time) and bin.has(period.conditions) }
}

spec fn Detector.passes_in(self, bin: Bin, timeline: Timeline) -> Int {
  @passes.count(pass => listens_in(bin, pass, @running, timeline))
}

spec fn Detector.passes_while_off(self) -> Int {
  @passes.count(pass => not covers(@running.spans, pass))
}

spec fn Detector.passes_without_weather(self, timeline: Timeline) -> Int {
  @passes.count(pass => covers(@running.spans, pass) and not timeline.knows(pass))
}

// Returns none if no detector ran while the weather was known.
pub fn Survey.tally(self, steps: Steps) -> Tally? {
  // Each pass is counted once, in a cell or as unmatched.
  claim if result is some(tally) { tally.counted() == @detectors.sum(each => each.passes.size) }

  // Each pass is in the cell of its own weather.
  claim if result is some(tally) {
    every column, cells in tally.grid.columns {
      every row, cell in cells {
        cell.passes == @detectors.sum(each => each.passes_in(tally.grid.bin(column, row), @weather))
      }
    }
  }

  // A pass is only left out for the reason that's reported.
  claim if result is some(tally) {
    tally.detector_off == @detectors.sum(each => each.passes_while_off())
      and tally.no_weather == @detectors.sum(each => each.passes_without_weather(@weather))
  }

  var tally = Tally { grid: try @effort(steps) }
  spec effort = tally.grid
  for done, detector in @detectors {
    invariant tally.counted() == @detectors[..done].sum(each => each.passes.size)
    invariant tally.grid.winds == effort.winds and tally.grid.temperatures == effort.temperatures
    invariant every column, cells in tally.grid.columns {
      every row, cell in cells {
        cell.passes
          == @detectors[..done].sum(each => each.passes_in(effort.bin(column, row), @weather))
      }
    }

    invariant tally.detector_off == @detectors[..done].sum(each => each.passes_while_off())
    invariant tally.no_weather
      == @detectors[..done].sum(each => each.passes_without_weather(@weather))

    spec before = tally
    for at, pass in detector.passes {
      invariant tally.detector_off
        == before.detector_off
          + detector.passes[..at].count(each => not covers(detector.running.spans, each))
      invariant tally.no_weather
        == before.no_weather + detector.passes[..at].count(
          each => covers(detector.running.spans, each) and not @weather.knows(each)
        )
      invariant tally.counted() == @detectors[..done].sum(each => each.passes.size) + at
      invariant tally.grid.winds == effort.winds and tally.grid.temperatures == effort.temperatures
      invariant every column, cells in tally.grid.columns {
        every row, cell in cells {
          cell.passes
            == @detectors[..done].sum(each => each.passes_in(effort.bin(column, row), @weather))
              + detector.passes[..at].count(
                each => listens_in(effort.bin(column, row), each, detector.running, @weather)
              )
        }
      }

      tally.count(pass, detector.running, @weather)
    }
  }

  tally
}

fn Tally.count(edit self, pass: Moment, running: Schedule, timeline: Timeline) {
  claim @counted() == (old self).counted() + 1
  claim @grid.passes()
    == (old self).grid.passes()
      + if running.has(pass) and timeline.at(pass) is not none { 1 } else { 0 }
  claim @detector_off == old @detector_off + if covers(running.spans, pass) { 0 } else { 1 }
  claim @no_weather
    == old @no_weather
      + if covers(running.spans, pass) and not timeline.knows(pass) { 1 } else { 0 }
  claim @grid.winds == old @grid.winds and @grid.temperatures == old @grid.temperatures
  claim every column, cells in @grid.columns {
    every row, cell in cells {
      cell.passes
        == (old @grid).columns[column][row].passes
          + if listens_in(@grid.bin(column, row), pass, running, timeline) { 1 } else { 0 }
    }
  }

  if not running.has(pass) {
    @detector_off += 1
  } else if timeline.at(pass) is some(conditions) {
    @grid.add(conditions, Cell { passes: 1 })
  } else {
    @no_weather += 1
  }
}

// Returns a grid that has the listening time and the energy, but no passes yet.
fn Survey.effort(self, steps: Steps) -> Grid? {
  claim if result is some(totals) { totals.passes() == 0 }

  // Two detectors listen for twice as long as one, but the turbine only makes its energy once.
  monitored = @monitored_weather()
  var totals = try Grid.covering(monitored.map(period => period.conditions), steps)
  for period in monitored {
    totals.add(period.conditions, Cell { energy: @turbine.energy(period) })
  }

  for detector in @detectors {
    for period in @weather_during(detector.running) {
      totals.add(period.conditions, Cell { listening_micros: period.span.length().micros() })
    }
  }

  totals
}

// Returns the weather while at least one detector was running.
pub fn Survey.monitored_weather(self) -> List<Period> {
  @weather_during(Schedule(@detectors.flat_map(each => each.running.spans)))
}

fn Survey.weather_during(self, running: Schedule) -> List<Period> {
  running.spans.flat_map(span => @weather.during(span))
}
