// Matches passes, listening time and energy to the weather.
import ./grid { Cell, Grid, Steps }
import ./passes
import ./power
import ./schedule { Schedule, Span, covers }
import ./weather { Period, Timeline }

pub data Detector { name: Text, passes: List<Moment>, running: Schedule }

// A detector that has only runs heard no bats. One that has only clicks has unmatched passes.
pub fn detectors_from(
  clicks: Map<Text, List<Moment>>,
  runs: Map<Text, List<Span>>,
  gap: passes.Gap,
) -> List<Detector> {
  // Each name in either file makes exactly one detector.
  claim every name: Text {
    result.any(each => each.name == name) == (clicks.has(name) or runs.has(name))
  }

  claim result.all_distinct(each => each.name)

  // It gets its own clicks and runs, and nobody else's.
  claim every detector in result {
    if clicks.get(detector.name) is some(own) {
      detector.passes == passes.group(own, gap)
    } else {
      detector.passes.is_empty()
    }
  }

  claim every detector in result {
    every time: Moment {
      covers(detector.running.spans, time)
        == (runs.get(detector.name) is some(own) and covers(own, time))
    }
  }

  Set.of(clicks.keys() + runs.keys()).keys().map(name => Detector {
    name,
    passes: if clicks.get(name) is some(times) { passes.group(times, gap) } else { [] },
    running: Schedule(runs.get(name) else []),
  })
}

pub data Survey { detectors: List<Detector>, weather: Timeline, turbine: power.Curve }

pub data Tally {
  grid: Grid,
  detector_off: Size = 0,  // passes outside their own detector's running times
  no_weather: Size = 0,    // other passes that no reading covers
}

pub fn Tally.unmatched(self) -> Int { @detector_off + @no_weather }

spec fn Tally.counted(self) -> Int { @grid.passes() + @detector_off + @no_weather }

// Returns none if no detector ran while the weather was known.
pub fn Survey.tally(self, steps: Steps) -> Tally? {
  // Each pass is counted once, in a cell or as unmatched.
  claim if result is some(tally) { tally.counted() == @detectors.sum(each => each.passes.size) }

  var tally = Tally { grid: try @effort(steps) }
  for done, detector in @detectors {
    invariant tally.counted() == @detectors[..done].sum(each => each.passes.size)

    for at, pass in detector.passes {
      invariant tally.counted() == @detectors[..done].sum(each => each.passes.size) + at

      tally.count(pass, detector.running, @weather)
    }
  }

  tally
}

fn Tally.count(edit self, pass: Moment, running: Schedule, timeline: Timeline) {
  claim @counted() == (old self).counted() + 1
  claim @grid.passes()
    == (old self).grid.passes()
      + if running.has(pass) and timeline.at(pass) is not none { 1 } else { 0 }

  if not running.has(pass) {
    @detector_off += 1
  } else if timeline.at(pass) is some(conditions) {
    @grid.add(conditions, Cell { passes: 1 })
  } else {
    @no_weather += 1
  }
}

// Returns a grid that has the listening time and the energy, but no passes yet.
fn Survey.effort(self, steps: Steps) -> Grid? {
  claim if result is some(totals) { totals.passes() == 0 }

  // Two detectors listen for twice as long as one, but the turbine only makes its energy once.
  monitored = @monitored_weather()
  var totals = try Grid.covering(monitored.map(period => period.conditions), steps)
  for period in monitored {
    totals.add(period.conditions, Cell { energy: @turbine.energy(period) })
  }

  for detector in @detectors {
    for period in @weather_during(detector.running) {
      totals.add(period.conditions, Cell { listening_micros: period.span.length().micros() })
    }
  }

  totals
}

// Returns the weather while at least one detector was running.
pub fn Survey.monitored_weather(self) -> List<Period> {
  @weather_during(Schedule(@detectors.flat_map(each => each.running.spans)))
}

fn Survey.weather_during(self, running: Schedule) -> List<Period> {
  running.spans.flat_map(span => @weather.during(span))
}
