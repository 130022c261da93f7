// Matches passes, listening time and energy to the weather.
part survey_months, proofs/survey

import ./calendar { UtcOffset }
import ./grid { Bin, Cell, Grid, Steps }
import ./passes
import ./power
import ./running_time { RunningTime, Span, covers }
import ./silences
import ./weather { Period, Timeline, amount_in, parts_add_up }

pub data Detector {
  name: Text,
  passes: List<Moment>,
  running: RunningTime,
  long_silences: List<Span> = [],
}

fn Detector.is_silent(self) -> Bool { @passes.is_empty() and not @running.spans.is_empty() }

// A detector that has only runs heard no bats. One that has only clicks has unmatched passes.
pub fn detectors_from(
  clicks: Map<Text, List<Moment>>,
  runs: Map<Text, List<Span>>,
  gap: passes.Gap,
) -> List<Detector> {
  // Each name in either file makes exactly one detector.
  claim every name: Text {
    result.any(each => each.name == name) == (clicks.has(name) or runs.has(name))
  }

  claim result.all_distinct(each => each.name)

  // It gets its own clicks and runs, and nobody else's.
  claim every detector in result {
    if clicks.get(detector.name) is some(own) {
      detector.passes == passes.group(own, gap)
        and detector.long_silences == silences.long(own, detector.running)
    } else {
      detector.passes.is_empty() and detector.long_silences.is_empty()
    }
  }

  claim every detector in result {
    every time: Moment {
      covers(detector.running.spans, time)
        == (runs.get(detector.name) is some(own) and covers(own, time))
    }
  }

  Set.of(clicks.keys() + runs.keys()).keys().map(name => {
    running = RunningTime(runs.get(name) else [])
    times = clicks.get(name) else return Detector { name, passes: [], running }
    Detector {
      name,
      passes: passes.group(times, gap),
      long_silences: silences.long(times, running),
      running,
    }
  })
}

pub data Survey { detectors: List<Detector>, weather: Timeline, turbine: power.Curve }

// Names the detectors that ran and heard nothing. They're sorted, so the rows' order doesn't show.
pub fn Survey.silent_detectors(self) -> List<Str> {
  claim every name: Text {
    result.has(name) == any each in @detectors {
      each.name == name
        and each.passes.is_empty()
        and any time: Moment { covers(each.running.spans, time) }
    }
  }

  @detectors.filter_map(each => if each.is_silent() { each.name } else { none }).sorted()
}

pub data Tally {
  grid: Grid,
  detector_off: Size = 0,  // passes outside their own detector's running times
  no_weather: Size = 0,    // other passes that no reading covers
}

pub fn Tally.unmatched(self) -> Int { @detector_off + @no_weather }

spec fn Tally.counted(self) -> Int { @grid.passes() + @detector_off + @no_weather }

pub fn Tally.has_many_unmatched(self) -> Bool {
  claim result == (100 * (@detector_off + @no_weather) > 10 * @counted())

  // Otherwise the limits rest on at least nine passes in ten.
  claim result or 10 * @grid.passes() >= 9 * @counted()

  10 * @unmatched() > @grid.total().passes + @unmatched()
}

// Whether the detector was running at this moment, in weather that belongs to the bin.
spec fn listens_in(bin: Bin, time: Moment, running: RunningTime, timeline: Timeline) -> Bool {
  covers(running.spans, time)
    and any period in timeline.periods { period.span.has(time) and bin.has(period.conditions) }
}

spec fn Detector.passes_in(self, bin: Bin, timeline: Timeline) -> Int {
  @passes.count(pass => listens_in(bin, pass, @running, timeline))
}

spec fn Detector.passes_while_off(self) -> Int {
  @passes.count(pass => not covers(@running.spans, pass))
}

spec fn Detector.passes_without_weather(self, timeline: Timeline) -> Int {
  @passes.count(pass => covers(@running.spans, pass) and not timeline.knows(pass))
}

// The microseconds for which the detector ran in the bin's weather.
spec fn Detector.micros_in(self, bin: Bin, timeline: Timeline) -> Int {
  timeline.integral(@running.spans, seen => bin.only(seen, 1))
}

// What the turbine makes at these times, in the bin's weather.
spec fn Survey.energy_in(self, bin: Bin, times: RunningTime) -> Int {
  @weather.integral(times.spans, seen => bin.only(seen, @turbine.watts(seen.wind)))
}

spec fn ever_listens_in(bin: Bin, running: RunningTime, timeline: Timeline) -> Bool {
  any time: Moment { listens_in(bin, time, running, timeline) }
}

spec fn Survey.has_monitored(self, bin: Bin) -> Bool {
  any each in @detectors { ever_listens_in(bin, each.running, @weather) }
}

// Returns none if no detector ran while the weather was known.
pub fn Survey.tally(self, steps: Steps) -> Tally? {
  claim if @has_monitored(:any_weather) { result is not none }

  // Each pass is counted once, in a cell or as unmatched.
  claim if result is some(tally) { tally.counted() == @detectors.sum(each => each.passes.size) }

  // Each pass, hour and kWh is in the cell of its own weather, and the cells add up to the whole.
  claim if result is some(tally) {
    times = @monitored_times()
    tally.grid.has_passes(bin => @detectors.sum(each => each.passes_in(bin, @weather)))
      and tally.grid.has_listening(bin => @detectors.sum(each => each.micros_in(bin, @weather)))
      and tally.grid.has_energy(bin => @energy_in(bin, times))
  }

  // A cell has no listening time only if no detector ever ran in its weather. So a cell with bats
  // is never taken for one that wasn't monitored.
  claim if result is some(tally) {
    tally.grid.every_cell(
      (cell, bin) => cell.listening_micros >= 0
        and (cell.listening_micros > 0) == @has_monitored(bin)
    )
  }

  claim if result is some(tally) {
    tally.grid.every_cell((cell, _) => cell.passes == 0 or cell.listening_micros > 0)
  }

  // A pass is only left out for the reason that's reported.
  claim if result is some(tally) {
    tally.detector_off == @detectors.sum(each => each.passes_while_off())
      and tally.no_weather == @detectors.sum(each => each.passes_without_weather(@weather))
  }

  times = @monitored_times()
  var tally = Tally { grid: try @effort(times, steps) }
  for done, detector in @detectors {
    invariant tally.counted() == @detectors[..done].sum(each => each.passes.size)
    invariant tally.grid.has_passes(
      bin => @detectors[..done].sum(each => each.passes_in(bin, @weather))
    )
    invariant tally.grid.has_listening(bin => @detectors.sum(each => each.micros_in(bin, @weather)))
    invariant tally.grid.has_energy(bin => @energy_in(bin, times))
    invariant tally.detector_off == @detectors[..done].sum(each => each.passes_while_off())
    invariant tally.no_weather
      == @detectors[..done].sum(each => each.passes_without_weather(@weather))

    spec before = tally
    for at, pass in detector.passes {
      invariant tally.counted() == @detectors[..done].sum(each => each.passes.size) + at
      invariant tally.grid.has_passes(
        bin => @detectors[..done].sum(each => each.passes_in(bin, @weather))
          + detector.passes[..at].count(each => listens_in(bin, each, detector.running, @weather))
      )
      invariant tally.grid.has_listening(
        bin => @detectors.sum(each => each.micros_in(bin, @weather))
      )
      invariant tally.grid.has_energy(bin => @energy_in(bin, times))
      invariant tally.detector_off
        == before.detector_off
          + detector.passes[..at].count(each => not covers(detector.running.spans, each))
      invariant tally.no_weather
        == before.no_weather + detector.passes[..at].count(
          each => covers(detector.running.spans, each) and not @weather.knows(each)
        )

      tally.count(pass, detector.running, @weather)
    }
  }

  prove every bin: Bin { @has_consistent_totals(bin) } by { monitoring_takes_time(self, bin) }
  tally
}

fn Tally.count(edit self, pass: Moment, running: RunningTime, timeline: Timeline) {
  claim @counted() == (old self).counted() + 1
  claim @grid.has_gained(old @grid, bin => Cell {
    passes: if listens_in(bin, pass, running, timeline) { 1 } else { 0 },
  })

  claim @detector_off == old @detector_off + if covers(running.spans, pass) { 0 } else { 1 }
  claim @no_weather
    == old @no_weather
      + if covers(running.spans, pass) and not timeline.knows(pass) { 1 } else { 0 }

  if not running.has(pass) {
    @detector_off += 1
  } else if timeline.at(pass) is some(conditions) {
    @grid.add(conditions, Cell { passes: 1 })
  } else {
    @no_weather += 1
  }
}

spec fn micros_of(periods: [Period], bin: Bin) -> Int {
  amount_in(periods, seen => bin.only(seen, 1))
}

spec fn Survey.energy_of(self, periods: [Period], bin: Bin) -> Int {
  amount_in(periods, seen => bin.only(seen, @turbine.watts(seen.wind)))
}

// Returns a grid that has the listening time and the energy, but no passes yet.
fn Survey.effort(self, times: RunningTime, steps: Steps) -> Grid? {
  claim if ever_listens_in(:any_weather, times, @weather) { result is not none }
  claim if result is some(totals) {
    totals.has_passes(_ => 0)
      and totals.has_listening(bin => @detectors.sum(each => each.micros_in(bin, @weather)))
      and totals.has_energy(bin => @energy_in(bin, times))
  }

  // Two detectors listen for twice as long as one, but the turbine only makes its energy once.
  monitored = @weather_during(times)
  proof listening_takes_time(:any_weather, times, @weather)
  prove if ever_listens_in(:any_weather, times, @weather) { micros_of(monitored, :any_weather) > 0 }
  var totals = try Grid.covering(monitored.map(period => period.conditions), steps)
  for at, period in monitored {
    invariant totals.has_passes(_ => 0) and totals.has_listening(_ => 0)
    invariant totals.has_energy(bin => @energy_of(monitored[..at], bin))

    totals.add(period.conditions, Cell { energy: @turbine.energy(period) })
  }

  for done, detector in @detectors {
    invariant totals.has_passes(_ => 0) and totals.has_energy(bin => @energy_of(monitored, bin))
    invariant totals.has_listening(
      bin => @detectors[..done].sum(each => each.micros_in(bin, @weather))
    )

    listened = @weather_during(detector.running)
    for at, period in listened {
      invariant totals.has_passes(_ => 0) and totals.has_energy(bin => @energy_of(monitored, bin))
      invariant totals.has_listening(
        bin => @detectors[..done].sum(each => each.micros_in(bin, @weather))
          + micros_of(listened[..at], bin)
      )

      totals.add(period.conditions, Cell { listening_micros: period.span.length().micros() })
    }
  }

  totals
}

fn Survey.monitored_times(self) -> RunningTime {
  claim every time: Moment {
    covers(result.spans, time) == any each in @detectors { covers(each.running.spans, time) }
  }

  RunningTime(@detectors.flat_map(each => each.running.spans))
}

// Returns the weather while at least one detector was running.
pub fn Survey.monitored_weather(self) -> List<Period> { @weather_during(@monitored_times()) }

fn Survey.weather_during(self, running: RunningTime) -> List<Period> {
  claim every bin: Bin {
    micros_of(result, bin) == @weather.integral(running.spans, seen => bin.only(seen, 1))
  } by {
    parts_add_up(@weather, running.spans, seen => bin.only(seen, 1))
  }

  claim every bin: Bin { @energy_of(result, bin) == @energy_in(bin, running) } by {
    parts_add_up(@weather, running.spans, seen => bin.only(seen, @turbine.watts(seen.wind)))
  }

  running.spans.flat_map(span => @weather.during(span))
}
