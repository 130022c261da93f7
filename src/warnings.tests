import time
import ./helpers { minute, reading_at }
import ./running_time { Span }
import ./sample_grid { whole_steps }
import ./weather { Measure, Reading, Timeline }

type Name = a | b | c
type Tick = Int where 0 <= it <= 20
type Speed = Int where 0 <= it <= 5
type Output = Int where 0 <= it <= 41  // so that 1 kW and 2 kW can be on either side of 5%

const interval_ticks = 2

// The length of a tick. The longer ones reach the warnings' limits exactly, and go past them.
table Pace | minutes: Int {
  minute   | 1
  half_day | 12 * 60
  long_day | 25 * 60
}

fn Pace.moment(self, tick: Int) -> Moment { minute(@minutes * tick) }

data DrawnSurvey {
  clicks: List<(Name, Tick)>,
  runs: List<(Name, Tick, Tick)>,
  winds: Map<Tick, Speed?>,
  curve: Map<Speed, Output>,
}

fn DrawnSurvey.survey(self, pace: Pace) -> Survey {
  var clicks = Map<Text, List<Moment>>(), runs = Map<Text, List<Span>>()
  for (name, at) in @clicks { clicks.get_or_insert(name.name, []).push(pace.moment(at)) }
  for (name, one, other) in @runs {
    run = Span { start: pace.moment(min(one, other)), end: pace.moment(max(one, other)) }
    runs.get_or_insert(name.name, []).push(run)
  }

  readings = @winds.map((at, wind) => if wind is some(speed) {
    reading_at(pace.minutes * at, Measure(speed), 15)
  } else {
    Reading { time: pace.moment(at), conditions: none }
  })

  points = @curve.map((wind, output) => power.Point {
    wind: Measure(wind),
    power: power.Kilowatts(output),
  })

  Survey {
    detectors: survey.detectors_from(clicks, runs, 1s),
    weather: Timeline(readings, 1m * pace.minutes * interval_ticks),
    turbine: power.Curve(points),
  }
}

fn DrawnSurvey.is_on(self, name: Name, now: Int) -> Bool {
  @runs.any(((whose, one, other)) => whose == name and (one <= now < other or other <= now < one))
}

fn DrawnSurvey.monitored_wind(self, now: Int) -> Speed? {
  latest = try @winds.keys().filter(at => at <= now < at + interval_ticks).max()
  if Name.all.any(name => @is_on(name, now)) { @winds[latest] } else { none }
}

// Returns each monitored wind in turn, with the monitored ticks until there's another.
fn DrawnSurvey.steady_winds(self) -> List<(Speed, List<Int>)> {
  var found = List<(Speed, List<Int>)>()
  for now in 0..=20 {
    wind = @monitored_wind(now) else continue
    if found.is_empty() or found[found.size - 1].0 != wind { found.push((wind, [])) }
    found[found.size - 1].1.push(now)
  }

  found
}

fn DrawnSurvey.monitored_winds(self) -> List<Speed> { @steady_winds().map(((wind, _)) => wind) }

// Two ticks are in the same silence if as many clicks have come by the start of each.
fn DrawnSurvey.silences(self, name: Name) -> List<List<Int>> {
  List
    .filled_by(21, now => now)
    .filter(now => @is_on(name, now))
    .group_by(now => @clicks.count(((whose, at)) => whose == name and at <= now))
    .values()
}

// Words a stretch of ticks, if it has more hours than the limit.
fn Pace.describe(self, ticks: [Int], limit: Int, kind: Str) -> Text? {
  if @minutes * ticks.size <= 60 * limit { return none }
  "for {@minutes * ticks.size / 60} h {kind}, from {time.date(@moment(ticks[0]))}"
}

// Returns how each warning starts, going by README.md and NOTES.md alone.
fn DrawnSurvey.model_warnings(self, pace: Pace) -> List<Text> {
  clicked = Set.of(@clicks.map(click => click.0))
  ran = Name.all.filter(name => @runs.any(((whose, one, other)) => whose == name and one != other))
  var found = List<Text>()
  for name in clicked {
    if not ran.has(name) { found.push("detector \"{name.name}\" has clicks") }
  }

  for name in ran {
    if not clicked.has(name) { found.push("detector \"{name.name}\" has running times") }
  }

  winds = @curve.keys().sorted()
  (lowest, highest) = (winds[0], winds[winds.size - 1])
  peak = @curve.values().max() else panic("a curve has points")
  if 100 * @curve[lowest] > 5 * peak and @monitored_winds().any(wind => wind < lowest) {
    found.push("the power curve starts at {lowest} m/s with {@curve[lowest]} kW")
  }

  if @monitored_winds().any(wind => wind > highest) {
    found.push("the power curve ends at {highest} m/s")
  }

  times = @winds.keys()
  followed = times.filter(at => times.any(other => other > at))
  long = followed.count(at => not times.any(other => at < other <= at + interval_ticks))
  if 2 * long > followed.size { found.push("most weather readings") }
  for name in ran.filter(each => clicked.has(each)) {
    for ticks in @silences(name) {
      words = pace.describe(ticks, 100, "without a click") else continue
      found.push("detector \"{name.name}\" ran {words}")
    }
  }

  for (wind, ticks) in @steady_winds() {
    words = pace.describe(ticks, 24, "of monitored time") else continue
    found.push("the wind stays at {wind} m/s {words}")
  }

  passes = Set.of(@clicks)
  unmatched = passes.count(((name, at)) => not @is_on(name, at) or @monitored_wind(at) is none)
  if not @monitored_winds().is_empty() and 100 * unmatched > 10 * passes.size {
    found.push("more than 10% of passes")
  }

  found
}

test "each warning appears just when a plain model says so" (drawn: DrawnSurvey) {
  pace = each(Pace.all)
  if drawn.curve.size < 2 {
    expect drawn.survey(pace) fails power.InvalidCurve.too_few_points
    return
  }

  given = drawn.survey(pace)
  actual = all(given, given.tally(whole_steps), sources: [])
  expected = drawn.model_warnings(pace)
  expect actual.size == expected.size
  for index, start in expected { expect actual[index].starts_with(start) }
}
