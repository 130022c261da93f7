import ./helpers { minute, minutes, reading_at }
import ./schedule { Span }
import ./weather { Measure, Reading }

const whole_steps = Steps { wind: 1, temperature: 1 }

fn detector_of(runs: [Span], pass_minutes: [Int]) -> Detector {
  Detector { name: "mast", passes: pass_minutes.map(minute), running: Schedule(runs) }
}

// The turbine makes 60 kW for each m/s, which is 1 kWh a minute.
fn survey_of(detectors: [Detector], readings: [Reading]) -> Survey {
  turbine = power.Curve([power.Point { wind: 0, power: 0 }, power.Point { wind: 10, power: 600 }])
  Survey { detectors, weather: Timeline(readings, 10m), turbine }
}

test "each detector keeps its own clicks and runs, even if it has only one of the two" {
  clicks = Map<Text, List<Moment>>.of_pairs([("both", [minute(1)]), ("unlisted", [minute(2)])])
  runs = Map<Text, List<Span>>.of_pairs([("silent", [minutes(3, 9)]), ("both", [minutes(0, 6)])])
  expect detectors_from(clicks, runs, 1s) == [
    Detector { ..detector_of([minutes(0, 6)], [1]), name: "both" },
    Detector { ..detector_of([], [2]), name: "unlisted" },
    Detector { ..detector_of([minutes(3, 9)], []), name: "silent" },
  ]
}

test "two detectors double the hours but not the energy" {
  detectors = [detector_of([minutes(0, 6)], [1, 2]), detector_of([minutes(0, 6)], [1])]
  tally = survey_of(detectors, [reading_at(0, 2, 15)]).tally(whole_steps) else panic("monitored")
  cell = tally.grid.columns[2][0]
  expect (cell.passes, cell.hours(), power.kilowatt_hours(cell.energy)) == (3, 0.2, 12)
}

test "a pass is unmatched if its own detector was off or the weather is unknown" {
  detectors = [detector_of([minutes(0, 30)], [0, 10, 30]), detector_of([], [5])]
  tally = survey_of(detectors, [reading_at(0, 2, 15)]).tally(whole_steps) else panic("monitored")
  expect (tally.grid.total().passes, tally.no_weather, tally.detector_off) == (1, 1, 2)
}

test "there's no tally if the runs miss the readings" {
  detectors = [detector_of([minutes(10, 30)], [12])]
  expect survey_of(detectors, [reading_at(0, 2, 15)]).tally(whole_steps) is none
}

type Minute = Int where 0 <= it <= 40
type Level = Int where 0 <= it <= 3
data DrawnDetector { runs: List<(Minute, Minute)>, passes: List<Minute> }
data DrawnReading { at: Minute, wind: Level, temperature: Level }

fn DrawnDetector.is_on(self, at: Int) -> Bool { @runs.any(((a, b)) => a <= at < b or b <= at < a) }

// Goes through the survey a minute at a time, and adds up what happened in one kind of weather.
fn model_cell(
  detectors: [DrawnDetector],
  readings: [DrawnReading],
  wind: Int,
  temperature: Int,
) -> Cell {
  var cell = Cell {}
  for now in 0..=40 {
    latest =
      readings.filter(each => each.at <= now < each.at + 10).max_by(each => each.at) else continue
    if latest.wind != wind or latest.temperature != temperature { continue }
    listening = detectors.filter(each => each.is_on(now))
    cell.passes += listening.sum(each => each.passes.count(pass => pass == now))
    cell.listening_micros += listening.size * 60_000_000
    if not listening.is_empty() { cell.energy += wind * 3_600_000_000_000 }
  }

  cell
}

test "matches a minute-by-minute model" (drawn: List<DrawnDetector>, logged: List<DrawnReading>) {
  readings = Map.of(logged, each => (each.at, each)).values()
  survey = survey_of(
    drawn.map(
      each => detector_of(
        each.runs.map(((a, b)) => minutes(min(a, b), max(a, b))),
        each.passes.map(pass => Int(pass)),
      )
    ),
    readings.map(each => reading_at(each.at, Measure(each.wind), Measure(each.temperature))),
  )

  var expected = Map<(Int, Int), Cell>(), actual = Map<(Int, Int), Cell>()
  for wind in 0..=3 {
    for temperature in 0..=3 {
      cell = model_cell(drawn, readings, wind, temperature)
      if cell != (Cell {}) { expected[(wind, temperature)] = cell }
    }
  }

  if survey.tally(whole_steps) is some(tally) {
    for wind, column in tally.grid.columns {
      for row, cell in column {
        temperature = tally.grid.temperatures.edge(row).to_int(:floor)
        if cell != (Cell {}) { actual[(wind, temperature)] = cell }
      }
    }
  }

  expect actual == expected
}
