import ./helpers { minute, minutes, reading_at }
import ./running_time { Span }
import ./sample_grid { kwh, whole_steps }
import ./weather { Measure, Reading }

fn detector_of(runs: [Span], pass_minutes: [Int]) -> Detector {
  Detector { name: "mast", passes: pass_minutes.map(minute), running: RunningTime(runs) }
}

// The turbine makes 60 kW for each m/s, which is 1 kWh a minute.
fn survey_of(detectors: [Detector], readings: [Reading]) -> Survey {
  turbine = power.Curve([power.Point { wind: 0, power: 0 }, power.Point { wind: 10, power: 600 }])
  Survey { detectors, weather: Timeline(readings, 10m), turbine }
}

test "each detector keeps its own clicks and runs, even if it has only one of the two" {
  clicks = Map<Text, List<Moment>>.of_pairs([("both", [minute(1)]), ("unlisted", [minute(2)])])
  runs = Map<Text, List<Span>>.of_pairs([("silent", [minutes(3, 9)]), ("both", [minutes(0, 6)])])
  expect detectors_from(clicks, runs, 1s) == [
    Detector { ..detector_of([minutes(0, 6)], [1]), name: "both" },
    Detector { ..detector_of([], [2]), name: "unlisted" },
    Detector { ..detector_of([minutes(3, 9)], []), name: "silent" },
  ]
}

test "two detectors double the hours but not the energy" {
  detectors = [detector_of([minutes(0, 6)], [1, 2]), detector_of([minutes(0, 6)], [1])]
  tally = survey_of(detectors, [reading_at(0, 2, 15)]).tally(whole_steps) else panic("monitored")
  cell = tally.grid.columns[2][0]
  expect (cell.passes, cell.hours(), power.kilowatt_hours(cell.energy)) == (3, 0.2, 12)
}

test "a pass is unmatched if its own detector was off or the weather is unknown" {
  detectors = [detector_of([minutes(0, 30)], [0, 10, 30]), detector_of([], [5])]
  tally = survey_of(detectors, [reading_at(0, 2, 15)]).tally(whole_steps) else panic("monitored")
  expect (tally.grid.total().passes, tally.no_weather, tally.detector_off) == (1, 1, 2)
}

test "there's no tally if the runs miss the readings" {
  detectors = [detector_of([minutes(10, 30)], [12])]
  expect survey_of(detectors, [reading_at(0, 2, 15)]).tally(whole_steps) is none
}

type Minute = Int where 0 <= it <= 40
type Level = Int where 0 <= it <= 3
data DrawnDetector { runs: List<(Minute, Minute)>, passes: List<Minute> }
data DrawnReading { at: Minute, wind: Level, temperature: Level }

fn DrawnDetector.is_on(self, at: Int) -> Bool { @runs.any(((a, b)) => a <= at < b or b <= at < a) }

// Goes through the survey a minute at a time, and adds up what happened in one kind of weather.
fn model_cell(
  detectors: [DrawnDetector],
  readings: [DrawnReading],
  wind: Int,
  temperature: Int,
  first: Minute,
  last: Minute,
) -> Cell {
  var cell = Cell {}
  for now in first..=last {
    latest =
      readings.filter(each => each.at <= now < each.at + 10).max_by(each => each.at) else continue
    if latest.wind != wind or latest.temperature != temperature { continue }
    listening = detectors.filter(each => each.is_on(now))
    cell.passes += listening.sum(each => each.passes.count(pass => pass == now))
    cell.listening_micros += listening.size * 60_000_000
    if not listening.is_empty() { cell.energy += kwh(wind) }
  }

  cell
}

fn model_cells(
  detectors: [DrawnDetector],
  readings: [DrawnReading],
  first: Minute = 0,
  last: Minute = 40,
) -> Map<(Int, Int), Cell> {
  var cells = Map<(Int, Int), Cell>()
  for wind in 0..=3 {
    for temperature in 0..=3 {
      cell = model_cell(detectors, readings, wind, temperature, first, last)
      if cell != (Cell {}) { cells[(wind, temperature)] = cell }
    }
  }

  cells
}

fn cells_of(totals: Grid) -> Map<(Int, Int), Cell> {
  var cells = Map<(Int, Int), Cell>()
  for wind, column in totals.columns {
    for row, cell in column {
      temperature = totals.temperatures.edge(row).to_int(:floor)
      if cell != (Cell {}) { cells[(wind, temperature)] = cell }
    }
  }

  cells
}

// The drawn minutes count from `start`.
fn drawn_survey(detectors: [DrawnDetector], readings: [DrawnReading], start: Int = 0) -> Survey {
  survey_of(
    detectors.map(
      each => detector_of(
        each.runs.map(((a, b)) => minutes(start + min(a, b), start + max(a, b))),
        each.passes.map(pass => start + pass),
      )
    ),
    readings.map(
      each => reading_at(start + each.at, Measure(each.wind), Measure(each.temperature))
    ),
  )
}

test "matches a minute-by-minute model" (drawn: List<DrawnDetector>, logged: List<DrawnReading>) {
  readings = Map.of(logged, each => (each.at, each)).values()
  actual = drawn_survey(drawn, readings).tally(whole_steps).map(tally => cells_of(tally.grid))
  expect (actual else Map()) == model_cells(drawn, readings)
}

test "each month matches the model of its own minutes, on the whole survey's axes" (
  drawn: List<DrawnDetector>,
  logged: List<DrawnReading>,
) {
  // At UTC+11, January begins an hour after the epoch, which is the drawn minute 20.
  readings = Map.of(logged, each => (each.at, each)).values()
  survey = drawn_survey(drawn, readings, start: 40)
  tally = survey.tally(whole_steps) else return
  months = survey.by_month(tally.grid, 11)
  expect cells_of(months[11]) == model_cells(drawn, readings, last: 19)
  expect cells_of(months[0]) == model_cells(drawn, readings, first: 20)
  expect months[1..11].all(month => cells_of(month).is_empty())
  for month in months {
    expect month.winds == tally.grid.winds and month.temperatures == tally.grid.temperatures
  }
}

test "a reading that lasts two years gives each month the days of both" {
  survey = Survey {
    ..survey_of([detector_of([minutes(0, 730 * 1440)], [0, 365 * 1440])], []),
    weather: Timeline([reading_at(0, 2, 15)], 24h * 730),
  }

  tally = survey.tally(whole_steps) else panic("monitored")
  totals = survey.by_month(tally.grid, 0).map(month => month.total())
  expect totals.map(total => total.hours() / 48) == [31, 28, 31, 30, 31, 30, 31, 31, 30, 31, 30, 31]
  expect totals[11].passes == 2
}
