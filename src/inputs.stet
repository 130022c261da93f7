// Reads the four CSV files. Columns are found by name, and other columns are ignored.
import csv
import time
import ./power
import ./running_time { Span }
import ./weather { Conditions, Interval, Measure, Reading, Temperature, Timeline, Wind }

pub data Invalid { message: Text }

// Returns the clicks of each detector.
pub fn clicks(text: Str) -> Map<Text, List<Moment>> {
  var by_detector = Map<Text, List<Moment>>()
  each_row(text, ["detector", "time"], row => {
    by_detector.get_or_insert(detector_in(row), []).push(time_in(row, "time"))
  })

  by_detector
}

// Returns the running times of each detector.
pub fn runs(text: Str) -> Map<Text, List<Span>> {
  var by_detector = Map<Text, List<Span>>()
  each_row(text, ["detector", "start", "end"], row => {
    start = time_in(row, "start")
    end = time_in(row, "end")
    if end < start { fail invalid_cell(row, "end", "can't be before start") }
    by_detector.get_or_insert(detector_in(row), []).push(Span { start, end })
  })

  by_detector
}

pub fn timeline(text: Str, interval: Interval) -> Timeline {
  var readings = List<Reading>()
  each_row(text, ["time", "wind", "temperature"], row => {
    readings.push(Reading { time: time_in(row, "time"), conditions: conditions_in(row) })
  })

  Timeline(readings, interval) catch conflict {
    fail Invalid { message: "two readings for {time.Timestamp.of(conflict.time)} disagree" }
  }
}

pub fn curve(text: Str) -> power.Curve {
  var points = List<power.Point>()
  each_row(text, ["wind", "power"], row => {
    points.push(power.Point { wind: wind_in(row), power: power_in(row) })
  })

  power.Curve(points) catch problem {
    message: Text = match problem {
      :too_few_points => "a power curve needs at least two points"
      :conflicting_points(wind) => "two points for {weather.show(wind)} m/s disagree"
    }

    fail Invalid { message }
  }
}

// What's kept of a file besides its contents.
pub data Source { name: Text, first_row_to_span_lines: Size? }

pub fn Source.new(name: Str, text: Str) -> Source {
  Source { name, first_row_to_span_lines: first_row_to_span_lines(text) }
}

// Returns the line on which the first row with a line break in a cell begins. The text has to be
// valid CSV, in which a line's quotes pair up unless a cell goes on past its end.
pub fn first_row_to_span_lines(text: Str) -> Size? {
  // Most files have no quotes, and one search is much quicker than one for each line.
  if not text.has('"') { return none }
  var number = 0
  for line in text.split('\n') {
    number += 1
    if line.count("\"") % 2 == 1 { return number }
  }

  none
}

data Row { line: Size, names: [Text], cells: [Text] }

// This reads the header itself, since `csv.named_reader` refuses a repeat of any name.
fn each_row(text: Str, columns: [Str], handle: fn(Row) fails Invalid) {
  {
    var reader = csv.reader(text, ',')
    names: List<Text> = if reader.next() {
      reader.row.map(name => name.trim().lower_ascii())
    } else {
      []
    }

    for column in columns {
      count = names.count(name => name == column)
      if count == 0 { fail Invalid { message: "no column is named {column}" } }
      if count > 1 { fail Invalid { message: "two columns are named {column}" } }
    }

    while reader.next() {
      if reader.row.size != names.size {
        fail csv.ParseError { line: reader.line, kind: :wrong_cell_count }
      }

      // Spreadsheets often end with rows of empty cells.
      if reader.row.all(each => each.is_blank()) { continue }
      handle(Row { line: reader.line, names, cells: reader.row })
    }
  } catch csv.ParseError(problem) {
    fail Invalid { message: "line {problem.line}: {problem.kind.message()}" }
  }
}

fn cell(row: Row, column: Str) -> Str {
  at = row.names.find_where(name => name == column) else panic("each_row checked the header")
  row.cells[at].trim()
}

fn invalid_cell(row: Row, column: Str, rule: Str) -> Invalid {
  Invalid { message: "line {row.line}: {column} {rule}" }
}

fn detector_in(row: Row) -> Str {
  name = cell(row, "detector")
  if name.is_empty() { fail invalid_cell(row, "detector", "can't be blank") }
  name
}

// The offset is required, since detectors often keep local time while weather masts keep UTC.
fn time_in(row: Row, column: Str) -> Moment {
  time.parse(cell(row, column)) else fail invalid_cell(
    row,
    column,
    "must be like 2026-08-01T21:30:00Z or 2026-08-01T23:30:00+02:00",
  )
}

fn conditions_in(row: Row) -> Conditions? {
  wind: Wind? = if is_missing(cell(row, "wind")) { none } else { wind_in(row) }
  if is_missing(cell(row, "temperature")) { return none }
  temperature = temperature_in(row)
  Conditions { wind: try wind, temperature }
}

fn is_missing(text: Str) -> Bool {
  ["", "NA", "NaN"].any(word => text.equals_no_case_ascii(word))
}

fn wind_in(row: Row) -> Wind {
  if number<Measure>(cell(row, "wind")) is some(value) and Wind.of(value) is some(wind) {
    return wind
  }

  fail invalid_cell(row, "wind", "must be from 0 to 120 m/s")
}

fn temperature_in(row: Row) -> Temperature {
  if number<Measure>(cell(row, "temperature")) is some(value)
      and Temperature.of(value) is some(temperature) {
    return temperature
  }

  fail invalid_cell(row, "temperature", "must be from -90 to 60 °C")
}

fn power_in(row: Row) -> power.Power {
  if number<power.Kilowatts>(cell(row, "power")) is some(value) and value >= 0 { return value }
  fail invalid_cell(row, "power", "must be a number of kW, and not negative")
}

// Extra places are rounded down, which never takes a value across a cell's edge.
fn number<D: Decimal>(text: Str) -> D? { D.from_float(try text.to_float(), :floor) }
