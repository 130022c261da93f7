import ./helpers { minute, minutes }

fn conditions_of(cells: Str) -> Conditions? {
  timeline("time,wind,temperature\n1970-01-01T00:00:00Z,{cells}\n", 10m).at(minute(0))
}

fn complaint<T>(parse: fn() -> T fails Invalid) -> Text {
  _ = parse() catch invalid { return invalid.message }
  "accepted"
}

test "a spreadsheet's export is read, with times in any zone" {
  text = "\u{feff}Time,kHz, Detector\r\n1970-01-01 02:01:00.5+02:00,45, mast\r\n,,\r\n"
  expect clicks(text).get("mast") == [minute(1) + 500ms]
}

test "a mast's export is read, though it has an SD column for each sensor" {
  text = "Time,Wind,SD,Temperature,SD\n1970-01-01T00:00:00Z,4,0.6,16,0.1\n"
  expect timeline(text, 10m).at(minute(0)) == Conditions { wind: 4, temperature: 16 }
}

// The names come from a short list, so that they often repeat.
const other_names: List<Text> = ["SD", "sd", " sd", "", " ", "wind speed", "time2", "°"]

data OtherColumn { position: u8, name: u8, cell: Text }

// Takes each column's name and cells, from top to bottom.
fn csv_of(columns: [List<Text>]) -> Text {
  var writer = csv.Writer.for_programs(',')
  for row in 0..columns[0].size { writer.write_row(columns.map(column => column[row])) }
  writer.take_text()
}

// These are valid as each of the four files.
const needed_columns: List<List<Text>> = [
  ["detector", "a", "b"],
  ["time", "2026-08-01T22:00:00Z", "2026-08-01T22:10:00Z"],
  ["start", "2026-08-01T21:00:00Z", "2026-08-01T21:30:00Z"],
  ["end", "2026-08-01T23:00:00Z", "2026-08-01T23:30:00Z"],
  ["wind", "3.5", "4.5"],
  ["temperature", "-1", "12"],
  ["power", "0", "90"],
]

test "other columns change nothing, wherever and whatever they are" (others: List<OtherColumn>) {
  var columns = needed_columns
  for other in others {
    name = other_names[Int(other.name) % other_names.size]
    columns.insert(Int(other.position) % (columns.size + 1), [name, other.cell, other.cell])
  }

  (plain, wide) = (csv_of(needed_columns), csv_of(columns))
  expect clicks(wide) == clicks(plain) and runs(wide) == runs(plain)
  expect timeline(wide, 10m).periods == timeline(plain, 10m).periods
  expect curve(wide).watts(4) == 45_000 and curve(wide).cut_out() == 4.5
}

test "a file is refused if it has two of a column that it needs" {
  column = needed_columns[each(0..needed_columns.size)]
  name = column[0]
  text = csv_of(needed_columns + [[name.upper_ascii(), column[2], column[1]]])
  refusal = "two columns are named {name}"
  expect (complaint(() => clicks(text)) == refusal) == (name is "detector" | "time")
  expect (complaint(() => runs(text)) == refusal) == (name is "detector" | "start" | "end")
  expect (complaint(() => timeline(text, 10m)) == refusal)
    == (name is "time" | "wind" | "temperature")
  expect (complaint(() => curve(text)) == refusal) == (name is "wind" | "power")
}

test "a run can't end before it starts" {
  header = "detector,start,end\n"
  expect runs("{header}a,1970-01-01T00:01:00Z,1970-01-01T00:02:00Z").get("a") == [minutes(1, 2)]
  expect complaint(() => runs("{header}a,1970-01-01T00:02:00Z,1970-01-01T00:01:00Z"))
    == "line 2: end can't be before start"
}

test "a click needs its columns, a detector and a time zone" {
  expect complaint(() => clicks("")) == "no column is named detector"
  expect complaint(() => clicks("detector,when\n")) == "no column is named time"
  expect complaint(() => clicks("detector,time\n,1970-01-01T00:00:00Z"))
    == "line 2: detector can't be blank"
  expect complaint(() => clicks("detector,time\na,1970-01-01T00:00:00"))
    .starts_with("line 2: time must be like")
  expect complaint(() => clicks("detector,time\na")).starts_with("line 2: ")
}

test "a row with a cell too many or too few is refused, as when a number has a comma" {
  expect complaint(() => conditions_of(each("3,5,12", "3")))
    == "line 2: a row has a different number of cells than the header"
}

test "a long fraction stays on its side of an edge" {
  expect conditions_of("5.4999999,-0.0000001") == Conditions { wind: 5.499, temperature: -0.001 }
  expect conditions_of("0.3,1.005") == Conditions { wind: 0.3, temperature: 1.005 }
}

test "a missing value is a gap in the weather" {
  expect conditions_of(each(",12", "3,", "NA,12", "3,NAN")) is none
}

test "a logger's error code isn't taken for weather" {
  expect complaint(() => conditions_of(each("9999,12", "-1,", "calm,12", "inf,12")))
    == "line 2: wind must be from 0 to 120 m/s"
  expect complaint(() => conditions_of(each("3,-99", ",61")))
    == "line 2: temperature must be from -90 to 60 °C"
}

test "any weather in range reads back exactly" (seen: Conditions) {
  expect conditions_of("{seen.wind},{seen.temperature}") == seen
}

test "the ranges of wind and temperature include their ends, and no more" {
  expect conditions_of(each("0,-90", "120,60")) is not none
  expect conditions_of(each("-0.001,0", "120.001,0", "0,-90.001", "0,60.001")) fails Invalid { .. }
}

test "each row goes to its own detector" (rows: List<(Bool, u16)>) {
  var text = "end,time,detector,start\n"
  for (is_upper, at) in rows {
    text.add(
      "{minute(Int(at) + 2)},{minute(Int(at) + 1)},{if is_upper { "A" } else { "a" }},{minute(at)}\n"
    )
  }

  for (name, is_upper) in [("A", true), ("a", false)] {
    own = rows.filter(row => row.0 == is_upper).map(row => Int(row.1))
    expect (clicks(text).get(name) else []) == own.map(at => minute(at + 1))
    expect (runs(text).get(name) else []) == own.map(at => minutes(at, at + 2))
  }
}

test "rows that contradict each other are named" {
  expect complaint(() => conditions_of("3,12\n1970-01-01T01:00:00+01:00,4,12"))
    == "two readings for 1970-01-01T00:00:00Z disagree"
  expect complaint(() => curve("wind,power\n3.5,0\n3.5,1")) == "two points for 3.5 m/s disagree"
}

test "a power curve has two points or more, and none below zero" {
  expect curve("wind,power\n3,0\n25,2000").cut_out() == 25
  expect complaint(() => curve("wind,power\n3,0")) == "a power curve needs at least two points"
  expect complaint(() => curve("wind,power\n3,-1"))
    == "line 2: power must be a number of kW, and not negative"
}

test "a damaged file is read or refused, and never panics" (position: u8, replacement: Text) {
  // Other columns are ignored, so this one text is valid as each of the four files.
  intact = """
    detector,time,start,end,wind,temperature,power
    a,2026-08-01T22:00:00Z,2026-08-01T21:00:00Z,2026-08-01T23:00:00Z,3.5,-1,0
    a,2026-08-01T22:10:00Z,2026-08-01T21:00:00Z,2026-08-01T23:00:00Z,4.5,12,90
    """
  at = Int(position) % intact.size
  text = "{intact[..at]}{replacement}{intact[at + 1..]}"
  _ = complaint(() => clicks(text))
  _ = complaint(() => runs(text))
  _ = complaint(() => timeline(text, 10m))
  _ = complaint(() => curve(text))
}
