// Short ways to write a survey's files, and to run the real main on them on a simulated machine.
import time
import server/scenarios { CommandResult, read_file, run_command }
import ./main as batmap

// The text of a survey's four files. As it stands, this one gets no warning.
pub data Files {
  clicks: Text = "detector,time\nT1,{at("20:01")}\nT1,{at("20:11")}",
  runs: Text = runs_until([("T1", "20:30")]),
  weather: Text = winds_at([("20:00", "4"), ("20:10", "5"), ("20:20", "8")]),
  power: Text = "wind,power\n3,0\n6,390\n12,2300\n25,2300",
}

pub fn at(clock: Str) -> Text { "2026-08-01T{clock}:00Z" }

// Each run starts at 20:00.
pub fn runs_until(ends: [(Str, Str)]) -> Text {
  "detector,start,end\n" + ends.map(((name, end)) => "{name},{at("20:00")},{at(end)}").join("\n")
}

pub fn winds_at(readings: [(Str, Str)]) -> Text {
  "time,wind,temperature\n" + readings.map(((clock, wind)) => "{at(clock)},{wind},15").join("\n")
}

pub const straight_curve = "wind,power\n3,0\n13,3000\n25,3000"

pub const curve_from_6 = "wind,power\n6,390\n12,2300\n25,2300"

// A run from 20:00 on this date, with a reading every ten minutes. Each has its wind, its
// temperature and a number of passes.
pub data Evening { date: Text, readings: List<(F64, Int, Int)> }

pub fn survey_of_evenings(evenings: [Evening]) -> Files {
  var files = Files {
    clicks: "detector,time\n",
    runs: "detector,start,end\n",
    weather: "time,wind,temperature\n",
    power: straight_curve,
  }

  for evening in evenings {
    dusk = time.parse("{evening.date}T20:00:00Z") else panic("it's a valid date")
    files.runs.add("T1,{dusk},{dusk + 10m * evening.readings.size}\n")
    for index, (wind, temperature, count) in evening.readings {
      start = dusk + 10m * index
      files.weather.add("{start},{wind},{temperature}\n")
      for pass in 1..=count { files.clicks.add("T1,{start + 30s * pass}\n") }
    }
  }

  files
}

// Runs the scene on a new machine that has just these files.
pub fn Files.on_disk(self, scene: fn()) {
  scenarios.run(
    batmap.main,
    autostart: false,
    files: [("c", @clicks), ("r", @runs), ("w", @weather), ("p", @power)],
    scene,
  )
}

pub const all_files = "--clicks c --runs r --weather w --power p"

pub fn Files.run(self, options: Str = "") -> CommandResult {
  var ran: CommandResult? = none
  @on_disk(() => { ran = run_command("{all_files} {options}") })
  ran else panic("the scene has run")
}

// Runs it with --out, and also returns the saved picture, if there is one.
pub fn Files.run_and_save(self, options: Str = "") -> (CommandResult, Text?) {
  var ran: CommandResult? = none, saved: Text? = none
  @on_disk(() => {
    ran = run_command("{all_files} --out map.svg {options}")
    saved = read_file("map.svg")
  })

  (ran else panic("the scene has run"), saved)
}

// Expects a run that succeeds, with just these lines of warnings and summary.
pub fn expect_report(ran: CommandResult, lines: [Str]) {
  expect ran.exit_code == 0
  expect ran.stderr.lines() == lines
}

pub const many_unmatched =
  "more than 10% of passes are unmatched, so check the time zones, runs and weather"

pub fn no_clicks(name: Str) -> Text {
  "detector \"{name}\" has running times but no clicks, so its hours count as having no bats"
}
