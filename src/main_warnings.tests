// The command's warnings: each in the order in which they're printed, and then several at once.
import server/scenarios { CommandResult, read_file, run_command, write_file }
import ./sample_files {
  Files, all_files, at, curve_from_6, expect_report, many_unmatched, no_clicks, runs_until,
  straight_curve, winds_at,
}

// Expects a run that succeeds, with just these warnings and then the three lines of any summary.
fn expect_warnings(ran: CommandResult, warnings: [Str]) {
  lines = ran.stderr.lines()
  expect ran.exit_code == 0
  expect lines.size == warnings.size + 3
  for index, warning in warnings { expect lines[index] == "batmap: warning: {warning}" }
}

fn expect_full_coverage(ran: CommandResult, loses: Str) {
  expect ran.stderr.lines().last()
    == "That covers 100% of matched passes (target 90%) and loses {loses} of the energy in the monitored time."
}

test "a misspelled detector and a short power curve get warnings" with scenarios {
  var files = Files { power: "wind,power\n3,0\n5,200" }
  files.clicks.add("\nt1,{at("20:05")}")
  expect files.run().stderr.lines()[..4] == [
    "batmap: warning: detector \"t1\" has clicks but no running times",
    "batmap: warning: the power curve ends at 5 m/s, so stronger winds count as no power",
    "batmap: warning: {many_unmatched}",
    "3 passes: 2 matched in 0.5 h of listening, 1 unmatched (1 outside running times, 0 without weather).",
  ]
}

test "detectors with no running times are named in the order of the clicks file" with scenarios {
  files = Files {
    clicks: """
      detector,time
      T1,2026-08-10T20:01:00Z
      T1,2026-08-10T20:21:00Z
      t1,2026-08-10T20:02:00Z
      A9,2026-08-10T20:03:00Z
      """,
    runs: """
      detector,start,end
      T1,2026-08-10T20:00:00Z,2026-08-10T20:30:00Z
      """,
    weather: """
      time,wind,temperature
      2026-08-10T20:00:00Z,4,15
      2026-08-10T20:10:00Z,5,15
      2026-08-10T20:20:00Z,8,15
      """,
    power: "wind,power\n3,0\n6,900\n",
  }

  (ran, saved) = files.run_and_save()
  expect ran.stdout == "" and saved == files.run().stdout
  expect_report(ran, [
    `batmap: warning: detector "t1" has clicks but no running times`,
    `batmap: warning: detector "A9" has clicks but no running times`,
    "batmap: warning: the power curve ends at 6 m/s, so stronger winds count as no power",
    "batmap: warning: {many_unmatched}",
    "4 passes: 2 matched in 0.5 h of listening, 2 unmatched (2 outside running times, 0 without weather).",
    "Pause when wind is below 8.5 m/s and temperature is at least 14 °C.",
    "That covers 100% of matched passes (target 90%) and loses 150 kWh, 100% of the energy in the monitored time.",
  ])
}

test "a run that ends as it starts is no running time, and so gets a warning if there are clicks"
    with scenarios {
  var files = Files { runs: runs_until([("T1", "20:30"), ("hedge", "20:00")]) }
  expect files.run().stderr.starts_with("2 passes")
  files.clicks.add("\nhedge,{at("20:05")}")
  expect files.run().stderr.lines()[0]
    == "batmap: warning: detector \"hedge\" has clicks but no running times"
}

test "a detector's name can't add a line to the summary, or hide it" with scenarios {
  var files = Files {}
  files.clicks.add("\n\"x\nPause never.\u{1b}[8m\",{at("20:05")}")
  expect files.run().stderr.lines()[0]
    == `batmap: warning: detector "x\x0aPause never.\x1b[8m" has clicks but no running times`
}

test "a detector with no clicks gets a warning, but not one whose clicks miss its runs"
    with scenarios {
  files = Files {
    clicks: "detector,time\nT2,{at("20:01")}\nT3,{at("20:15")}",
    runs: runs_until([("T1", "20:30"), ("T2", "20:30"), ("T3", "20:10")]),
  }

  ran = files.run()
  expect_warnings(ran, [no_clicks("T1"), many_unmatched])
  expect_full_coverage(ran, loses: "21.7 kWh, 9.18%")
}

test "a silent detector's name is escaped, and never cut short" with scenarios {
  long = "x".repeat(2000)
  files = Files {
    runs: runs_until([("T1", "20:30"), ("\"{long}\nPause never.\u{1b}[8m\"", "20:30")]),
  }

  expect files.run().stderr.lines()[0]
    == "batmap: warning: " + no_clicks(long + `\x0aPause never.\x1b[8m`)
}

const starts_at_6 =
  "the power curve starts at 6 m/s with 390 kW, so lighter winds count as no power"

test "a power curve that lacks its low end gets a warning" with scenarios {
  ran = Files { power: curve_from_6 }.run()
  expect_warnings(ran, [starts_at_6])
  expect_full_coverage(ran, loses: "0 kWh, 0%")
  at_five_percent = Files { power: "wind,power\n4.5,115\n12,2300\n25,1000" }

  quiet = at_five_percent.run()
  expect_warnings(quiet, [])
  expect_full_coverage(quiet, loses: "43.4 kWh, 18.7%")
}

test "a missing low end gets no warning if no lighter wind was monitored" with scenarios {
  windy = winds_at([("20:00", "6"), ("20:10", "7"), ("20:20", "8"), ("20:30", "2")])
  ran = Files { weather: windy, power: curve_from_6 }.run()
  expect_warnings(ran, [])
  expect_full_coverage(ran, loses: "183 kWh, 51.7%")
}

test "a curve's start is written in full, with no trailing zeros or commas" with scenarios {
  (point, words) =
    each(("10.0,1000.00", "10 m/s with 1000 kW"), ("6.10,1234.567", "6.1 m/s with 1234.567 kW"))
  expect Files { power: "wind,power\n25,2300\n{point}" }.run().stderr.lines()[0]
    == "batmap: warning: the power curve starts at {words}, so lighter winds count as no power"
}

test "a power curve that reaches all the monitored wind gets no warning" with scenarios {
  var files = Files { power: "wind,power\n3,0\n8,200" }
  files.weather.add("\n2026-08-02T12:00:00Z,20,15")
  expect files.run().stderr.starts_with("2 passes")
}

const too_sparse = "most weather readings are further apart than --interval, so part of the time between them is left out"

fn hourly() -> Files {
  Files {
    runs: runs_until([("T1", "23:00")]),
    weather: winds_at([("20:00", "4"), ("21:00", "5"), ("22:00", "8")]),
  }
}

test "hourly weather gets a warning, unless the interval is an hour" with scenarios {
  ran = hourly().run()
  expect_warnings(ran, [too_sparse, many_unmatched])
  expect_full_coverage(ran, loses: "21.7 kWh, 9.18%")

  quiet = hourly().run("--interval 1h")
  expect_warnings(quiet, [])
  expect_full_coverage(quiet, loses: "130 kWh, 9.18%")
}

test "one long spacing in two gets no warning, and nor does a detector that never ran"
    with scenarios {
  files = Files {
    runs: runs_until([("T1", "21:20"), ("T2", "20:00")]),
    weather: winds_at([("20:00", "4"), ("20:10", "NA"), ("21:10", "8")]),
  }

  ran = files.run()
  expect_warnings(ran, [many_unmatched])
  expect_full_coverage(ran, loses: "21.7 kWh, 11.2%")
}

test "a detector that runs for long without a click gets a warning for each stretch"
    with scenarios {
  // T2 runs for just 100 h after its click.
  files = Files {
    clicks: """
      detector,time
      T2,2026-08-31T20:00:00Z
      T1,2026-08-31T20:00:00Z
      T1,2026-08-31T20:30:00Z
      """,
    runs: """
      detector,start,end
      T1,2026-08-26T20:00:00Z,2026-08-31T21:00:00Z
      T1,2026-09-02T00:00:00Z,2026-09-04T00:00:00Z
      T1,2026-09-03T00:00:00Z,2026-09-04T12:30:00Z
      T1,2026-09-10T00:00:00Z,2026-09-12T00:00:00Z
      T2,2026-08-31T20:00:00Z,2026-08-31T21:00:00Z
      T2,2026-09-10T00:00:00Z,2026-09-14T03:00:00Z
      """,
    weather: """
      time,wind,temperature
      2026-08-31T20:00:00Z,4,15
      2026-08-31T20:30:00Z,5,15
      2026-09-10T20:00:00Z,8,11
      """,
    power: straight_curve,
  }

  expect_report(files.run(), [
    "batmap: warning: {too_sparse}",
    `batmap: warning: detector "T1" ran for 120 h without a click, from 2026-08-26`,
    `batmap: warning: detector "T1" ran for 109 h without a click, from 2026-08-31`,
    "3 passes: 3 matched in 1 h of listening, 0 unmatched (0 outside running times, 0 without weather).",
    "Pause when wind is below 5.5 m/s and temperature is at least 14 °C.",
    "That covers 100% of matched passes (target 90%) and loses 150 kWh, 37.5% of the energy in the monitored time.",
  ])
}

test "a silence goes by clicks and not passes, and its date is in UTC" with scenarios {
  files = Files {
    clicks: "detector,time\nT1,{at("20:01")}\nT1,{at("20:11")}\nT1,2026-10-01T00:00:00Z",
    runs: "{runs_until([("T1", "20:11")])}\nT1,2026-08-04T01:00:00+02:00,2026-09-22T23:20:00Z",
  }

  options = each("", "--gap 10000h", "--monthly --utc-offset 2")
  expect files.run(options).stderr.lines()[0]
    == `batmap: warning: detector "T1" ran for 1,200 h without a click, from 2026-08-03`
}

test "wind that never changes gets a warning, whatever it did while nobody listened"
    with scenarios {
  // The wind is 4 m/s for just 24 h, and just 10% of the passes are unmatched.
  files = Files {
    clicks: """
      detector,time
      T1,2026-08-01T23:10:00Z
      T1,2026-08-01T23:20:00Z
      T1,2026-08-01T23:30:00Z
      T1,2026-08-01T23:40:00Z
      T1,2026-08-01T23:50:00Z
      T1,2026-08-04T21:00:00Z
      T1,2026-08-04T21:10:00Z
      T1,2026-08-04T21:20:00Z
      T1,2026-08-04T21:30:00Z
      T1,2026-08-02T12:00:00Z
      """,
    runs: """
      detector,start,end
      T1,2026-08-02T01:00:00+02:00,2026-08-02T10:00:00+02:00
      T1,2026-08-02T20:00:00Z,2026-08-03T05:00:00Z
      T1,2026-08-03T20:00:00Z,2026-08-04T05:00:00Z
      T1,2026-08-04T18:00:00Z,2026-08-05T06:00:00Z
      T1,2026-08-05T18:00:00Z,2026-08-06T06:00:00Z
      """,
    weather: """
      time,wind,temperature
      2026-08-01T20:00:00Z,0,17
      2026-08-02T12:00:00Z,7,22
      2026-08-02T20:00:00Z,0.0,15
      2026-08-03T20:00:00Z,0,13
      2026-08-04T18:00:00Z,4,15
      2026-08-05T18:00:00Z,4,11
      """,
    power: straight_curve,
  }

  expect_report(files.run("--interval 12h"), [
    "batmap: warning: {too_sparse}",
    "batmap: warning: the wind stays at 0 m/s for 27 h of monitored time, from 2026-08-01",
    "10 passes: 9 matched in 51 h of listening, 1 unmatched (1 outside running times, 0 without weather).",
    "Pause when wind is below 4.5 m/s and temperature is at least 14 °C.",
    "That covers 100% of matched passes (target 90%) and loses 3.6 MWh, 50% of the energy in the monitored time.",
  ])
}

// The matched passes come a minute apart from 20:00.
fn survey_with_pass_counts(matched: Int, detector_off: Int, no_weather: Int) -> Files {
  var clicks = "detector,time\n"
  for minute in 0..matched { clicks.add("T1,{at("20:{minute.zero_pad(2)}")}\n") }
  for minute in 0..detector_off { clicks.add("T1,2026-08-01T20:0{5 + minute}:00+02:00\n") }
  for minute in 0..no_weather { clicks.add("T1,{at("20:{45 + minute}")}\n") }
  Files { clicks, runs: runs_until([("T1", "21:00")]), power: straight_curve }
}

test "many unmatched passes get a warning, counting both reasons together" with scenarios {
  expect_report(survey_with_pass_counts(matched: 17, detector_off: 1, no_weather: 1).run(), [
    "batmap: warning: {many_unmatched}",
    "19 passes: 17 matched in 0.5 h of listening, 2 unmatched (1 outside running times, 1 without weather).",
    "Pause when wind is below 5.5 m/s and temperature is at least 14 °C.",
    "That covers 100% of matched passes (target 90%) and loses 150 kWh, 37.5% of the energy in the monitored time.",
  ])
}

test "unmatched passes get a warning just when they're more than a tenth" with scenarios {
  (matched, detector_off, no_weather) = (each(0, 8, 9, 17, 18, 26, 27), each(0..=2), each(0..=2))
  ran = survey_with_pass_counts(matched, detector_off, no_weather).run()
  expect ran.exit_code == 0
  expect ran.stderr.contains(many_unmatched) == (matched < 9 * (detector_off + no_weather))
}

fn spans_lines(file: Str, line: Int) -> Text {
  "{file}: line {line}: a quoted cell spans lines, so any rows inside it are left out"
}

test "a file with ditto marks or a long note is read, and gets one warning" with scenarios {
  files = Files {
    clicks: """
      detector,time,species
      T1,2026-08-10T20:00:00Z,"Pip, maybe"
      T1,2026-08-10T20:01:00Z,"
      T1,2026-08-10T20:02:00Z,Pip
      T1,2026-08-10T20:03:00Z,"
      T1,2026-08-10T20:04:00Z,Noctule
      T1,2026-08-10T20:05:00Z,"
      T1,2026-08-10T20:06:00Z,"
      """,
    runs: """
      detector,start,end,note
      T1,2026-08-10T20:00:00Z,2026-08-10T20:20:00Z,"rain
      at dusk"
      """,
    weather: """
      time,wind,temperature
      2026-08-10T20:00:00Z,4,15
      2026-08-10T20:10:00Z,5,15
      """,
    power: straight_curve,
  }

  expect_report(files.run(), [
    "batmap: warning: {spans_lines("c", 3)}",
    "batmap: warning: {spans_lines("r", 2)}",
    "4 passes: 4 matched in 0.333 h of listening, 0 unmatched (0 outside running times, 0 without weather).",
    "Pause when wind is below 4.5 m/s and temperature is at least 14 °C.",
    "That covers 100% of matched passes (target 90%) and loses 50 kWh, 33.3% of the energy in the monitored time.",
  ])
}

table Note     | cell: Str {
  bare         | "Pip"
  quoted       | "\"Pip, \"\"maybe\""
  two_lines    | "\"rain\nat dusk\""
  only_a_break | "\"\r\n\""
  inner_quote  | "\"3\"\"\n\nof snow\""
}

// What's added to one row of a file, and how its line ends.
data Remark { note: Note = :bare, is_crlf: Bool = false, follows_blank_line: Bool = false }

// Adds a column of notes. It also returns the line of the first row whose note has a line break.
fn annotated(text: Str, remarks: [Remark]) -> (Text, Int?) {
  var noted = "", starts = List<Int>()
  for index, row in text.lines() {
    remark = remarks.get(index) else Remark {}
    ending = if remark.is_crlf { "\r\n" } else { "\n" }
    if remark.follows_blank_line { noted.add(ending) }
    if remark.note.cell.contains("\n") { starts.push(noted.count("\n") + 1) }
    noted.add("{row},{remark.note.cell}{ending}")
  }

  (noted, starts.first())
}

test "notes change nothing, but for a warning at each file's first that spans lines" (
  remarks: [List<Remark>; 4],
) with scenarios {
  Files {}.on_disk(() => {
    plain = run_command(all_files)
    var warnings = ""
    for index, name in ["c", "r", "w", "p"] {
      (text, first) =
        annotated(read_file(name) else panic("it's one of the inputs"), remarks[index])
      write_file(name, text)
      if first is some(line) { warnings.add("batmap: warning: {spans_lines(name, line)}\n") }
    }

    expect plain.exit_code == 0
    expect run_command(all_files) == CommandResult { ..plain, stderr: warnings + plain.stderr }
  })
}

test "a cell that spans lines gets its warning even in a blank row, or with no listening time"
    with scenarios {
  expect Files { weather: "time,wind,temperature\n,,\"\n\"" }.run() == CommandResult {
    exit_code: 1,
    stderr: "batmap: warning: {spans_lines("w", 2)}\n"
      + "batmap: no detector was running while the weather was known\n",
  }
}

test "a file that's two of the inputs gets one warning, by its name as given" with scenarios {
  Files {}.on_disk(() => {
    plain = run_command(all_files)
    run = "{at("20:00")},{at("20:30")}"
    write_file(
      "both",
      "detector,time,start,\"end\n\"\nT1,{at("20:01")},{run}\nT1,{at("20:11")},{run}",
    )
    expect run_command("--clicks ./both --runs ./both --weather w --power p").stderr
      == "batmap: warning: {spans_lines("./both", 1)}\n{plain.stderr}"
  })
}

test "several slips at once get a warning each" with scenarios {
  files = Files {
    ..hourly(),
    runs: runs_until([("T1", "23:00"), ("T2", "23:00")]),
    power: curve_from_6,
  }

  ran = files.run()
  expect_warnings(ran, [no_clicks("T2"), starts_at_6, too_sparse, many_unmatched])
  expect_full_coverage(ran, loses: "0 kWh, 0%")
}

test "a survey with every kind of damage gets its warnings in order" with scenarios {
  files = Files {
    clicks: """
      detector,time,species
      T1,2026-08-10T01:00:00Z,Pip
      T1,2026-08-10T02:00:00Z,"
      T1,2026-08-10T03:00:00Z,"
      T1,2026-08-09T23:00:00Z,Pip
      """,
    runs: """
      detector,start,end
      T1,2026-08-10T00:00:00Z,2026-08-15T02:00:00Z
      T2,2026-08-10T00:00:00Z,2026-08-15T02:00:00Z
      """,
    weather: """
      time,wind,temperature
      2026-08-10T00:00:00Z,4.25,15
      2026-08-10T12:00:00Z,4.25,13
      2026-08-11T00:00:00Z,NA,13
      2026-08-11T12:00:00Z,4.25,11
      """,
    power: straight_curve,
  }

  expect_report(files.run("--interval 12h --monthly"), [
    "batmap: warning: {no_clicks("T2")}",
    `batmap: warning: detector "T1" ran for 120 h without a click, from 2026-08-10`,
    "batmap: warning: the wind stays at 4.25 m/s for 36 h of monitored time, from 2026-08-10",
    "batmap: warning: {many_unmatched}",
    "batmap: warning: {spans_lines("c", 3)}",
    "3 passes: 2 matched in 72 h of listening, 1 unmatched (1 outside running times, 0 without weather).",
    "August: pause when wind is below 4.5 m/s and temperature is at least 14 °C (100% of 2 passes, 4.5 MWh).",
    "Not monitored: January, February, March, April, May, June, July, September, October, November, December.",
    "That covers 100% of matched passes (target 90%) and loses 4.5 MWh, 33.3% of the energy in the monitored time.",
    "One pair for all months would lose 4.5 MWh.",
  ])
}

test "warnings come before the failure for no listening time" with scenarios {
  files = Files {
    clicks: "detector,time",
    weather: winds_at([("20:00", "NA"), ("21:00", "4")]),
    power: curve_from_6,
  }

  expect files.run() == CommandResult {
    exit_code: 1,
    stderr: "batmap: warning: {no_clicks("T1")}\nbatmap: warning: {too_sparse}\n"
      + "batmap: no detector was running while the weather was known\n",
  }
}

test "runs that only touch the weather give a warning and a failure, and nothing is saved"
    with scenarios {
  runs = "detector,start,end\nT1,{at("20:30")},{at("21:00")}\nT2,{at("19:00")},{at("20:00")}"
  (ran, saved) = Files { runs }.run_and_save()
  expect saved is none
  expect ran == CommandResult {
    exit_code: 1,
    stderr: "batmap: warning: {no_clicks("T2")}\n"
      + "batmap: no detector was running while the weather was known\n",
  }
}

test "warnings change neither the picture, the summary nor the exit code" with scenarios {
  last_hour = "{at("22:00")},{at("23:00")}"
  first_hours = runs_until([("T1", "22:00")])
  warned = Files { ..hourly(), runs: "{first_hours}\nT2,{last_hour}", power: curve_from_6 }

  // This is the same survey, with what the warnings point out written in.
  explicit = Files {
    runs: "{first_hours}\nT1,{last_hour}",
    weather: "{warned.weather}\n{at("20:10")},NA,NA\n{at("21:10")},NA,NA",
    power: "{curve_from_6}\n5.999,0",
  }

  quiet = explicit.run()
  added = [no_clicks("T2"), starts_at_6, too_sparse].map(line => "batmap: warning: {line}\n")
  expect quiet.exit_code == 0
  expect warned.run() == CommandResult { ..quiet, stderr: added.join("") + quiet.stderr }
}
