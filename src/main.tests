// The command's main job, what it refuses and what it saves. Its other tests are in main_warnings,
// main_monthly and main_crop.
import server/scenarios { CommandResult, check_all_or_nothing, read_file, run_command, write_file }
import ./sample_files { Files, all_files, expect_report, many_unmatched, no_clicks, straight_curve }

// Two passes in a calm, warm half hour, one in a windy one, and none in a cold one. Then there's
// one with no weather, and one after the detector has stopped.
const mast = Files {
  clicks: """
    detector,time
    mast,2026-08-01T22:05:00Z
    mast,2026-08-01T22:05:00.4Z
    mast,2026-08-01T22:05:03Z
    mast,2026-08-01T22:40:00Z
    mast,2026-08-01T23:35:00Z
    mast,2026-08-01T23:50:00Z
    """,
  runs: "detector,start,end\nmast,2026-08-01T22:00:00Z,2026-08-01T23:45:00Z",
  weather: """
    time,wind,temperature
    2026-08-01T22:00:00Z,4,16
    2026-08-01T22:30:00Z,6,14
    2026-08-01T23:00:00Z,4,9
    """,
  power: "wind,power\n3,0\n13,1000",
}

const half_hourly = "--interval 30m"

// Two of the mast's five passes are unmatched.
const mast_warning = "batmap: warning: {many_unmatched}"

test "a survey that was worked out by hand" with scenarios {
  ran = mast.run("{half_hourly} --target 60")
  expect ran.exit_code == 0
  expect ran.stderr.lines() == [
    mast_warning,
    "5 passes: 3 matched in 1.5 h of listening, 2 unmatched (1 outside running times, 1 without weather).",
    "Pause when wind is below 4.5 m/s and temperature is at least 16 °C.",
    "That covers 66.6% of matched passes (target 60%) and loses 50 kWh, 20% of the energy in the monitored time.",
  ]
}

test "the options change the passes and the grid" with scenarios {
  expect mast.run(half_hourly).stderr.contains("below 6.5 m/s and temperature is at least 14 °C")
  expect mast.run("{half_hourly} --gap 5s").stderr
    .starts_with("{mast_warning}\n4 passes: 2 matched")
  expect mast.run("{half_hourly} --wind-step 2 --temperature-step 5").stderr
    .contains("below 8 m/s and temperature is at least 10 °C")
}

test "each detector's clicks make their own passes, and runs that overlap count once"
    with scenarios {
  files = Files {
    clicks: """
      detector,time
      T1,2026-08-10T20:01:00Z
      T1,2026-08-10T20:01:05Z
      T1,2026-08-10T20:01:10.001Z
      T2,2026-08-10T20:09:58Z
      T2,2026-08-10T20:10:02Z
      T1,2026-08-10T20:10:02Z
      """,
    runs: """
      detector,start,end
      T1,2026-08-10T20:00:00Z,2026-08-10T20:20:00Z
      T1,2026-08-10T20:10:00Z,2026-08-10T20:30:00Z
      T2,2026-08-10T20:00:00Z,2026-08-10T20:15:00Z
      """,
    weather: """
      time,wind,temperature
      2026-08-10T20:00:00Z,4,15
      2026-08-10T20:10:00Z,5,15
      2026-08-10T20:20:00Z,8,15
      """,
    power: straight_curve,
  }

  options = "--gap 5s --target 75"
  (ran, saved) = files.run_and_save(options)
  expect ran.stdout == "" and saved == files.run(options).stdout
  expect_report(ran, [
    "4 passes: 4 matched in 0.75 h of listening, 0 unmatched (0 outside running times, 0 without weather).",
    "Pause when wind is below 4.5 m/s and temperature is at least 14 °C.",
    "That covers 75% of matched passes (target 75%) and loses 50 kWh, 12.5% of the energy in the monitored time.",
  ])
}

test "the defaults are those in README.md" with scenarios {
  // One silence is as long as the gap, and the next is just longer.
  clicks = "{mast.clicks}\nmast,2026-08-01T22:05:04Z\nmast,2026-08-01T22:05:05.001Z"
  files = Files { ..mast, clicks }
  defaults = "--target 90 --gap 1s --interval 10m --wind-step 0.5 --temperature-step 2"
  ran = files.run()
  expect ran.exit_code == 0 and ran == files.run(defaults)
}

fn reversed_and_repeated(text: Str) -> Text {
  lines = text.lines()
  rows = lines[1..].reversed().join("\n")
  "{lines[0]}\n{rows}\n{rows}\n"
}

test "rows that are repeated or out of order change nothing" with scenarios {
  jumbled = Files {
    clicks: reversed_and_repeated(mast.clicks),
    runs: reversed_and_repeated(mast.runs),
    weather: reversed_and_repeated(mast.weather),
    power: reversed_and_repeated(mast.power),
  }

  plain = mast.run(half_hourly)
  expect plain.exit_code == 0 and jumbled.run(half_hourly) == plain
}

test "columns may be in any order and case, and extra places are rounded down" with scenarios {
  files = Files {
    clicks: """
      Time,kHz,Detector
      2026-08-10 22:11:00+02:00,45,T1
      2026-08-10T20:01:00Z,45,T1
      2026-08-10T20:21:00Z,25,T1
      2026-08-10T20:01:00Z,45,T1

      """.replace("\n", "\r\n"),
    runs: """
      detector,start,end
      T1,2026-08-10T20:00:00Z,2026-08-10T20:30:00Z
      """,
    weather: """
      Temperature,Wind,Time
      0,5.5,2026-08-10T20:20:00Z
      -0.0001,4,2026-08-10T20:00:00Z
      0,5.4999,2026-08-10T20:10:00Z
      0,5.5,2026-08-10T20:20:00Z

      """.replace("\n", "\r\n"),
    power: straight_curve,
  }

  options = "--temperature-step 5 --target 66.6"
  (ran, saved) = files.run_and_save(options)
  expect ran.stdout == "" and saved == files.run(options).stdout
  expect_report(ran, [
    "3 passes: 3 matched in 0.5 h of listening, 0 unmatched (0 outside running times, 0 without weather).",
    "Pause when wind is below 5.5 m/s and temperature is at least -5 °C.",
    "That covers 66.6% of matched passes (target 66.6%) and loses 175 kWh, 58.3% of the energy in the monitored time.",
  ])
}

test "a detector that heard nothing still adds its hours" with scenarios {
  runs = "{mast.runs}\nhedge,2026-08-01T22:00:00Z,2026-08-01T22:30:00Z"
  ran = Files { ..mast, runs }.run(half_hourly)
  expect ran.stderr.starts_with(
    "batmap: warning: {no_clicks("hedge")}\n{mast_warning}\n5 passes: 3 matched in 2 h of listening"
  )
  expect ran.stdout.contains("4 to 4.5 m/s, 16 to 18 °C: 2 passes in 1 h")
}

test "a pause costs nothing if the wind never reached cut-in" with scenarios {
  files = Files { ..mast, power: "wind,power\n7,10\n13,1000" }
  expect files.run(half_hourly).stderr.lines().last()
    == "That covers 100% of matched passes (target 90%) and loses 0 kWh, 0% of the energy in the monitored time."
}

test "a survey with no bats has no limits" with scenarios {
  ran = Files { clicks: "detector,time\n" }.run()
  expect ran.exit_code == 0
  expect ran.stderr.ends_with("\nNo passes were matched, so no limits were chosen.\n")
}

fn refusal(message: Str) -> CommandResult {
  CommandResult { exit_code: 1, stderr: "batmap: {message}\n" }
}

test "input that can't be used is refused" with scenarios {
  no_weather = Files { weather: "time,wind,temperature\n" }
  expect no_weather.run() == refusal("no detector was running while the weather was known")
  expect Files { ..no_weather, runs: "detector,start\n" }.run()
    == refusal("r: no column is named end")
  Files {}.on_disk(() => {
    expect run_command("--clicks x --runs r --weather w --power p")
      == refusal("x: no such file or folder")
  })
}

test "readings that disagree are refused, whatever their zones, and nothing is saved"
    with scenarios {
  var files = Files {}
  files.weather.add("\n2026-08-01T22:10:00+02:00,5.1,15")
  expect files.run_and_save()
    == (refusal("w: two readings for 2026-08-01T20:10:00Z disagree"), none)
}

test "a logger's error code is refused by its line, and nothing is saved" with scenarios {
  files = Files { weather: Files {}.weather.replace(",5,15", ",5,-99") }
  expect files.run_and_save() == (refusal("w: line 3: temperature must be from -90 to 60 °C"), none)
}

test "an option that's out of range is refused" with scenarios {
  option = each(
    "--target 0",
    "--target 100.1",
    "--wind-step 0",
    "--interval 0s",
    "--gap=-1s",
    "--target 90.05",
    "--wind-step 0.099",
    "--temperature-step 100.001",
  )
  expect Files {}.run(option).exit_code == 2
}

test "a second file for one input is refused, and doesn't replace the first" with scenarios {
  (option, file) = each(("--clicks", "c"), ("--runs", "r"), ("--weather", "w"), ("--power", "p"))
  Files {}.on_disk(() => {
    write_file("more", read_file(file) else panic("it's one of the inputs"))
    expect run_command("{all_files} {option} more")
      == CommandResult { exit_code: 2, stderr: "batmap: {option} was given twice (see --help)\n" }
  })
}

test "the picture is printed or saved, and never replaces an input" with scenarios {
  files = Files {}
  files.on_disk(() => {
    printed = run_command(all_files).stdout
    expect printed.starts_with("<svg ") and printed.ends_with("</svg>\n")
    expect run_command("{all_files} -o map.svg").stdout == ""
    expect read_file("map.svg") == printed
    inputs = [("c", files.clicks), ("r", files.runs), ("w", files.weather), ("p", files.power)]
    for (input, text) in inputs {
      expect run_command("{all_files} -o ./{input}") == refusal("--out would overwrite {input}")
      expect read_file(input) == text
    }
  })
}

test "whatever fails, the saved picture is the old one or the new one" with scenarios {
  Files {}.on_disk(() => {
    write_file("map.svg", "old")
    check_all_or_nothing("{all_files} -o map.svg")
  })
}
