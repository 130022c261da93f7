// The command with --monthly.
import server/scenarios { CommandResult }
import ./sample_files {
  Evening, Files, at, curve_from_6, expect_report, many_unmatched, straight_curve,
  survey_of_evenings, winds_at,
}

test "a month that the target doesn't need gets no pause" with scenarios {
  files = survey_of_evenings([
    Evening { date: "2026-08-10", readings: [(4, 15, 6), (5, 15, 3), (8, 15, 0)] },
    Evening { date: "2026-10-10", readings: [(4, 15, 0), (5, 15, 1), (8, 9, 0)] },
  ])

  expect_report(files.run("--monthly"), [
    "10 passes: 10 matched in 1 h of listening, 0 unmatched (0 outside running times, 0 without weather).",
    "August: pause when wind is below 5.5 m/s and temperature is at least 14 °C (100% of 9 passes, 150 kWh).",
    "October: no pause (1 pass).",
    "Not monitored: January, February, March, April, May, June, July, September, November, December.",
    "That covers 90% of matched passes (target 90%) and loses 150 kWh, 18.8% of the energy in the monitored time.",
    "One pair for all months would lose 300 kWh.",
  ])
}

test "a floor keeps a quiet month from being abandoned" with scenarios {
  files = survey_of_evenings([
    Evening { date: "2026-08-10", readings: [(4, 15, 8), (8, 15, 0)] },
    Evening { date: "2026-10-10", readings: [(5, 9, 1), (8, 9, 1)] },
  ])

  expect_report(files.run("--monthly --target 80 --month-floor 50"), [
    "10 passes: 10 matched in 0.667 h of listening, 0 unmatched (0 outside running times, 0 without weather).",
    "August: pause when wind is below 4.5 m/s and temperature is at least 14 °C (100% of 8 passes, 50 kWh).",
    "October: pause when wind is below 5.5 m/s and temperature is at least 8 °C (50% of 2 passes, 100 kWh).",
    "Not monitored: January, February, March, April, May, June, July, September, November, December.",
    "That covers 90% of matched passes (target 80%) and loses 150 kWh, 23.1% of the energy in the monitored time.",
    "One pair for all months would lose 50 kWh.",
  ])
}

test "the cheapest schedule may leave out the month with the best value" with scenarios {
  files = survey_of_evenings([
    Evening { date: "2026-07-10", readings: [(6, 15, 4), (9, 15, 0)] },
    Evening { date: "2026-08-10", readings: [(5.5, 15, 3), (9, 15, 0)] },
    Evening { date: "2026-09-10", readings: [(5.5, 15, 3), (9, 15, 0)] },
  ])

  expect_report(files.run("--monthly --target 60"), [
    "10 passes: 10 matched in 1 h of listening, 0 unmatched (0 outside running times, 0 without weather).",
    "July: no pause (4 passes).",
    "August: pause when wind is below 6 m/s and temperature is at least 14 °C (100% of 3 passes, 125 kWh).",
    "September: pause when wind is below 6 m/s and temperature is at least 14 °C (100% of 3 passes, 125 kWh).",
    "Not monitored: January, February, March, April, May, June, October, November, December.",
    "That covers 60% of matched passes (target 60%) and loses 250 kWh, 19.2% of the energy in the monitored time.",
    "One pair for all months would lose 250 kWh.",
  ])
}

test "the same month of different years is pooled, and January comes first" with scenarios {
  files = survey_of_evenings([
    Evening { date: "2026-09-10", readings: [(4, 15, 1), (9, 15, 0)] },
    Evening { date: "2027-09-10", readings: [(4, 15, 1), (9, 15, 0)] },
    Evening { date: "2027-05-10", readings: [(5, 15, 2), (9, 15, 0)] },
    Evening { date: "2027-06-10", readings: [(4, 15, 0), (9, 15, 0)] },
  ])

  expect_report(files.run("--monthly --target 50"), [
    "4 passes: 4 matched in 1.33 h of listening, 0 unmatched (0 outside running times, 0 without weather).",
    "May: no pause (2 passes).",
    "June: no pause (0 passes).",
    "September: pause when wind is below 4.5 m/s and temperature is at least 14 °C (100% of 2 passes, 100 kWh).",
    "Not monitored: January, February, March, April, July, August, October, November, December.",
    "That covers 50% of matched passes (target 50%) and loses 100 kWh, 6.9% of the energy in the monitored time.",
    "One pair for all months would lose 150 kWh.",
  ])
}

test "a month's last night isn't split at midnight" with scenarios {
  files = Files {
    clicks: """
      detector,time
      T1,2026-08-31T23:50:30Z
      T1,2026-09-01T00:00:30Z
      """,
    runs: """
      detector,start,end
      T1,2026-08-31T23:50:00Z,2026-09-01T00:20:00Z
      """,
    weather: """
      time,wind,temperature
      2026-08-31T23:50:00Z,4,15
      2026-09-01T00:00:00Z,5,15
      2026-09-01T00:10:00Z,8,15
      """,
    power: straight_curve,
  }

  expect_report(files.run("--monthly"), [
    "2 passes: 2 matched in 0.5 h of listening, 0 unmatched (0 outside running times, 0 without weather).",
    "August: pause when wind is below 5.5 m/s and temperature is at least 14 °C (100% of 2 passes, 150 kWh).",
    "Not monitored: January, February, March, April, May, June, July, September, October, November, December.",
    "That covers 100% of matched passes (target 90%) and loses 150 kWh, 37.5% of the energy in the monitored time.",
    "One pair for all months would lose 150 kWh.",
  ])
}

test "hours and energy are split at local noon, and a pass goes by its first click" with scenarios {
  files = Files {
    clicks: """
      detector,time
      T1,2026-09-01T16:59:59.800Z
      T1,2026-09-01T17:00:00.200Z
      T1,2026-09-01T17:02:00Z
      T1,2026-09-01T17:03:00Z
      """,
    runs: """
      detector,start,end
      T1,2026-09-01T16:54:00Z,2026-09-01T17:14:00Z
      """,
    weather: """
      time,wind,temperature
      2026-09-01T16:54:00Z,5,15
      2026-09-01T17:04:00Z,8,15
      """,
    power: straight_curve,
  }

  expect_report(files.run("--monthly --utc-offset -5 --target 100"), [
    "3 passes: 3 matched in 0.333 h of listening, 0 unmatched (0 outside running times, 0 without weather).",
    "August: pause when wind is below 5.5 m/s and temperature is at least 14 °C (100% of 1 pass, 60 kWh).",
    "September: pause when wind is below 5.5 m/s and temperature is at least 14 °C (100% of 2 passes, 40 kWh).",
    "Not monitored: January, February, March, April, May, June, July, October, November, December.",
    "That covers 100% of matched passes (target 100%) and loses 100 kWh, 28.6% of the energy in the monitored time.",
    "One pair for all months would lose 100 kWh.",
  ])
}

test "months begin at noon in UTC by default, and an offset may be from -12 to +14" with scenarios {
  files = Files {
    clicks: "detector,time\nT1,{at("11:59")}\nT1,{at("12:00")}",
    runs: "detector,start,end\nT1,{at("11:55")},{at("12:05")}",
    weather: winds_at([("11:55", "4")]),
  }

  expect files.run("--monthly").stderr.contains("May, June, September")
  expect files.run("--monthly --utc-offset -12").stderr.contains("May, June, August, September")
  expect files.run("--monthly --utc-offset +14").stderr.contains("May, June, July, September")
}

test "a minute with weather makes a month monitored, and --monthly may be repeated" with scenarios {
  files = Files {
    clicks: """
      detector,time
      T1,2026-08-10T20:01:00Z
      T1,2026-08-10T20:11:00Z
      T1,2026-09-10T21:00:00Z
      """,
    runs: """
      detector,start,end
      T1,2026-08-10T20:00:00Z,2026-08-10T20:30:00Z
      T1,2026-09-10T20:00:00Z,2026-09-10T23:00:00Z
      T1,2026-10-10T20:00:00Z,2026-10-10T20:01:00Z
      """,
    weather: """
      time,wind,temperature
      2026-08-10T20:00:00Z,4,15
      2026-08-10T20:10:00Z,5,15
      2026-08-10T20:20:00Z,8,15
      2026-10-10T20:00:00Z,5,9
      """,
    power: straight_curve,
  }

  (ran, saved) = files.run_and_save("--monthly --monthly")
  expect ran.stdout == "" and saved == files.run("--monthly").stdout
  expect_report(ran, [
    "batmap: warning: {many_unmatched}",
    "3 passes: 2 matched in 0.517 h of listening, 1 unmatched (0 outside running times, 1 without weather).",
    "August: pause when wind is below 5.5 m/s and temperature is at least 14 °C (100% of 2 passes, 150 kWh).",
    "October: no pause (0 passes).",
    "Not monitored: January, February, March, April, May, June, July, September, November, December.",
    "That covers 100% of matched passes (target 90%) and loses 150 kWh, 36.6% of the energy in the monitored time.",
    "One pair for all months would lose 150 kWh.",
  ])
}

test "a monthly option is refused without --monthly, even at its default" with scenarios {
  (option, value) = each(("--month-floor", 50), ("--month-floor", 0), ("--utc-offset", 0))
  expect Files {}.run("{option} {value}")
    == CommandResult { exit_code: 2, stderr: "batmap: {option} needs --monthly (see --help)\n" }
}

test "a monthly option with a bad value is refused by name" with scenarios {
  (option, value) = each(
    ("--utc-offset", "15"),
    ("--utc-offset", "-13"),
    ("--utc-offset", "5.5"),
    ("--month-floor", "-0.1"),
    ("--month-floor", "100.1"),
    ("--month-floor", "50.05"),
  )

  ran = Files {}.run("--monthly {option} {value}")
  expect ran.exit_code == 2 and ran.stderr.starts_with("batmap: {option}")
}

test "--monthly keeps the warnings and the first line, and draws the months" with scenarios {
  files = Files { power: curve_from_6 }
  silent = Files { clicks: "detector,time" }
  ran = files.run("--monthly")
  expect ran.stderr.lines()[..2] == files.run().stderr.lines()[..2]
  expect ran.stdout.contains(">August: pause when")
  expect silent.run("--monthly --month-floor 100").stderr == silent.run().stderr
}
