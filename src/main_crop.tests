// The command with --crop-wind.
import server/scenarios
import ./sample_files { Evening, Files, expect_report, many_unmatched, survey_of_evenings }
import ./viewer { Page, is_near }

const stormy_evening = Evening {
  date: "2026-08-10",
  readings: [(4, 15, 6), (5, 15, 3), (8, 15, 0), (12, 13, 1), (12.4, 13, 0), (24, 9, 0)],
}

test "--crop-wind is rounded up to a cell's edge, and the summary says what's left off"
    with scenarios {
  (speed, line) = each(
    ("12", "Not drawn: 1 pass in 0.5 h of listening, at 12 m/s or more."),
    ("12.1", "Not drawn: 0 passes in 0.167 h of listening, at 12.5 m/s or more."),
    ("11.501", "Not drawn: 1 pass in 0.5 h of listening, at 12 m/s or more."),
    ("0.1", "Not drawn: 1 pass in 0.667 h of listening, at 5.5 m/s or more."),
  )

  expect_report(survey_of_evenings([stormy_evening]).run("--crop-wind {speed}"), [
    "10 passes: 10 matched in 1 h of listening, 0 unmatched (0 outside running times, 0 without weather).",
    "Pause when wind is below 5.5 m/s and temperature is at least 14 °C.",
    "That covers 90% of matched passes (target 90%) and loses 150 kWh, 8.24% of the energy in the monitored time.",
    line,
  ])
}

test "what's not drawn has every detector's hours, and no unmatched passes" with scenarios {
  var files = survey_of_evenings([stormy_evening])
  files.clicks.add("T2,2026-08-10T20:31:00Z\nT2,2026-08-10T20:41:00Z\n")
  files.runs.add("T2,2026-08-10T20:40:00Z,2026-08-10T21:00:00Z\n")
  expect_report(files.run("--wind-step 2 --target 80 --crop-wind 9"), [
    "12 passes: 11 matched in 1.33 h of listening, 1 unmatched (1 outside running times, 0 without weather).",
    "Pause when wind is below 6 m/s and temperature is at least 14 °C.",
    "That covers 81.8% of matched passes (target 80%) and loses 150 kWh, 8.24% of the energy in the monitored time.",
    "Not drawn: 2 passes in 0.833 h of listening, at 10 m/s or more.",
  ])
}

const stormy_autumn = [
  stormy_evening,
  Evening { date: "2026-10-10", readings: [(4, 11, 9), (9, 11, 0), (14, 7, 1)] },
  Evening { date: "2026-11-10", readings: [(18, 5, 0), (20, 5, 0)] },
]

test "with --monthly, what's not drawn is for the whole survey" with scenarios {
  expect_report(survey_of_evenings(stormy_autumn).run("--monthly --crop-wind 10"), [
    "20 passes: 20 matched in 1.83 h of listening, 0 unmatched (0 outside running times, 0 without weather).",
    "August: pause when wind is below 5.5 m/s and temperature is at least 14 °C (90% of 10 passes, 150 kWh).",
    "October: pause when wind is below 4.5 m/s and temperature is at least 10 °C (90% of 10 passes, 50 kWh).",
    "November: no pause (0 passes).",
    "Not monitored: January, February, March, April, May, June, July, September, December.",
    "That covers 90% of matched passes (target 90%) and loses 200 kWh, 5.45% of the energy in the monitored time.",
    "One pair for all months would lose 200 kWh.",
    "Not drawn: 2 passes in 1 h of listening, at 10 m/s or more.",
  ])
}

test "what's not drawn is given even with no matched passes" with scenarios {
  files = Files {
    ..survey_of_evenings([stormy_evening]),
    clicks: "detector,time\nT1,2026-08-10T19:50:00Z",
  }

  expect_report(files.run(each("--crop-wind 8", "--crop-wind 8 --monthly")), [
    "batmap: warning: {many_unmatched}",
    "1 pass: 0 matched in 1 h of listening, 1 unmatched (1 outside running times, 0 without weather).",
    "No passes were matched, so no limits were chosen.",
    "Not drawn: 0 passes in 0.667 h of listening, at 8 m/s or more.",
  ])
}

fn expect_maps_to_end_at(wind: F64, svg: Str, headings: [Str]) {
  page = Page(svg)
  for heading in headings {
    map = page.chart(heading)
    expect is_near(map.across.pixel(wind), map.frame.right())
  }

  expect page.outlines().size == headings.count(heading => not heading.ends_with("no pause"))
}

test "a cropped map runs on to the wind limit" with scenarios {
  files = survey_of_evenings([stormy_evening])
  ran = files.run("--crop-wind 4")
  expect_maps_to_end_at(5.5, ran.stdout, ["Passes per listening hour"])
  expect ran.stderr
    == files.run().stderr + "Not drawn: 1 pass in 0.667 h of listening, at 5.5 m/s or more.\n"
}

test "with --monthly, every cropped map runs on to the highest month's limit" with scenarios {
  files = survey_of_evenings(stormy_autumn)
  ran = files.run("--monthly --crop-wind 5")
  expect_maps_to_end_at(5.5, ran.stdout, [
    "August: pause when wind is below 5.5 m/s and temperature is at least 14 °C",
    "October: pause when wind is below 4.5 m/s and temperature is at least 10 °C",
    "November: no pause",
  ])

  expect ran.stderr
    == files.run("--monthly").stderr
      + "Not drawn: 2 passes in 1.33 h of listening, at 5.5 m/s or more.\n"
}

test "a crop changes nothing if the pause reaches the grid's end" with scenarios {
  files = survey_of_evenings([Evening { date: "2026-08-10", readings: [(4, 15, 1), (5, 15, 1)] }])
  ran = files.run("--crop-wind 2")
  expect_maps_to_end_at(5.5, ran.stdout, ["Passes per listening hour"])
  expect ran == files.run()
}

test "a crop at or past the grid's end changes nothing" with scenarios {
  (files, mode, speed) =
    (survey_of_evenings([stormy_evening]), each("", "--monthly"), each("24.1", "120"))
  plain = files.run(mode)
  expect plain.exit_code == 0 and files.run("--crop-wind {speed} {mode}") == plain
}

test "wind that's cropped off still gets its warning" with scenarios {
  files = Files { ..survey_of_evenings([stormy_evening]), power: "wind,power\n3,0\n13,3000" }
  expect files.run("--crop-wind 12").stderr.lines()[0]
    == "batmap: warning: the power curve ends at 13 m/s, so stronger winds count as no power"
}

test "a bad --crop-wind is refused by name" with scenarios {
  value = each("0", "120.5", "0.099", "120.001", "12.0001", "-1", "NaN", "storm")
  ran = Files {}.run("--crop-wind {value}")
  expect ran.exit_code == 2 and ran.stdout == "" and ran.stderr.starts_with("batmap: --crop-wind")
}
