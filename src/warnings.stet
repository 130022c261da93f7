// Points out input that's allowed, but is often a mistake that would skew the limits.
import time
import ./formats { rounded }
import ./inputs { Source }
import ./power { Curve }
import ./running_time { Span, to_hours, total_micros }
import ./stuck_wind
import ./survey { Survey, Tally }
import ./weather { Period, Timeline }

// Returns the warnings in the order that they're printed. There's no tally if there was no
// listening time.
pub fn all(given: Survey, tally: Tally?, sources: [Source]) -> List<Text> {
  monitored = given.monitored_weather()
  clicks_without_runs(given)
    + runs_without_clicks(given)
    + curve_starts_late(given.turbine, monitored)
    + curve_ends_early(given.turbine, monitored)
    + sparse_weather(given.weather)
    + long_silences(given)
    + unchanging_wind(monitored)
    + many_unmatched(tally)
    + cells_that_span_lines(sources)
}

fn clicks_without_runs(given: Survey) -> List<Text> {
  var found = List<Text>()
  for detector in given.detectors {
    if not detector.passes.is_empty() and detector.running.spans.is_empty() {
      found.push("detector \"{detector.name}\" has clicks but no running times")
    }
  }

  found
}

fn runs_without_clicks(given: Survey) -> List<Text> {
  given.silent_detectors().map(name => {
    "detector \"{name}\" has running times but no clicks, so its hours count as having no bats"
  })
}

fn curve_starts_late(turbine: Curve, monitored: [Period]) -> List<Text> {
  if not turbine.lacks_low_end() { return [] }
  start = turbine.start()
  if not monitored.any(period => period.conditions.wind < start.wind) { return [] }
  [
    "the power curve starts at {weather.show(start.wind)} m/s with "
      + "{start.power.text().without_trailing_zeros()} kW, so lighter winds count as no power",
  ]
}

fn curve_ends_early(turbine: Curve, monitored: [Period]) -> List<Text> {
  cut_out = turbine.cut_out()
  if not monitored.any(period => period.conditions.wind > cut_out) { return [] }
  ["the power curve ends at {weather.show(cut_out)} m/s, so stronger winds count as no power"]
}

fn sparse_weather(timeline: Timeline) -> List<Text> {
  if not timeline.is_sparse { return [] }
  [
    "most weather readings are further apart than --interval, so part of the time between them "
      + "is left out",
  ]
}

fn long_silences(given: Survey) -> List<Text> {
  var found = List<Text>()
  quiet = given.detectors.filter(each => not each.long_silences.is_empty())
  for detector in quiet.sorted_by(each => each.name) {
    for silence in detector.long_silences {
      ran = detector.running.during(silence)
      found.push(
        "detector \"{detector.name}\" ran for {hours_in(ran)} h without a click, "
          + "from {first_day(ran)}"
      )
    }
  }

  found
}

fn unchanging_wind(monitored: [Period]) -> List<Text> {
  stuck_wind.stretches(monitored).map(stuck => {
    "the wind stays at {weather.show(stuck.wind)} m/s for {hours_in(stuck.times)} h "
      + "of monitored time, from {first_day(stuck.times)}"
  })
}

fn many_unmatched(tally: Tally?) -> List<Text> {
  counts = tally else return []
  if not counts.has_many_unmatched() { return [] }
  ["more than 10% of passes are unmatched, so check the time zones, runs and weather"]
}

fn cells_that_span_lines(sources: [Source]) -> List<Text> {
  var found = List<Text>()
  for source in sources {
    line = source.first_row_to_span_lines else continue

    // One file may serve as several of the inputs.
    found.push_unique(
      "{source.name}: line {line}: a quoted cell spans lines, so any rows inside it are left out"
    )
  }

  found
}

fn hours_in(spans: [Span]) -> Text { rounded(to_hours(total_micros(spans))) }

fn first_day(spans: [Span]) -> time.Date { time.date(spans[0].start) }
