// Shares a survey's passes, listening time and energy among the months.
part of survey

// Returns twelve grids, January first. `whole` is this survey's tally, and gives them its axes.
pub fn Survey.by_month(self, whole: Grid, offset: UtcOffset) -> List<Grid> {
  var months = List.filled(12, whole.emptied())
  for period in @monitored_weather() {
    spread(edit months, period, offset, listeners: 0, watts: @turbine.watts(period.conditions.wind))
  }

  for detector in @detectors {
    for period in @weather_during(detector.running) {
      spread(edit months, period, offset, listeners: 1, watts: 0)
    }

    for pass in detector.passes {
      if detector.running.has(pass) and @weather.at(pass) is some(conditions) {
        months[calendar.month_of(pass, offset)].add(conditions, Cell { passes: 1 })
      }
    }
  }

  months
}

// Gives each month the listening time and the energy of its own part of a period.
fn spread(edit months: List<Grid>, period: Period, offset: UtcOffset, listeners: Int, watts: Int) {
  for part in calendar.split(period.span, offset) {
    micros = i128(part.span.length().micros())
    months[part.month].add(period.conditions, Cell {
      listening_micros: listeners * micros,
      energy: watts * micros,
    })
  }
}
