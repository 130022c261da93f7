// Shares a survey's passes, listening time and energy among the months.
part of survey

spec fn have_axes_of(months: [Grid], whole: Grid) -> Bool {
  months.size == 12 and every month in months {
    month.winds == whole.winds and month.temperatures == whole.temperatures
  }
}

spec fn cell_at(totals: Grid, column: Int, row: Int) -> Cell {
  if 0 <= column < totals.columns.size and 0 <= row < totals.columns[column].size {
    totals.columns[column][row]
  } else {
    Cell {}
  }
}

spec data Amounts { passes: Int = 0, listening_micros: Int = 0, energy: Int = 0 }

// What one cell has in all the months together.
spec fn combined(months: [Grid], column: Int, row: Int) -> Amounts {
  Amounts {
    passes: months.sum(month => cell_at(month, column, row).passes),
    listening_micros: months.sum(month => cell_at(month, column, row).listening_micros),
    energy: months.sum(month => cell_at(month, column, row).energy),
  }
}

// Whether, in each cell, the months add up to the amounts for that cell's weather.
spec fn add_up_to(months: [Grid], whole: Grid, amounts: fn(Bin) -> Amounts) -> Bool {
  have_axes_of(months, whole) and every column in 0..whole.winds.bands {
    every row in 0..whole.temperatures.bands {
      combined(months, column, row) == amounts(whole.bin(column, row))
    }
  }
}

// In every cell, the months' passes, hours and energy add up to the whole survey's.
pub proof fn months_add_up(given: Survey, steps: Steps, offset: UtcOffset) {
  claim if given.tally(steps) returns some(whole)
      and given.by_month(whole.grid, offset) returns months {
    have_axes_of(months, whole.grid) and every column, cells in whole.grid.columns {
      every row, cell in cells {
        combined(months, column, row) == Amounts {
          passes: cell.passes,
          listening_micros: cell.listening_micros,
          energy: cell.energy,
        }
      }
    }
  }
}

// Returns twelve grids, January first. `whole` is this survey's tally, and gives them its axes.
pub fn Survey.by_month(self, whole: Grid, offset: UtcOffset) -> List<Grid> {
  spec times = @monitored_times()
  claim add_up_to(result, whole, bin => Amounts {
    passes: @detectors.sum(each => each.passes_in(bin, @weather)),
    listening_micros: @detectors.sum(each => each.micros_in(bin, @weather)),
    energy: @energy_in(bin, times),
  })

  var months = List.filled(12, whole.emptied())
  monitored = @monitored_weather()
  for at, period in monitored {
    invariant add_up_to(months, whole, bin => Amounts { energy: @energy_of(monitored[..at], bin) })

    // These periods merge all the detectors' runs, so they give the energy but not the hours.
    spread(edit months, period, offset, listeners: 0, watts: @turbine.watts(period.conditions.wind))
  }

  for done, detector in @detectors {
    invariant add_up_to(months, whole, bin => Amounts {
      passes: @detectors[..done].sum(each => each.passes_in(bin, @weather)),
      listening_micros: @detectors[..done].sum(each => each.micros_in(bin, @weather)),
      energy: @energy_of(monitored, bin),
    })

    add_listening(edit months, @weather_during(detector.running), offset)
    add_passes(edit months, detector, @weather, offset)
  }

  months
}

fn add_passes(edit months: List<Grid>, detector: Detector, timeline: Timeline, offset: UtcOffset) {
  proved require share_axes(months)
  claim have_gained(months, old months, bin => Amounts {
    passes: detector.passes_in(bin, timeline),
  })

  for at, pass in detector.passes {
    invariant have_gained(months, old months, bin => Amounts {
      passes: detector.passes[..at].count(
        each => listens_in(bin, each, detector.running, timeline)
      ),
    })

    if detector.running.has(pass) and timeline.at(pass) is some(conditions) {
      add_to(edit months, calendar.month_of(pass, offset), conditions, Cell { passes: 1 })
    }
  }
}

fn add_listening(edit months: List<Grid>, listened: [Period], offset: UtcOffset) {
  proved require share_axes(months)
  claim have_gained(months, old months, bin => Amounts {
    listening_micros: micros_of(listened, bin),
  })

  for at, period in listened {
    invariant have_gained(months, old months, bin => Amounts {
      listening_micros: micros_of(listened[..at], bin),
    })

    // Adding energy here would count it again for each detector that ran at the same time.
    spread(edit months, period, offset, listeners: 1, watts: 0)
  }
}

// Gives each month the listening time and the energy of its own part of a period.
fn spread(edit months: List<Grid>, period: Period, offset: UtcOffset, listeners: Int, watts: Int) {
  proved require share_axes(months)
  claim have_gained(months, old months, bin => Amounts {
    listening_micros: bin.only(period.conditions, listeners) * period.micros(),
    energy: bin.only(period.conditions, watts) * period.micros(),
  })

  parts = calendar.split(period.span, offset)
  for at, part in parts {
    spec done = parts[..at].sum(each => each.span.length().micros())

    invariant have_gained(months, old months, bin => Amounts {
      listening_micros: bin.only(period.conditions, listeners * done),
      energy: bin.only(period.conditions, watts * done),
    })

    micros = i128(part.span.length().micros())
    add_to(edit months, part.month, period.conditions, Cell {
      listening_micros: listeners * micros,
      energy: watts * micros,
    })
  }
}

fn add_to(
  edit months: List<Grid>,
  month: calendar.Month,
  conditions: weather.Conditions,
  more: Cell,
) {
  proved require share_axes(months)
  claim have_gained(months, old months, bin => Amounts {
    passes: bin.only(conditions, more.passes),
    listening_micros: bin.only(conditions, more.listening_micros),
    energy: bin.only(conditions, more.energy),
  })

  months[month].add(conditions, more)
}
