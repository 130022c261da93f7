// Lemmas that tie listening time to the moments at which a detector ran, and terms for the proof
// that the months add up.
part of survey

spec fn Survey.has_consistent_totals(self, bin: Bin) -> Bool {
  micros = @detectors.sum(each => each.micros_in(bin, @weather))
  micros >= 0
    and (micros > 0) == @has_monitored(bin)
    and (micros > 0 or @detectors.sum(each => each.passes_in(bin, @weather)) == 0)
}

proof fn monitoring_takes_time(given: Survey, bin: Bin) {
  claim given.has_consistent_totals(bin)

  prove every each in given.detectors {
    micros = each.micros_in(bin, given.weather)
    micros >= 0 and (micros > 0) == ever_listens_in(bin, each.running, given.weather)
  } by {
    listening_takes_time(bin, each.running, given.weather)
  }
}

proof fn listening_takes_time(bin: Bin, running: RunningTime, timeline: Timeline) {
  spec total = timeline.integral(running.spans, seen => bin.only(seen, 1))
  claim total >= 0 and (total > 0) == ever_listens_in(bin, running, timeline)

  // Two spans that overlap both have the later of their starts.
  prove every span in running.spans {
    every period in timeline.periods {
      if bin.has(period.conditions) and period.span.overlap(span) > 0 {
        listens_in(bin, max(span.start, period.span.start), running, timeline)
      }
    }
  }

  prove every span in running.spans {
    micros =
      timeline.periods.sum(period => bin.only(period.conditions, 1) * period.span.overlap(span))
    micros >= 0
      and (micros > 0) == any period in timeline.periods {
        bin.has(period.conditions) and period.span.overlap(span) > 0
      }
  }
}

// Whether, in each cell, the months together have gained the amounts for that cell's weather.
spec fn have_gained(months: [Grid], before: [Grid], gain: fn(Bin) -> Amounts) -> Bool {
  before.size == 12
    and have_axes_of(months, before[0])
    and every column in 0..before[0].winds.bands {
      every row in 0..before[0].temperatures.bands {
        (was, more) = (combined(before, column, row), gain(before[0].bin(column, row)))
        combined(months, column, row) == Amounts {
          passes: was.passes + more.passes,
          listening_micros: was.listening_micros + more.listening_micros,
          energy: was.energy + more.energy,
        }
      }
    }
}

spec fn share_axes(months: [Grid]) -> Bool { months.size == 12 and have_axes_of(months, months[0]) }
