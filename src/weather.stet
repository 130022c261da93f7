// What the weather was at each moment, as far as the readings say.
part proofs/weather

import ./running_time { Span }

// Exact decimals put a reading that's on a cell's edge in the right cell.
pub type Measure = Decimal(3)

pub fn show(value: Measure) -> Text { value.text().without_trailing_zeros() }

// These ranges take in the world records, and leave out loggers' codes such as -99 and 9999.
pub type Wind = Measure where 0 <= it <= 120          // m/s
pub type Temperature = Measure where -90 <= it <= 60  // °C

pub data Conditions { wind: Wind, temperature: Temperature }

// A reading has no conditions if a sensor failed.
pub data Reading { time: Moment, conditions: Conditions? }

// The longest time that one reading stands for.
pub type Interval = Duration where it > 0s, "must be more than 0s"

pub data Period { span: Span, conditions: Conditions }

pub type Timeline {
  pub readonly periods: List<Period>,
  pub readonly is_sparse: Bool,  // most of the readings were further apart than the interval
}
  // No moment has two kinds of weather.
  claim are_in_order(@periods)

spec fn are_in_order(periods: [Period]) -> Bool {
  every later in 0..periods.size {
    every earlier in 0..later { periods[earlier].span.end <= periods[later].span.start }
  }
}

pub spec fn Period.says(self, time: Moment, conditions: Conditions) -> Bool {
  @span.has(time) and @conditions == conditions
}

// Whether these periods have this weather at this moment.
pub spec fn say(periods: [Period], time: Moment, conditions: Conditions) -> Bool {
  any period in periods { period.says(time, conditions) }
}

// Whether this is the latest reading at that moment, and isn't too old.
spec fn Reading.is_current(self, time: Moment, readings: [Reading], interval: Interval) -> Bool {
  @time <= time < @time + interval and every other in readings { not (@time < other.time <= time) }
}

spec fn agree(readings: [Reading]) -> Bool {
  every one in readings {
    every other in readings { one.time != other.time or one == other }
  }
}

pub data ConflictingReadings { time: Moment }

// Each reading lasts until the next one or the end of its interval, whichever comes first.
pub fn Timeline.new(readings: [Reading], interval: Interval) -> Timeline {
  claim succeeds == agree(readings)

  // The weather at each moment is that of the current reading, and is unknown if there's none.
  claim if succeeds {
    every time: Moment {
      every conditions: Conditions {
        say(result.periods, time, conditions) == any reading in readings {
          reading.is_current(time, readings, interval) and reading.conditions == conditions
        }
      }
    }
  }

  claim if succeeds {
    any times: List<Moment> {
      are_times_of(times, readings) and result.is_sparse == most_exceed(spacings(times), interval)
    }
  }

  sorted = readings.sorted_by(reading => reading.time)
  var periods = List<Period>()
  for at, reading in sorted {
    invariant at == sorted.size or every period in periods { period.span.end <= sorted[at].time }
    invariant every earlier in 0..at {
      every later in earlier..min(at + 1, sorted.size) {
        sorted[earlier].time != sorted[later].time or sorted[earlier] == sorted[later]
      }
    }

    invariant every time: Moment {
      every conditions: Conditions {
        say(periods, time, conditions)
          == ((at == sorted.size or time < sorted[at].time) and any each in sorted {
            each.is_current(time, sorted, interval) and each.conditions == conditions
          })
      }
    }

    var end = reading.time + interval
    if sorted.get(at + 1) is some(next) {
      if next == reading { continue }
      if next.time == reading.time { fail ConflictingReadings { time: reading.time } }
      end = min(end, next.time)
    }

    if reading.conditions is some(conditions) {
      periods.push(Period { span: Span { start: reading.time, end }, conditions })
    }
  }

  Timeline { periods, is_sparse: are_sparse(distinct_times(sorted), interval) }
}

// Whether these are the readings' distinct times, in order. A reading that lacks a value counts,
// since it still shows how often the logger wrote.
spec fn are_times_of(times: [Moment], readings: [Reading]) -> Bool {
  (every time: Moment {
    times.has(time) == any reading in readings { reading.time == time }
  }) and every at in 1..times.size { times[at - 1] < times[at] }
}

fn distinct_times(sorted: [Reading]) -> List<Moment> {
  proved require sorted.map(reading => reading.time).is_sorted()
  claim are_times_of(result, sorted)

  var times = sorted.map(reading => reading.time)
  times.dedup()
  times
}

spec fn spacings(times: [Moment]) -> [Duration] {
  range_list(1, times.size).map(at => times[at] - times[at - 1])
}

spec fn most_exceed(lengths: [Duration], limit: Duration) -> Bool {
  2 * lengths.count(length => length > limit) > lengths.size
}

fn are_sparse(times: [Moment], interval: Interval) -> Bool {
  claim result == most_exceed(spacings(times), interval)

  // A logger that's always too slow never goes unnoticed, and one that keeps up is never blamed.
  claim if times.size > 1 and every at in 1..times.size { times[at] - times[at - 1] > interval } {
    result
  }

  claim if every at in 1..times.size { times[at] - times[at - 1] <= interval } { not result }

  var long = 0, short = 0
  for at in 1..times.size {
    invariant long == spacings(times)[..at - 1].count(spacing => spacing > interval)
    invariant long + short == at - 1

    if times[at] - times[at - 1] > interval { long += 1 } else { short += 1 }
  }

  long > short
}

pub spec fn Timeline.knows(self, time: Moment) -> Bool {
  any period in @periods { period.span.has(time) }
}

pub fn Timeline.at(self, time: Moment) -> Conditions? {
  claim every period in @periods {
    if period.span.has(time) { result == period.conditions }
  }

  claim if result is not none {
    any period in @periods { period.span.has(time) }
  }

  period = try @periods.get(@periods.partition_point(each => each.span.end <= time))
  if period.span.has(time) { period.conditions } else { none }
}

pub spec fn Period.micros(self) -> Int { @span.end.micros() - @span.start.micros() }

// Whether each part is what the span has of one period, from `first` on, and it has no more.
spec fn are_parts(parts: [Period], span: Span, periods: [Period], first: Int) -> Bool {
  0 <= first
    and first + parts.size <= periods.size
    and (every period in periods[..first] { period.span.overlap(span) == 0 })
    and (every period in periods[first + parts.size..] { period.span.overlap(span) == 0 })
    and every at, part in parts {
      part.conditions == periods[first + at].conditions
        and part.micros() == periods[first + at].span.overlap(span)
    }
}

// Returns the parts of the span for which the weather is known.
pub fn Timeline.during(self, span: Span) -> List<Period> {
  claim any first: Size { are_parts(result, span, @periods, first) }

  first = @periods.partition_point(period => period.span.end <= span.start)
  var parts = List<Period>()
  for period in @periods[first..] {
    start = max(period.span.start, span.start)
    if start >= span.end { break }
    parts.push(Period { ..period, span: Span { start, end: min(period.span.end, span.end) } })
  }

  parts
}

// Adds up a rate that depends on the weather, over each microsecond of the spans that has weather.
pub spec fn Timeline.integral(self, spans: [Span], rate: fn(Conditions) -> Int) -> Int {
  spans.sum(span => @periods.sum(period => rate(period.conditions) * period.span.overlap(span)))
}

// The same, over whole periods.
pub spec fn amount_in(periods: [Period], rate: fn(Conditions) -> Int) -> Int {
  periods.sum(period => rate(period.conditions) * period.micros())
}
