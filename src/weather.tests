import ./helpers { minute, minutes, reading_at }

fn Timeline.spans(self) -> List<Span> { @periods.map(period => period.span) }

test "a reading lasts until the next, but isn't stretched over a gap" {
  timeline = Timeline([reading_at(60, 3, 10), reading_at(0, 1, 10), reading_at(4, 2, 10)], 10m)
  expect timeline.spans() == [minutes(0, 4), minutes(4, 14), minutes(60, 70)]
  expect timeline.at(minute(4)) == Conditions { wind: 2, temperature: 10 }
  expect timeline.at(minute(each(-1, 14, 59, 70))) is none
}

test "a failed reading ends the one before it" {
  timeline = Timeline([reading_at(0, 1, 10), Reading { time: minute(5), conditions: none }], 10m)
  expect timeline.spans() == [minutes(0, 5)]
}

test "a repeated reading counts once, unless the two disagree" {
  expect Timeline([reading_at(0, 1, 10), reading_at(0, 1, 10)], 10m).spans() == [minutes(0, 10)]
  expect Timeline([reading_at(0, 1, 10), reading_at(0, 2, 10)], 10m) fails ConflictingReadings {
    ..,
  }
}

test "a span gets only its own part of each period" {
  timeline = Timeline([reading_at(0, 1, 10), reading_at(10, 2, 10), reading_at(30, 3, 10)], 10m)
  expect timeline.during(minutes(7, 32)).map(part => part.span)
    == [minutes(7, 10), minutes(10, 20), minutes(30, 32)]
  expect timeline.during(minutes(20, 30)).is_empty()
  expect timeline.during(minutes(5, 5)).is_empty()
}

fn is_sparse_at(times: [Int]) -> Bool {
  Timeline(times.map(time => reading_at(time, 1, 10)), 10m).is_sparse
}

test "readings are sparse if more than half of their spacings are longer than the interval" {
  expect not is_sparse_at([]) and not is_sparse_at([0])
  expect not is_sparse_at([0, 10]) and is_sparse_at([0, 11])
  expect not is_sparse_at([0, 10, 900]) and is_sparse_at([0, 1, 12, 23])
}

test "readings that are repeated or out of order are no more or less sparse" {
  expect is_sparse_at([60, 0, 60, 0, 60])
  expect not is_sparse_at([0, 20, 10, 30]) and not is_sparse_at([5, 5])
}

test "a failed reading counts toward the spacings" {
  failed = [10, 30].map(time => Reading { time: minute(time), conditions: none })
  expect Timeline(failed, 10m).is_sparse
  expect not Timeline(failed + [reading_at(0, 1, 10), reading_at(20, 1, 10)], 10m).is_sparse
}
