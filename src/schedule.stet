// The times when something was running.

// A span includes its start and not its end, so spans that touch share no moment.
pub data Span { start: Moment, end: Moment } where start <= end

pub fn Span.has(self, time: Moment) -> Bool { @start <= time < @end }

pub fn Span.length(self) -> Duration { @end - @start }

// The number of microseconds that are in both spans.
pub spec fn Span.overlap(self, other: Span) -> Int {
  max(min(@end, other.end).micros() - max(@start, other.start).micros(), 0)
}

spec fn are_apart(spans: [Span]) -> Bool {
  every later in 0..spans.size {
    every earlier in 0..later { spans[earlier].end < spans[later].start }
  }
}

pub spec fn covers(spans: [Span], time: Moment) -> Bool {
  any span in spans { span.has(time) }
}

pub type Schedule { pub readonly spans: List<Span> }
  // No moment is in two spans, so adding up their lengths counts no time twice.
  claim are_apart(@spans)

  // There are spans only if something really ran.
  claim every span in @spans { span.start < span.end }

// Merges runs that may overlap, repeat or be out of order.
pub fn Schedule.new(runs: [Span]) -> Schedule {
  claim every time: Moment { covers(result.spans, time) == covers(runs, time) }

  sorted = runs.sorted_by(run => run.start)
  var spans = List<Span>()
  for at, run in sorted {
    invariant every time: Moment { covers(spans, time) == covers(sorted[..at], time) }

    // With this, the prover needs no long search for `merge_last`'s order.
    invariant spans.is_empty() or (at > 0 and spans[spans.size - 1].start <= sorted[at - 1].start)

    if run.start < run.end { merge_last(edit spans, run) }
  }

  Schedule { spans }
}

fn merge_last(edit spans: List<Span>, run: Span) {
  proved require are_apart(spans)
  proved require spans.is_empty() or spans[spans.size - 1].start <= run.start
  claim are_apart(spans)
  claim not spans.is_empty() and spans[spans.size - 1].start <= run.start
  claim every time: Moment {
    covers(spans, time) == (covers(old spans, time) or run.has(time))
  }

  if spans.last() is some(last) and run.start <= last.end {
    spans[spans.size - 1] = Span { start: last.start, end: max(last.end, run.end) }
  } else {
    spans.push(run)
  }
}

pub fn Schedule.has(self, time: Moment) -> Bool {
  claim result == covers(@spans, time)

  started = @spans.partition_point(span => span.start <= time)
  started > 0 and @spans[started - 1].has(time)
}
