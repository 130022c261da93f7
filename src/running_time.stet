// The times when something was running.

// A span includes its start and not its end, so spans that touch share no moment.
pub data Span { start: Moment, end: Moment } where start <= end

pub fn Span.has(self, time: Moment) -> Bool { @start <= time < @end }

pub fn Span.length(self) -> Duration { @end - @start }

pub fn total_micros(spans: [Span]) -> Int { spans.sum(span => span.length().micros()) }

pub const micros_per_hour = 3_600_000_000

pub fn to_hours(micros: i128) -> F64 { F64(micros) / F64(micros_per_hour) }

// The number of microseconds that are in both spans.
pub spec fn Span.overlap(self, other: Span) -> Int {
  max(min(@end, other.end).micros() - max(@start, other.start).micros(), 0)
}

spec fn are_apart(spans: [Span]) -> Bool {
  every later in 0..spans.size {
    every earlier in 0..later { spans[earlier].end < spans[later].start }
  }
}

pub spec fn covers(spans: [Span], time: Moment) -> Bool {
  any span in spans { span.has(time) }
}

pub type RunningTime { pub readonly spans: List<Span> }
  // No moment is in two spans, so adding up their lengths counts no time twice.
  claim are_apart(@spans)

  // There are spans only if something really ran.
  claim every span in @spans { span.start < span.end }

// Merges runs that may overlap, repeat or be out of order.
pub fn RunningTime.new(runs: [Span]) -> RunningTime {
  claim every time: Moment { covers(result.spans, time) == covers(runs, time) }

  sorted = runs.sorted_by(run => run.start)
  var spans = List<Span>()
  for at, run in sorted {
    invariant every time: Moment { covers(spans, time) == covers(sorted[..at], time) }

    // With this, the prover needs no long search for `merge_last`'s order.
    invariant spans.is_empty() or (at > 0 and spans[spans.size - 1].start <= sorted[at - 1].start)

    if run.start < run.end { merge_last(edit spans, run) }
  }

  RunningTime { spans }
}

fn merge_last(edit spans: List<Span>, run: Span) {
  proved require are_apart(spans)
  proved require spans.is_empty() or spans[spans.size - 1].start <= run.start
  claim are_apart(spans)
  claim not spans.is_empty() and spans[spans.size - 1].start <= run.start
  claim every time: Moment {
    covers(spans, time) == (covers(old spans, time) or run.has(time))
  }

  if spans.last() is some(last) and run.start <= last.end {
    spans[spans.size - 1] = Span { start: last.start, end: max(last.end, run.end) }
  } else {
    spans.push(run)
  }
}

pub fn RunningTime.has(self, time: Moment) -> Bool {
  claim result == covers(@spans, time)

  started = @spans.partition_point(span => span.start <= time)
  started > 0 and @spans[started - 1].has(time)
}

// The running time that's inside the window.
pub spec fn RunningTime.micros_in(self, window: Span) -> Int {
  claim result <= window.length().micros() by { overlaps_fit(@spans, window) }

  @spans.sum(span => span.overlap(window))
}

// Spans that are apart have no more of a window than there is before the last of them ends.
proof fn overlaps_fit(spans: [Span], window: Span) {
  require are_apart(spans)
  claim if spans.last() is some(last) {
    spans.sum(span => span.overlap(window))
      <= max(min(last.end, window.end).micros() - window.start.micros(), 0)
  }

  if not spans.is_empty() { overlaps_fit(spans[..spans.size - 1], window) }
}

// Returns the parts of the window in which it was running.
pub fn RunningTime.during(self, window: Span) -> List<Span> {
  claim result.sum(part => part.length().micros()) == @micros_in(window)

  first = @spans.partition_point(span => span.end <= window.start)
  var parts = List<Span>()
  for span in @spans[first..] {
    start = max(span.start, window.start)
    if start >= window.end { break }
    parts.push(Span { start, end: min(span.end, window.end) })
  }

  parts
}
