// Finds where one detector ran for so long without a click that some may be missing.
import ./running_time { RunningTime, Span }

const limit = 100h

// These are the ends of a Moment's range.
const earliest = Moment.epoch() - 1us * (1 << 59)
const latest = Moment.epoch() + 1us * (1 << 59)

// Whether this is all the time before the first click, between two neighbors, or after the last.
spec fn is_silence(span: Span, clicks: [Moment]) -> Bool {
  not clicks.is_empty()
    and (span.start == earliest or clicks.has(span.start))
    and (span.end == latest or clicks.has(span.end))
    and every click in clicks { click <= span.start or span.end <= click }
}

spec fn is_long(span: Span, running: RunningTime) -> Bool {
  claim if result { span.length() > 100h }

  running.micros_in(span) > 100h.micros()
}

// The clicks may be in any order.
pub fn long(clicks: [Moment], running: RunningTime) -> List<Span> {
  // It finds just the silences that have more than 100 h of running time.
  claim every span: Span {
    result.has(span) == (is_silence(span, clicks) and is_long(span, running))
  }

  // They're in time order, and none is listed twice.
  claim every at in 1..result.size { result[at - 1].start < result[at].start }

  if clicks.is_empty() { return [] }
  long_between([earliest] + clicks.sorted() + [latest], running)
}

spec fn joins_neighbors(span: Span, bounds: [Moment]) -> Bool {
  bounds.has(span.start)
    and bounds.has(span.end)
    and every bound in bounds { bound <= span.start or span.end <= bound }
}

fn long_between(bounds: [Moment], running: RunningTime) -> List<Span> {
  proved require bounds.is_sorted() and not bounds.is_empty()
  claim every span: Span {
    result.has(span) == (joins_neighbors(span, bounds) and is_long(span, running))
  }

  claim every at in 1..result.size { result[at - 1].start < result[at].start }

  var found = List<Span>()
  for at in 1..bounds.size {
    invariant every span: Span {
      found.has(span)
        == (joins_neighbors(span, bounds)
          and is_long(span, running)
          and span.start < bounds[at - 1])
    }

    silence = Span { start: bounds[at - 1], end: bounds[at] }
    if exceeds_limit(silence, running) { found.push(silence) }
  }

  found
}

fn exceeds_limit(span: Span, running: RunningTime) -> Bool {
  claim result == is_long(span, running)

  // Nearly every silence is too short to be worth looking up in the runs.
  span.length() > limit and running_time.total_micros(running.during(span)) > limit.micros()
}
