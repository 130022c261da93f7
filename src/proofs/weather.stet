// Lemmas about adding up the parts that `Timeline.during` returns.
part of weather

// Cutting spans into parts neither loses time nor counts any twice.
pub proof fn parts_add_up(timeline: Timeline, spans: [Span], rate: fn(Conditions) -> Int) {
  require every span in spans { timeline.during(span) returns _ }
  claim amount_in(spans.flat_map(span => timeline.during(span)), rate)
    == timeline.integral(spans, rate)

  if spans.last() is some(last) {
    parts_add_up(timeline, spans[..spans.size - 1], rate)
    parts = timeline.during(last)
    prove every first: Size {
      if are_parts(parts, last, timeline.periods, first) {
        amount_in(parts, rate)
          == timeline.periods.sum(period => rate(period.conditions) * period.span.overlap(last))
      }
    } by {
      one_span_adds_up(parts, last, timeline.periods, first, rate)
    }
  }
}

proof fn one_span_adds_up(
  parts: [Period],
  span: Span,
  periods: [Period],
  first: Int,
  rate: fn(Conditions) -> Int,
) {
  require are_parts(parts, span, periods, first)
  claim amount_in(parts, rate)
    == periods.sum(period => rate(period.conditions) * period.span.overlap(span))

  if periods.size > first + parts.size {
    one_span_adds_up(parts, span, periods[..periods.size - 1], first, rate)
  } else if parts.size > 0 {
    one_span_adds_up(parts[..parts.size - 1], span, periods[..periods.size - 1], first, rate)
  }
}
