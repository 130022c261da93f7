// Groups one detector's clicks into passes.

// The longest silence that a pass can have inside it.
pub type Gap = Duration where it >= 0s, "can't be negative"

spec fn follows_silence(clicks: [Moment], time: Moment, gap: Gap) -> Bool {
  every click in clicks { click >= time or time - click > gap }
}

// Returns the time of each pass's first click. The clicks may be in any order.
pub fn group(clicks: [Moment], gap: Gap) -> List<Moment> {
  // A pass starts at each click that follows a longer silence than the gap, and nowhere else.
  claim every start in result { clicks.has(start) and follows_silence(clicks, start, gap) }
  claim every click in clicks {
    if follows_silence(clicks, click, gap) { result.has(click) }
  }

  // No pass is listed twice, even if its clicks are.
  claim every i in 1..result.size { result[i - 1] < result[i] }

  // A detector that has no passes had no clicks at all.
  claim result.is_empty() == clicks.is_empty()

  sorted = clicks.sorted()
  var starts = List<Moment>()
  for at, click in sorted {
    invariant starts.is_empty() or (at > 0 and starts[starts.size - 1] <= sorted[at - 1])

    if at == 0 or click - sorted[at - 1] > gap { starts.push(click) }
  }

  starts
}
