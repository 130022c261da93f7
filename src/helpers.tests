// Short ways to write times in tests.
import ./schedule { Span }

pub fn minute(count: Int) -> Moment { Moment.epoch() + 1m * count }

pub fn minutes(start: Int, end: Int) -> Span { Span { start: minute(start), end: minute(end) } }
