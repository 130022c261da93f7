// Short ways to write times and weather in tests.
import ./running_time { Span }
import ./weather { Conditions, Reading, Temperature, Wind }

pub fn minute(count: Int) -> Moment { Moment.epoch() + 1m * count }

pub fn minutes(start: Int, end: Int) -> Span { Span { start: minute(start), end: minute(end) } }

pub fn reading_at(at: Int, wind: Wind, temperature: Temperature) -> Reading {
  Reading { time: minute(at), conditions: Conditions { wind, temperature } }
}
