// Which month each moment is in. A month begins at noon on its first day, so no night is split.
import time
import ./running_time { Span, micros_per_hour }

// January is 0. The same month of different years is one Month.
pub type Month = Int where 0 <= it < 12

pub const months: [Month; 12] = [0, 1, 2, 3, 4, 5, 6, 7, 8, 9, 10, 11]

pub fn name(month: Month) -> Str { time.month_names[month] }

// How many hours the local clock is ahead of UTC.
pub type UtcOffset = Int where -12 <= it <= 14, "must be from -12 to 14"

const micros_per_day = 24 * micros_per_hour
const days_in_400_years = 146_097

data Position { month: Month, time_left: Duration }

fn position_of(moment: Moment, offset: UtcOffset) -> Position {
  claim result.time_left > 0s

  // On this clock, each day starts at local noon.
  micros = moment.micros() + (offset - 12) * micros_per_hour

  // That can take a moment outside the years that a Date has, but the calendar repeats.
  date = time.Date.from_day_number(micros.floor_div(micros_per_day).floor_mod(days_in_400_years))
  days_left = time.days_in_month(date.year, date.month) - date.day + 1
  Position {
    month: date.month - 1,
    time_left: 1us * (days_left * micros_per_day - micros.floor_mod(micros_per_day)),
  }
}

pub fn month_of(moment: Moment, offset: UtcOffset) -> Month { position_of(moment, offset).month }

pub data Part { month: Month, span: Span }

// Cuts a span wherever a month begins.
pub fn split(span: Span, offset: UtcOffset) -> List<Part> {
  // No time is lost, or counted twice.
  claim result.sum(part => part.span.length().micros()) == span.length().micros()

  var parts = List<Part>(), start = span.start
  while start < span.end {
    position = position_of(start, offset)
    end = min(start + position.time_left, span.end)
    parts.push(Part { month: position.month, span: Span { start, end } })
    start = end
  }

  parts
}
