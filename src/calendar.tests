fn at(text: Str) -> Moment { time.parse(text) else panic("it's a valid time") }

fn name_at(text: Str, offset: UtcOffset) -> Text { name(month_of(at(text), offset)) }

test name_at {
  "2026-09-01T00:00:00Z", 0         => "August"
  "2026-09-01T11:59:59.999999Z", 0  => "August"
  "2026-09-01T12:00:00Z", 0         => "September"
  "2026-09-01T16:59:59.999999Z", -5 => "August"
  "2026-09-01T17:00:00Z", -5        => "September"
  "2026-08-31T22:00:00Z", 14        => "September"
  "2026-09-01T23:59:59Z", -12       => "August"
  "2028-02-29T21:59:59Z", 14        => "February"
  "2100-02-28T22:00:00Z", 14        => "March"
  "0000-01-01T00:00:00Z", 0         => "December"
  "9999-12-31T23:59:59Z", 14        => "January"
}

test "any month begins at local noon on its first day" (
  year: time.Year,
  month: Month,
  offset: UtcOffset,
) {
  noon = time.Date { year, month: month + 1, day: 1 }.start_of_day() + 12h - 1h * offset
  previous = (month + 11) % 12
  expect month_of(noon - 1us, offset) == previous and month_of(noon, offset) == month
  expect split(Span { start: noon - 24h * 28, end: noon + 1us }, offset) == [
    Part { month: previous, span: Span { start: noon - 24h * 28, end: noon } },
    Part { month, span: Span { start: noon, end: noon + 1us } },
  ]
}

test "a span that ends as a month begins has no part in it" {
  winter = Span { start: at("2027-12-31T12:00:00Z"), end: at("2028-03-01T12:00:00Z") }
  expect split(winter, 0).map(part => "{name(part.month)} {part.span.length().seconds() / 86_400}")
    == ["December 1", "January 31", "February 29"]
}
