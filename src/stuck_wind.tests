import ./helpers { minutes }
import ./sample_grid { weather_of }

test "wind is stuck from a microsecond over 24 h of monitored time, whatever the temperature" {
  day = Period { span: minutes(0, 24 * 60), conditions: weather_of(4, 15) }
  later = day.span.end + 48h
  instant = Period { span: Span { start: later, end: later + 1us }, conditions: weather_of(4, 9) }
  expect stretches([day]).is_empty()
  expect stretches([day, instant]) == [Stretch { wind: 4, times: [day.span, instant.span] }]
}
