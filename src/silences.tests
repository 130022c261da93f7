import ./helpers { minute }

test "a silence is long from a microsecond over 100 h of running time, on either side of a click" {
  (click, over) = (minute(0), 100h + 1us)
  expect long([click], RunningTime([Span { start: click - 100h, end: click + 100h }])).is_empty()
  expect long([click], RunningTime([Span { start: click - over, end: click + over }]))
    == [Span { start: earliest, end: click }, Span { start: click, end: latest }]
}
