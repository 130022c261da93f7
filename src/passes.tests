fn starts_ms(clicks_ms: [Int], gap: Gap = 1s) -> List<Int> {
  group(clicks_ms.map(ms => Moment.from_ms(ms)), gap).map(start => Int(start.ms()))
}

test "no clicks make no passes" { expect starts_ms([]) == [] }

test "only a silence longer than the gap ends a pass" {
  expect starts_ms([0, 1000]) == [0]
  expect starts_ms([0, 1001]) == [0, 1001]
}

test "a pass may last longer than the gap" { expect starts_ms([0, 900, 1800, 2700]) == [0] }

test "clicks may be unsorted or repeated" {
  expect starts_ms([5100, 100, 5000, 0, 5000]) == [0, 5000]
  expect starts_ms([7, 7, 8], gap: 0s) == [7, 8]
}
