test "amounts are rounded to what a reader needs" {
  expect [0.0, 0.00012345, 1.5, 12.34, 99.99, 12345.6].map(rounded)
    == ["0", "0.000123", "1.5", "12.3", "100", "12,346"]
  expect energy(3_600_000_000_000) == "1 kWh"
  expect energy(9_000_000_000_000_000) == "2.5 MWh"
}
