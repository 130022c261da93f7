import ./sample_grid { kwh }

test "amounts are rounded to what a reader needs" {
  expect [0.0, 0.00012345, 1.5, 12.34, 99.99, 12345.6].map(rounded)
    == ["0", "0.000123", "1.5", "12.3", "100", "12,346"]
  expect energy(kwh(1)) == "1 kWh"
  expect energy(kwh(2500)) == "2.5 MWh"
}
