test "temperatures are rounded up to a hundredth" {
  expect temperature_text(27 * degree) == "27.00C"
  expect temperature_text(27 * degree + 1) == "27.01C"
  expect temperature_text(-1) == "0.00C"
  expect temperature_text(-degree / 2 - 1) == "-0.50C"
}

test "times are rounded down to a second" {
  expect time_text(999ms) == "0s"
  expect time_text(59.999s) == "59s"
  expect time_text(60s) == "1m 00s"
  expect time_text(25h + 2m + 3s) == "25h 02m 03s"
}
