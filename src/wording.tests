test "any slope fits in its word, and reads back to nine digits" (bits: u64) {
  value = F64.from_bits(bits)
  word = slope(value)
  if 1e-300 < value.abs() < 1e300 {
    expect ((word.to_float() else panic("it's a number")) / value - 1.0).abs() <= 5.1e-9
  }
}

test "the longest slope fits in its word" {
  expect slope(-1.234567891e-300) == "-1.23456789e-300"
  expect slope(-0.0001234567891) == "-0.000123456789"
}
