import ./plane { unit }

test quantity {
  0                       => "0"
  -1                      => "-0.000001"
  1_500_000               => "1.5"
  100 * unit              => "100"
  -100_000_000 * unit + 1 => "-99999999.999999"
}

test "a quantity reads back exactly" (force: Force) {
  expect decimal.read(quantity(force), places) == force
}

test "any slope fits in its word, and reads back to nine digits" (bits: u64) {
  value = F64.from_bits(bits)
  word = slope(value)
  if 1e-300 < value.abs() < 1e300 {
    expect ((word.to_float() else panic("it's a number")) / value - 1.0).abs() <= 5.1e-9
  }
}

test "the longest slope fits in its word" {
  expect slope(-1.234567891e-300) == "-1.23456789e-300"
  expect slope(-0.0001234567891) == "-0.000123456789"
}
