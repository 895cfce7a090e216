import ./measurements { Force }
import ./plane { unit }

test quantity {
  0                       => "0"
  -1                      => "-0.000001"
  1_500_000               => "1.5"
  100 * unit              => "100"
  -100_000_000 * unit + 1 => "-99999999.999999"
}

test "a quantity reads back exactly" (force: Force) {
  expect decimal.read(quantity(force), places) == force
}
