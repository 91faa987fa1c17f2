import ./plain

test count {
  0                          => 1
  9                          => 1
  10                         => 2
  9_999_999_999_999_999_999  => 19
  10_000_000_000_000_000_000 => 20
  18_446_744_073_709_551_615 => 20
}

test "the count is right on either side of every power of ten and of two" {
  for number in plain.edge_numbers() { expect count(number) == plain.decimal(number).size }
}
