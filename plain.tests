// The slow, obvious way to format a number, which the tests compare the package with. It calls
// nothing of the package's.

// A number's digits, by repeated division by ten.
pub fn decimal(number: u64) -> List<u8> {
  var text = List<u8>(), rest = number
  loop {
    text.insert(0, '0' + u8(rest % 10))
    rest /= 10
    if rest == 0 { return text }
  }
}

// Zero, the largest value, and each power of ten or of two with the numbers on either side.
pub fn edge_numbers() -> List<u64> {
  var numbers: List<u64> = [u64.max_value() - 1, u64.max_value()]
  powers = List.filled_by(20, n => u64(10).pow(n)) + List.filled_by(64, n => u64(1) << n)
  for power in powers { numbers.extend([power - 1, power, power + 1]) }
  numbers
}
