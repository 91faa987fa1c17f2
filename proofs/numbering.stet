// The terms that only the proofs in numbering.stet use.

part of numbering

// The lowest place where two numbers have different digits.
spec fn differing_place(a: Int, b: Int) -> Int {
  require a >= 0, b >= 0, a != b
  claim result >= 0, digits.digit(a, result) != digits.digit(b, result)
  claim digits.drop_digits(max(a, b), result) > 0
  decreases a + b

  if a % 10 != b % 10 { 0 } else { 1 + differing_place(a / 10, b / 10) }
}
