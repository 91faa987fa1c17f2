// The slow, obvious way to format a number, which the tests compare the package with. It calls
// nothing of the package's.

// A number's digits, by repeated division by ten.
pub fn decimal(number: u64) -> List<u8> {
  var text = List<u8>(), rest = number
  loop {
    text.insert(0, '0' + u8(rest % 10))
    rest /= 10
    if rest == 0 { return text }
  }
}

// Zero, the largest value, and each power of ten or of two with the numbers on either side.
pub fn edge_numbers() -> List<u64> {
  var numbers: List<u64> = [u64.max_value() - 1, u64.max_value()]
  powers = List.filled_by(20, n => u64(10).pow(n)) + List.filled_by(64, n => u64(1) << n)
  for power in powers { numbers.extend([power - 1, power, power + 1]) }
  numbers
}

// The choices that a caller makes for a format. A `group_size` of 0 means no groups.
pub data Style { min_digits: u8, group_size: u8, separator: u8, fill: u8, is_left_aligned: Bool }

// A number's text, before it's placed in a field.
pub fn text(style: Style, number: u64) -> List<u8> {
  var padded = decimal(number)
  while padded.size < style.min_digits { padded.insert(0, '0') }

  var grouped = List<u8>(), in_group = 0
  for digit in reverse padded {
    if style.group_size > 0 and in_group == style.group_size {
      grouped.insert(0, style.separator)
      in_group = 0
    }

    grouped.insert(0, digit)
    in_group += 1
  }

  grouped
}

// What a field of this size should hold, or none if the number should be refused.
pub fn field(style: Style, number: u64, size: Size) -> List<u8>? {
  filled_out(style, text(style, number), size)
}

// The same for a number's text or a word, as it stands.
pub fn filled_out(style: Style, shown: [u8], size: Size) -> List<u8>? {
  var bytes = copy shown
  if bytes.size > size { return none }
  while bytes.size < size {
    if style.is_left_aligned { bytes.push(style.fill) } else { bytes.insert(0, style.fill) }
  }

  bytes
}

pub fn has_digit(bytes: [u8]) -> Bool { "0123456789".bytes.any(digit => bytes.has(digit)) }

// Each sheet's serials, with none for a spare. They're dealt out one at a time, as a clerk would,
// and not worked out. A `book_size` of 0 means across.
pub fn sheets(first: u64, count: Size, positions: Size, book_size: Size) -> List<List<u64?>> {
  var depth = 0
  while depth * positions < count { depth += max(book_size, 1) }

  spare: u64? = none
  var dealt = List.filled(min(depth, count), List.filled(positions, spare))
  var sheet = 0, position = 0
  for done in 0..count {
    dealt[sheet][position] = first + u64(done)
    if book_size == 0 {
      position += 1
      if position == positions { (sheet, position) = (sheet + 1, 0) }
    } else {
      sheet += 1
      if sheet == depth { (sheet, position) = (0, position + 1) }
    }
  }

  dealt
}
