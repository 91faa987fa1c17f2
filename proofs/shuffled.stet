// The lemmas for shuffled.stet.

part of shuffled

// The table's last row also does for no groups, and for any that are larger than a field.
proof fn table_has_picks(groups: Groups?) {
  spec row = text_picks[min(groups?.size else max_field, max_field) - 1]
  claim every i, pick in row { pick == text_pick(groups, max_field - 1 - i) }
}

// The three blocks that `write` stores put each digit where its pick looks for it.
proof fn source_is_right(
  source: Source,
  low: u64,
  middle: u64,
  high: u64,
  marks: u64,
  number: u64,
  groups: Groups?,
  fill: u8,
) {
  require digits.has_digits(low, number, 8, 0)
  require digits.has_digits(middle, digits.drop_digits(number, 8), 8, 0)
  require digits.has_digits(high, digits.drop_digits(number, 16), 4, 0)
  require has_marks(marks, groups, fill)
  require every k in 0..8 { source[k] == byte_of(high | marks, k) }
  require every k in 0..8 { source[8 + k] == byte_of(middle | digits.zeros, k) }
  require every k in 0..8 { source[16 + k] == byte_of(low | digits.zeros, k) }
  claim is_source(source, number, groups, fill)

  digits.or_goes_by_bytes(high, marks)
  digits.digits_after_drop(number, 8)
  digits.digits_after_drop(number, 16)
  prove every place in 0..8 {
    source[last_digit_pick - place] == '0' + digits.digit(number, place)
  }

  prove every place in 0..8 { source[15 - place] == '0' + digits.digit(number, 8 + place) }
  prove every place in 0..4 { source[7 - place] == '0' + digits.digit(number, 16 + place) }
}

proof fn picks_are_right(source: Source, number: u64, groups: Groups?, fill: u8) {
  require is_source(source, number, groups, fill)
  claim every after in 0..max_field {
    source[text_pick(groups, after)] == text_byte(number, groups, after)
  }

  digits.none_past_count(number)
}
