// The lemmas for formats.stet and looped.stet.

part of formats

// What `text_byte` comes to in the next group and its separator, after `done` whole groups.
proof fn group_bytes(number: u64, groups: Groups, done: Int) {
  require done >= 0

  spec rest = digits.drop_digits(number, done * groups.size)
  spec first = done * (groups.size + 1)
  claim every after in first..first + groups.size {
    text_byte(number, groups, after) == '0' + digits.drop_digits(rest, after - first) % 10
  }

  claim text_byte(number, groups, first + groups.size) == groups.separator
  claim digits.drop_digits(rest, groups.size)
    == digits.drop_digits(number, (done + 1) * groups.size)

  prove every more in 0..=groups.size {
    digits.drop_digits(rest, more) == digits.drop_digits(number, done * groups.size + more)
  } by {
    digits.drops_add_up(number, done * groups.size, more)
  }
}

// Jobs need this, and can't import the front, where callers have it as `smaller_is_no_wider`.
pub proof fn widths_keep_order(format: Format, smaller: u64, number: u64) {
  require smaller <= number
  claim format.width(smaller) <= format.width(number)

  digits.drops_keep_order(smaller, number, digits.count(number))
  prove digits.count(smaller) <= digits.count(number)
}
