// The lemmas for blocks.stet. The first few are about making a layout. The rest follow a write:
// each block's digits are spread to their places, ORed into a template, and rotated for a store.

part of blocks

// How a template takes its last bytes from the text, and the others from the fill.
proof fn mask_chooses(outside: u64, inside: u64, count: Int) {
  require 0 <= count <= 8
  claim every place in 0..8 {
    byte_at(outside ^ ((inside ^ outside) & last_bytes[count]), place)
      == byte_at(if place < count { inside } else { outside }, place)
  }
}

proof fn masks_are_placed(first: Int, second: Int) {
  require 0 <= first <= second <= 8
  claim covers(last_bytes[first], 0, first)
  claim covers(last_bytes[second] & ~last_bytes[min(first + 1, 8)], first + 1, second)
}

// A block of zeros, with the one at `place` turned into a separator.
spec fn marked(block: u64, separator: u8, place: Int) -> u64 {
  if 0 <= place < 8 { block ^ (u64('0' ^ separator) <<% (56 - place * 8)) } else { block }
}

proof fn marks_are_placed(separator: u8, first: Int, second: Int) {
  require 0 <= first <= second <= 8, first < second or first == 8
  claim every place in 0..8 {
    byte_at(marked(marked(digits.zeros, separator, first), separator, second), place)
      == if place == first or place == second { separator } else { '0' }
  }
}

spec fn is_separator(groups: Groups?, after: Int) -> Bool {
  groups is some(g) and after % (g.size + 1) == g.size
}

// Which digit has `after` bytes to its right, if that isn't a separator.
spec fn digit_place(groups: Groups?, after: Int) -> Int {
  if groups is some(g) { after - after / (g.size + 1) } else { after }
}

// Whether a block of a number's text has each of its digits in place, and nothing else.
spec fn has_spread_digits(values: u64, number: u64, groups: Groups?, block: Int) -> Bool {
  every place in 0..8 {
    byte_at(values, place)
      == if is_separator(groups, block * 8 + place) {
        0
      } else {
        digits.digit(number, digit_place(groups, block * 8 + place))
      }
  }
}

// Where a block's digits come from. Its second separator is so far left that no digit of a short
// number has to move twice.
proof fn digit_places(groups: Groups?, block: Int) {
  require group_size(groups) >= 3, 0 <= block < 2

  spec first = first_separator(groups, block)
  spec second = second_separator(groups, block)
  claim first >= carried_by(groups)
  claim every place in 0..8 {
    is_separator(groups, block * 8 + place) == (place == first or place == second)
  }

  claim every place in 0..8 {
    digit_place(groups, block * 8 + place)
      == block * (8 - carried_by(groups)) + place - Int(place > first) - Int(place > second)
  }

  claim second >= if block == 0 { 7 } else { carried_by(groups) + 5 }
}

proof fn spread_moves_bytes(spread: Spread, values: u64, first: Int, second: Int) {
  require first >= 0, covers(spread.staying, 0, first), covers(spread.moved, first + 1, second)
  claim every place in 0..8 {
    byte_at(spread.apply(values), place)
      == if place < first {
        byte_at(values, place)
      } else if first < place < second {
        byte_at(values, place - 1)
      } else {
        0
      }
  }

  spec kept = values & spread.staying
  spec moved = (values >> 8) & spread.moved
  digits.or_goes_by_bytes(kept, moved)
  mask_keeps(values, spread.staying, 0, first)
  mask_keeps(values >> 8, spread.moved, first + 1, second)
  prove every place in 1..8 { byte_at(values >> 8, place) == byte_at(values, place - 1) }
}

proof fn mask_keeps(block: u64, mask: u64, from: Int, to: Int) {
  require covers(mask, from, to)
  claim every place in 0..8 {
    byte_at(block & mask, place) == if from <= place < to { byte_at(block, place) } else { 0 }
  }

  prove every place in 0..8 {
    byte_at(block & mask, place) == byte_at(block, place) & byte_at(mask, place)
  }
}

proof fn last_block_is_spread(spread: Spread, low: u64, number: u64, groups: Groups?) {
  require group_size(groups) >= 3, is_spread(spread, groups, 0)
  require digits.has_digits(low, number, 8, 0)
  claim has_spread_digits(spread.apply(low), number, groups, 0)

  spread_moves_bytes(spread, low, first_separator(groups, 0), second_separator(groups, 0))
}

// Multiplying by `carry` leaves the digits that don't fit in block 0.
proof fn carry_keeps_digits(low: u64, number: u64, carried: Carried) {
  require digits.has_digits(low, number, 8, 0)
  claim digits.has_digits(
    low *% (0 -% last_bytes[carried]),
    digits.drop_digits(number, 8 - carried),
    carried,
    0,
  )

  digits.digits_after_drop(number, 8 - carried)
}

proof fn first_block_is_spread(spread: Spread, kept: u64, next: u64, number: u64, groups: Groups?) {
  spec carried = carried_by(groups)

  require group_size(groups) >= 3, is_spread(spread, groups, 1), number < digits.short_limit
  require digits.has_digits(kept, digits.drop_digits(number, 8 - carried), carried, 0)
  require digits.has_digits(next, digits.drop_digits(number, 8), 4, carried)

  claim has_spread_digits(spread.apply(kept | next), number, groups, 1)

  spec values = kept | next
  digits.drops_add_up(number, 8 - carried, carried)
  digits.runs_join(kept, next, digits.drop_digits(number, 8 - carried), carried, 4, 0)
  digit_places(groups, 1)
  digits.digits_after_drop(number, 8 - carried)
  digits.none_past_count(number)
  prove digits.count(number) <= 12
  spread_moves_bytes(spread, values, first_separator(groups, 1), second_separator(groups, 1))
}

// If a number has at most eight digits, those in block 1 are all to the right of its separators.
proof fn carried_need_no_spread(values: u64, number: u64, groups: Groups?) {
  spec carried = carried_by(groups)

  require group_size(groups) >= 3, number < 100_000_000
  require digits.has_digits(values, digits.drop_digits(number, 8 - carried), carried, 0)

  claim has_spread_digits(values, number, groups, 1)

  digits.none_past_count(number)
  prove digits.count(number) <= 8
}

// The digits land on the template's zeros, and none lands on a separator or the fill.
proof fn digits_fill_template(layout: Layout, values: u64, number: u64, block: Int) {
  require 0 <= block < 2, layout.can_spread

  spec groups = layout.given.groups
  spec width = layout.given.widths[digits.count(number) - 1]
  spec template = layout.templates[block][digits.count(number) - 1]

  require width >= text_width(digits.count(number), groups)
  require has_spread_digits(values, number, groups, block)

  claim every place in 0..8 {
    byte_at(values | template, place)
      == padded_byte(number, groups, layout.given.fill, width, block * 8 + place)
  }

  digits.or_goes_by_bytes(values, template)
  prove every place in 0..8 {
    byte_at(values, place) | byte_at(template, place)
      == padded_byte(number, groups, layout.given.fill, width, block * 8 + place)
  } by {
    digit_fills_byte(
      byte_at(values, place),
      byte_at(template, place),
      number,
      groups,
      layout.given.fill,
      width,
      block * 8 + place,
    )
  }
}

proof fn digit_fills_byte(
  value: u8,
  template: u8,
  number: u64,
  groups: Groups?,
  fill: u8,
  width: Int,
  after: Int,
) {
  require 0 <= after < 16, width >= text_width(digits.count(number), groups)
  require value
    == if is_separator(groups, after) {
      0
    } else {
      digits.digit(number, digit_place(groups, after))
    }

  require template == padded_byte(0, groups, fill, width, after)
  claim value | template == padded_byte(number, groups, fill, width, after)

  digits.none_past_count(number)
}

proof fn rotation_goes_by_bytes(block: u64, count: Int) {
  require 0 <= count <= 24
  claim every k in 0..8 {
    byte_of(block.rotate_left((count * 8) & 63), k) == byte_at(block, (count + 7 - k) % 8)
  }
}
