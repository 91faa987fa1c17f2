// Writes the usual serials eight bytes at a time.
//
// A format has a template for each count of digits, which is the text of such a number with every
// digit as '0', and fill to its left. ORing the digits' values into it gives the number's text.
// Both are held in blocks (see digits.stet), and block 0 is the last eight bytes.

part proofs/blocks

import ./digits { byte_at }
import ./texts { Align, Groups, Width, padded_byte, shows, text_byte, text_width }

// What a format needs in order to write by blocks. Its arrays go by the count of digits, less one.
pub type Layout {
  templates: [[u64; digits.max_count]; 2],
  spreads: [Spread; 2],

  // Separators push this many of the last eight digits out of block 0. Multiplying by `carry` keeps
  // just those, and moves them to the right of block 1.
  carried: Carried,
  carry: u64,

  fills: u64,
  pub readonly align: Align,

  // Groups of one or two would need more than one move in a block, so they aren't written here.
  can_spread: Bool,

  // The narrowest field that `write_short` takes, or `no_field`.
  short_needs: [Need; digits.max_count],

  // Keep these settings in one field. Three would make `Format.new` too large to be inlined, and
  // slower by half.
  pub readonly given: ProofOnly<Settings>,
}
  claim every i, need in @short_needs {
    need == if @is_short(i + 1) { max(@given.widths[i], 8) } else { no_field }
  }
  claim @can_spread == (group_size(@given.groups) >= 3)
  claim every place in 0..8 { byte_at(@fills, place) == @given.fill }
  claim @carried == carried_by(@given.groups), @carry == 0 -% last_bytes[@carried]
  claim every block in 0..2 { is_spread(@spreads[block], @given.groups, block) }
  claim if @can_spread {
    every block in 0..2 {
      every i in 0..digits.max_count {
        is_template(@templates[block][i], @given.groups, @given.fill, @given.widths[i], block)
      }
    }
  }

// What a layout was made for, which only the claims read.
pub data Settings { widths: [Width; digits.max_count], groups: Groups?, fill: u8 }

type Carried = Int where 0 <= it <= 2
type Need = Int where 8 <= it <= no_field

const no_field = 255

// Makes room for a separator in a block of digits. The digits to its right stay where they are, and
// those to its left move by one byte. Each mask covers the bytes where they end up.
data Spread { staying: u64, moved: u64 }

inline fn Spread.apply(self, block: u64) -> u64 { (block & @staying) | ((block >> 8) & @moved) }

// `widths` are the format's, for numbers of 1 to 20 digits.
pub fn Layout.new(
  widths: [Width; digits.max_count],
  groups: Groups?,
  fill: u8,
  align: Align,
) -> Layout {
  claim result.given == Settings { widths, groups, fill }, result.align == align

  fills = u64(fill) * 0x0101_0101_0101_0101
  prove every place in 0..8 { byte_at(fills, place) == fill }
  var templates = [[fills; digits.max_count]; 2], spreads = [Spread { staying: 0, moved: 0 }; 2]
  for block in 0..2 {
    invariant every later in block..2 {
      every i in 0..digits.max_count { templates[later][i] == fills }
    }

    (zeros, spread) = zeros_and_spread(groups, block)
    spreads[block] = spread
    for i, width in widths {
      invariant every later in i..digits.max_count { templates[block][later] == fills }
      invariant if group_size(groups) >= 3 {
        every done in 0..i {
          is_template(templates[block][done], groups, fill, widths[done], block)
        }
      }

      shown = (width - block * 8).clamp(0, 8)
      templates[block][i] ^= (zeros ^ fills) & last_bytes[shown]
      proof mask_chooses(fills, zeros, shown)
      prove if group_size(groups) >= 3 {
        is_template(templates[block][i], groups, fill, width, block)
      }
    }
  }

  size = groups?.size else digits.max_count
  can_spread = size >= 3
  var short_needs: [Need; digits.max_count] = [no_field; digits.max_count]
  for i, width in widths[..digits.max_short_count] {
    if can_spread and width <= 16 and (width >= 8 or align == :right) {
      short_needs[i] = max(width, 8)
    }
  }

  carried = Int(size < 4) + Int(size < 8)
  carry = 0 -% last_bytes[carried]
  Layout {
    templates,
    spreads,
    carried,
    carry,
    fills,
    align,
    can_spread,
    short_needs,
    given: proof_only(Settings { widths, groups, fill }),
  }
}

// The masks for the last 0 to 8 bytes of a block.
const last_bytes = make_last_bytes()

fn make_last_bytes() -> [u64; 9] {
  var masks = [u64.max_value(); 9]
  for count in 0..8 { masks[count] = ~(u64.max_value() >> (count * 8)) }
  masks
}

// Returns one block of an endless text of zeros, and where the digits go in that block.
fn zeros_and_spread(groups: Groups?, block: Int) -> (u64, Spread) {
  require 0 <= block < 2
  claim if group_size(groups) >= 3 {
    every place in 0..8 {
      byte_at(result.0, place) == text_byte(0, groups, block * 8 + place)
    }
  }

  claim is_spread(result.1, groups, block)

  var zeros = digits.zeros
  g = groups else return (zeros, Spread { staying: u64.max_value(), moved: 0 })

  // The places of this block's first two separators, or 8 if they're beyond it.
  nearest = g.size - block * 8 % (g.size + 1)
  first = min(nearest, 8)
  second = min(nearest + g.size + 1, 8)
  proof marks_are_placed(g.separator, first, second)
  proof masks_are_placed(first, second)
  for place in [first, second] {
    if place < 8 { zeros ^= u64('0' ^ g.separator) << (56 - place * 8) }
  }

  moved = last_bytes[second] & ~last_bytes[min(first + 1, 8)]
  (zeros, Spread { staying: last_bytes[first], moved })
}

// Writes a number of up to twelve digits and two blocks of text, in a field of 8 to 24 bytes.
// Returns false, with nothing changed, for any other.
pub inline fn Layout.write_short(self, edit field: [u8], number: u64, count: digits.Count) -> Bool {
  proved require count == digits.count(number)
  proved require @given.widths[count - 1] >= text_width(count, @given.groups)
  claim result == (@is_short(count) and max(@given.widths[count - 1], 8) <= field.size <= 24)
  claim if not result { field == old field }
  claim if result {
    shows(field, number, @given.groups, @given.fill, @align, @given.widths[count - 1])
  }

  // This comes before any branch, so that the compiler can reuse it for the number's next field.
  eight = digits.last_eight(number)

  // The size is tested first, since it's easy to predict even when the numbers aren't.
  need = @short_needs[count - 1]
  if field.size > 24 or field.size < need { return false }

  low = eight.block()
  last = @spreads[0].apply(low) | @templates[0][count - 1]
  var first = low *% @carry
  proof last_block_is_spread(@spreads[0], low, number, @given.groups)
  proof carry_keeps_digits(low, number, @carried)
  if number >= 100_000_000 {
    next = digits.last_four(eight.rest(), @carried).block()
    proof first_block_is_spread(@spreads[1], first, next, number, @given.groups)
    first = @spreads[1].apply(first | next)
  } else {
    proof carried_need_no_spread(first, number, @given.groups)
  }

  proof digits_fill_template(self, @spreads[0].apply(low), number, 0)
  proof digits_fill_template(self, first, number, 1)
  @store_two(edit field, need, first | @templates[1][count - 1], last)
  true
}

// Sets a whole field from the two blocks of its text. `width` is only read if it's left-aligned.
inline fn Layout.store_two(self, edit field: [u8], width: Int, first: u64, last: u64) {
  require 8 <= width <= field.size <= 24
  proved require width <= 16
  spec end = if @align == :left { width } else { field.size }
  claim every i, byte in field {
    byte
      == if end - 8 <= i < end {
        byte_at(last, end - 1 - i)
      } else if end - 16 <= i < end {
        byte_at(first, end - 9 - i)
      } else {
        @given.fill
      }
  }

  if @align == :left {
    field.store_le64(field.size - 8, @fills)
    if field.size > 16 { field.store_le64(8, @fills) }
    store_cut(edit field, width, first)
    field.store_le64(width - 8, last)
  } else {
    if field.size <= 16 {
      store_cut(edit field, field.size, first)
    } else {
      field.store_le64(0, @fills)
      field.store_le64(field.size - 16, first)
    }

    field.store_le64(field.size - 8, last)
  }
}

// Writes a number whose text is shorter than a block, in a field that it fits and that's shorter
// too, or at the left of one of up to 24 bytes. Returns false, with nothing changed, for any other.
pub inline fn Layout.write_narrow(
  self,
  edit field: [u8],
  number: u64,
  count: digits.Count,
  width: Width,
) -> Bool {
  require width <= field.size
  proved require count == digits.count(number), width == @given.widths[count - 1]
  proved require width >= text_width(count, @given.groups)
  claim result
    == (group_size(@given.groups) >= 3
      and width < 8
      and (field.size < 8 or @align == :left and field.size <= 24))
  claim if result {
    shows(field, number, @given.groups, @given.fill, @align, width)
  } else {
    field == old field
  }

  largest = if @align == :left { 24 } else { 7 }
  if field.size > largest or width >= 8 or not @can_spread { return false }

  // The fill to the left of the text wraps around to its right.
  low = digits.last_eight(number).block()
  text = @spreads[0].apply(low) | @templates[0][count - 1]
  proof last_block_is_spread(@spreads[0], low, number, @given.groups)
  proof digits_fill_template(self, @spreads[0].apply(low), number, 0)
  end = if @align == :left { width } else { field.size }
  block = text.rotate_left((end * 8) & 63)
  proof rotation_goes_by_bytes(text, end)
  prove every i in 0..min(field.size, 8) {
    byte_of(block, i) == padded_byte(number, @given.groups, @given.fill, width, end - 1 - i)
  }

  @store_one(edit field, width, block)
  true
}

// Sets a whole field from the block that it begins with. `width` is only read if the field is a
// block or longer, and then the text is at its left.
inline fn Layout.store_one(self, edit field: [u8], width: Width, block: u64) {
  require width <= field.size, width < 8
  claim every i, byte in field {
    byte == if field.size < 8 or i < width { byte_of(block, i) } else { @given.fill }
  }

  match field.size {
    1..=3 => {
      for at in [0, field.size >> 1, field.size - 1] { field[at] = u8.wrap(block >> (at * 8)) }
    }
    4..=7 => {
      for at in [0, field.size - 4] { field.store_le32(at, u32.wrap(block >> (at * 8))) }
    }
    else => {
      field.store_le64(0, block)

      // Keep this a plain loop. The compiler vectorizes it, and so builds each caller a second time
      // for newer processors, whose instructions make every write about a tenth faster.
      for at in width..field.size { field[at] = u8.wrap(@fills) }
    }
  }
}

// Stores the block that the field's left edge cuts through, for a text that ends at `end`. The
// bytes that are cut off wrap around to its right, where the next block will cover them.
inline fn store_cut(edit field: [u8], end: Size, block: u64) {
  require field.size >= 8
  proved require 8 <= end <= 16
  claim every i in 0..end - 8 { field[i] == byte_at(block, end - 9 - i) }
  claim every i in 8..field.size { field[i] == (old field)[i] }

  field.store_le64(0, block.rotate_left((end * 8) & 63))
}

// The rest of this file is for the claims above and their proofs, and is never built.

// No groups look like one that's too large to show.
spec fn group_size(groups: Groups?) -> Int { groups?.size else digits.max_count }

// Whether `write_short` takes a number of this many digits, given a field of the right size.
spec fn Layout.is_short(self, count: Int) -> Bool {
  require 1 <= count <= digits.max_count

  width = @given.widths[count - 1]
  count <= digits.max_short_count
    and group_size(@given.groups) >= 3
    and width <= 16
    and (width >= 8 or @align == :right)
}

spec fn carried_by(groups: Groups?) -> Int {
  if group_size(groups) < 4 { 2 } else if group_size(groups) < 8 { 1 } else { 0 }
}

// The place of a block's first or second separator, or 8 if that's beyond the block.
spec fn first_separator(groups: Groups?, block: Int) -> Int {
  g = groups else return 8
  min(g.size - block * 8 % (g.size + 1), 8)
}

spec fn second_separator(groups: Groups?, block: Int) -> Int {
  min(first_separator(groups, block) + group_size(groups) + 1, 8)
}

// Whether a mask covers just the places in `from..to`.
spec fn covers(mask: u64, from: Int, to: Int) -> Bool {
  every place in 0..8 {
    byte_at(mask, place) == if from <= place < to { 0xff } else { 0 }
  }
}

spec fn is_spread(spread: Spread, groups: Groups?, block: Int) -> Bool {
  first = first_separator(groups, block)
  covers(spread.staying, 0, first)
    and covers(spread.moved, first + 1, second_separator(groups, block))
}

// A template is a block of zero's text.
spec fn is_template(template: u64, groups: Groups?, fill: u8, width: Int, block: Int) -> Bool {
  every place in 0..8 {
    byte_at(template, place) == padded_byte(0, groups, fill, width, block * 8 + place)
  }
}
