// Writes the usual serials eight bytes at a time.
//
// A format has a blank for each count of digits, which is the text of such a number with every
// digit as '0', and fill to its left. ORing the digits' values into it gives the number's text.
// Both are held in words (see digits.stet), and word 0 is the last eight bytes.

import ./digits
import ./numbering { Align, Groups, Width }

// What a format needs in order to write by words. Its arrays go by the count of digits, less one.
pub type Layout {
  blanks: [[u64; digits.max_count]; 2],
  spreads: [Spread; 2],

  // Separators push this many of the last eight digits out of word 0. Multiplying by `carry` keeps
  // just those, and moves them to the right of word 1.
  carried: Carried,
  carry: u64,

  fills: u64,
  align: Align,

  // Groups of one or two would need more than one move in a word, so they aren't written here.
  can_spread: Bool,

  // The narrowest field that `write_short` takes, or `no_field`.
  short_needs: [Need; digits.max_count],

  // The settings that it was made for, which only the claims read.
  pub readonly widths: ProofOnly<[Width; digits.max_count]>,
}
  claim every i, need in @short_needs {
    need == no_field or (i < digits.max_short_count and need == max(@widths[i], 8))
  }

type Carried = Int where 0 <= it <= 2
type Need = Int where 8 <= it <= no_field

const no_field = 255

// Makes room for a separator in a word of digits. The digits to its right stay where they are, and
// those to its left move by one byte. Each mask covers the bytes where they end up.
data Spread { staying: u64, moved: u64 }

inline fn Spread.apply(self, word: u64) -> u64 { (word & @staying) | ((word >> 8) & @moved) }

// `widths` are the format's, for numbers of 1 to 20 digits.
pub fn Layout.new(
  widths: [Width; digits.max_count],
  groups: Groups?,
  fill: u8,
  align: Align,
) -> Layout {
  claim result.widths == widths

  fills = u64(fill) * 0x0101_0101_0101_0101
  var blanks = [[fills; digits.max_count]; 2], spreads = [Spread { staying: 0, moved: 0 }; 2]
  for word in 0..2 {
    (zeros, spread) = zeros_and_spread(groups, word)
    spreads[word] = spread
    for i, width in widths {
      blanks[word][i] ^= (zeros ^ fills) & last_bytes[(width - word * 8).clamp(0, 8)]
    }
  }

  size = groups?.size else digits.max_count
  can_spread = size >= 3
  var short_needs: [Need; digits.max_count] = [no_field; digits.max_count]
  for i, width in widths[..digits.max_short_count] {
    if can_spread and width <= 16 and (width >= 8 or align == :right) {
      short_needs[i] = max(width, 8)
    }
  }

  carried = Int(size < 4) + Int(size < 8)
  carry = 0 -% last_bytes[carried]
  Layout {
    blanks,
    spreads,
    carried,
    carry,
    fills,
    align,
    can_spread,
    short_needs,
    widths: proof_only(widths),
  }
}

// The masks for the last 0 to 8 bytes of a word.
const last_bytes = make_last_bytes()

fn make_last_bytes() -> [u64; 9] {
  var masks = [u64.max_value(); 9]
  for count in 0..8 { masks[count] = ~(u64.max_value() >> (count * 8)) }
  masks
}

// Returns one word of an endless text of zeros, and where the digits go in that word.
fn zeros_and_spread(groups: Groups?, word: Int) -> (u64, Spread) {
  require 0 <= word < 2

  var zeros = digits.zeros
  g = groups else return (zeros, Spread { staying: u64.max_value(), moved: 0 })

  // The places of this word's first two separators, or 8 if they're beyond it.
  nearest = g.size - word * 8 % (g.size + 1)
  first = min(nearest, 8)
  second = min(nearest + g.size + 1, 8)
  for place in [first, second] {
    if place < 8 { zeros ^= u64('0' ^ g.separator) << (56 - place * 8) }
  }

  moved = last_bytes[second] & ~last_bytes[min(first + 1, 8)]
  (zeros, Spread { staying: last_bytes[first], moved })
}

// Writes a number of up to twelve digits and two words of text, in a field of 8 to 24 bytes.
// Returns false, with nothing changed, for any other.
pub inline fn Layout.write_short(self, edit field: [u8], number: u64, count: digits.Count) -> Bool {
  proved require count == digits.count(number)
  claim if result { @widths[count - 1] <= field.size } else { field == old field }

  // This comes before any branch, so that the compiler can reuse it for the number's next field.
  eight = digits.last_eight(number)

  // The size is tested first, since it's easy to predict even when the numbers aren't.
  need = @short_needs[count - 1]
  if field.size > 24 or field.size < need { return false }

  low = eight.word()
  last = @spreads[0].apply(low) | @blanks[0][count - 1]
  var first = low *% @carry
  if number >= 100_000_000 {
    first = @spreads[1].apply(first | digits.last_four(eight.rest(), @carried).word())
  }

  @store_two(edit field, need, first | @blanks[1][count - 1], last)
  true
}

// Sets a whole field from the two words of its text. `width` is only read if it's left-aligned.
inline fn Layout.store_two(self, edit field: [u8], width: Int, first: u64, last: u64) {
  require 8 <= width <= field.size <= 24

  if @align == :left {
    field.store_le64(field.size - 8, @fills)
    if field.size > 16 { field.store_le64(8, @fills) }
    store_cut(edit field, width, first)
    field.store_le64(width - 8, last)
  } else {
    if field.size <= 16 {
      store_cut(edit field, field.size, first)
    } else {
      field.store_le64(0, @fills)
      field.store_le64(field.size - 16, first)
    }

    field.store_le64(field.size - 8, last)
  }
}

// Writes a number whose text is shorter than a word, in a field that it fits and that's shorter
// too, or at the left of one of up to 24 bytes. Returns false, with nothing changed, for any other.
pub inline fn Layout.write_narrow(
  self,
  edit field: [u8],
  number: u64,
  count: digits.Count,
  width: Width,
) -> Bool {
  require width <= field.size
  proved require count == digits.count(number), count <= width

  largest = if @align == :left { 24 } else { 7 }
  if field.size > largest or width >= 8 or not @can_spread { return false }

  // The fill to the left of the text wraps around to its right.
  text = @spreads[0].apply(digits.last_eight(number).word()) | @blanks[0][count - 1]
  end = if @align == :left { width } else { field.size }
  word = text.rotate_left((end * 8) & 63)
  match field.size {
    1..=3 => {
      for at in [0, field.size >> 1, field.size - 1] { field[at] = u8.wrap(word >> (at * 8)) }
    }
    4..=7 => {
      for at in [0, field.size - 4] { field.store_le32(at, u32.wrap(word >> (at * 8))) }
    }
    else => {
      field.store_le64(0, word)

      // Keep this a plain loop. The compiler vectorizes it, and so builds each caller a second time
      // for newer processors, whose instructions make every write about a tenth faster.
      for at in width..field.size { field[at] = u8.wrap(@fills) }
    }
  }

  true
}

// Stores the word that the field's left edge cuts through, for a text that ends at `end`. The bytes
// that are cut off wrap around to its right, where the next word will cover them.
inline fn store_cut(edit field: [u8], end: Size, word: u64) {
  require field.size >= 8

  field.store_le64(0, word.rotate_left((end * 8) & 63))
}
