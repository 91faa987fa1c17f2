// Writes a number of any length without a branch that depends on it, so lengths may come in any
// order. It always makes all twenty digits, and each byte of the field then picks what it needs,
// which is a vector shuffle for every sixteen bytes.

part proofs/shuffled

import ./digits
import ./texts { Align, Groups, shows, text_byte }

const chunk_size = 16
const max_field = 2 * chunk_size

// What a byte can pick from: the fill, the separator, a leading zero, an unused byte, and the
// twenty digits. The rest is only there to make it a whole vector.
type Source = [u8; 32]
type Pick = u8 where it < 32

const fill_pick = 0
const separator_pick = 1
const zero_pick = 2
const last_digit_pick = 23

// What a format needs in order to write by shuffles.
pub type Pattern {
  // The picks for the last bytes of an endless text, and then for the fill to its right.
  picks: [Pick; 2 * max_field],

  // The first block of a source, if its digits are all zero.
  marks: u64,
  pub readonly align: Align,
}

pub fn Pattern.new(groups: Groups?, fill: u8, align: Align) -> Pattern {
  claim result.is_for(groups, fill), result.align == align

  var picks: [Pick; 2 * max_field] = [fill_pick; 2 * max_field]
  picks[..max_field].copy_from(text_picks[min(groups?.size else max_field, max_field) - 1])
  proof table_has_picks(groups)
  separator = groups?.separator else 0
  Pattern { picks, marks: (digits.zeros <<% 16) | (u64(separator) << 8) | u64(fill), align }
}

// The picks for the last bytes of an endless text, by the size of its groups less one. The last are
// for no groups, or any that are too large to show.
const text_picks = make_text_picks()

fn make_text_picks() -> [[Pick; max_field]; max_field] {
  var made: [[Pick; max_field]; max_field] = [[zero_pick; max_field]; max_field]
  for size in 1..=max_field {
    for after in 0..max_field {
      place = after - after / (size + 1)
      made[size - 1][max_field - 1 - after] = if after % (size + 1) == size {
        separator_pick
      } else if place < digits.max_count {
        u8(last_digit_pick - place)
      } else {
        zero_pick
      }
    }
  }

  made
}

pub inline fn takes_field(size: Size) -> Bool { chunk_size <= size <= max_field }

// `width` is the size of the number's text. `groups` and `fill` are only for the claim. As fields
// of a Pattern, they would make `Format.new` too large to be inlined, and slower by half.
pub simd fn Pattern.write(
  self,
  edit field: [u8],
  number: u64,
  width: Size,
  groups: ProofOnly<Groups?>,
  fill: ProofOnly<u8>,
) {
  require chunk_size <= field.size <= max_field, width <= field.size
  proved require @is_for(groups, fill)
  claim shows(field, number, groups, fill, @align, width)

  (low, middle, high) = digits.all_twenty(number)
  var source: Source = [0; 32]
  source.store_le64(0, high | @marks)
  source.store_le64(8, middle | digits.zeros)
  source.store_le64(16, low | digits.zeros)

  proof source_is_right(source, low, middle, high, @marks, number, groups, fill)
  proof picks_are_right(source, number, groups, fill)

  // The two chunks overlap, unless the field is as large as it can be.
  end = if @align == :left { width } else { field.size }
  @write_chunk(edit field, 0, source, end - width, end)
  @write_chunk(edit field, field.size - chunk_size, source, end - width, end)
}

// Sets the chunk that begins `at` a byte of a field whose text is in `start..end`.
inline fn Pattern.write_chunk(
  self,
  edit field: [u8],
  at: Size,
  source: Source,
  start: Size,
  end: Size,
) {
  require at + chunk_size <= field.size <= max_field, start <= end <= field.size
  claim every i, byte in field {
    byte
      == if i < at or i >= at + chunk_size {
        (old field)[i]
      } else if start <= i {
        source[@picks[max_field - end + i]]
      } else {
        source[fill_pick]
      }
  }

  var picks = [u8(0); chunk_size], bytes = [u8(0); chunk_size]
  for k in 0..chunk_size {
    invariant every j in 0..k {
      picks[j] == if start <= at + j { @picks[max_field - end + at + j] } else { fill_pick }
    }

    picks[k] = @picks[max_field - end + at + k] & text_mask[max_field - start + at + k]
  }

  for k in 0..chunk_size { bytes[k] = source[picks[k]] }
  for k in 0..chunk_size { field[at + k] = bytes[k] }
}

// Its first half turns any pick into `fill_pick`, and its second half leaves a pick alone.
const text_mask = make_text_mask()

fn make_text_mask() -> [u8; 2 * max_field] {
  var mask = [u8(0); 2 * max_field]
  mask[max_field..].fill(0xff)
  mask
}

// The rest of this file is for the claims above and their proofs, and is never built.

pub spec fn Pattern.is_for(self, groups: Groups?, fill: u8) -> Bool {
  has_marks(@marks, groups, fill) and every i, pick in @picks {
    pick == if i < max_field { text_pick(groups, max_field - 1 - i) } else { fill_pick }
  }
}

// The pick for the byte of an endless text that has `after` bytes to its right.
spec fn text_pick(groups: Groups?, after: Int) -> Int {
  require after >= 0
  claim separator_pick <= result <= last_digit_pick

  if groups is some(g) and after % (g.size + 1) == g.size { return separator_pick }
  place = if groups is some(g) { after - after / (g.size + 1) } else { after }
  if place < digits.max_count { last_digit_pick - place } else { zero_pick }
}

spec fn has_marks(marks: u64, groups: Groups?, fill: u8) -> Bool {
  byte_of(marks, fill_pick) == fill
    and byte_of(marks, separator_pick) == (groups?.separator else 0)
    and every k in zero_pick..8 { byte_of(marks, k) == '0' }
}

spec fn is_source(source: Source, number: u64, groups: Groups?, fill: u8) -> Bool {
  source[fill_pick] == fill
    and source[separator_pick] == (groups?.separator else 0)
    and source[zero_pick] == '0'
    and every place in 0..digits.max_count {
      source[last_digit_pick - place] == '0' + digits.digit(number, place)
    }
}
