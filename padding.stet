// Sets the bytes of a field that its text leaves over.

// Does what `gap.fill(mark)` does. Most gaps are a few bytes, and for those, stores that overlap
// are faster than a call.
pub inline fn pad(edit gap: [u8], mark: u8) {
  claim every byte in gap { byte == mark }

  marks = u64(mark) * 0x0101_0101_0101_0101
  match gap.size {
    0 => {}
    1..=3 => {
      gap[0] = mark
      gap[gap.size >> 1] = mark
      gap[gap.size - 1] = mark
    }
    4..=7 => {
      gap.store_le32(0, u32.wrap(marks))
      gap.store_le32(gap.size - 4, u32.wrap(marks))
    }
    8..=16 => {
      gap.store_le64(0, marks)
      gap.store_le64(gap.size - 8, marks)
    }
    17..=32 => {
      gap.store_le64(0, marks)
      gap.store_le64(8, marks)
      gap.store_le64(gap.size - 16, marks)
      gap.store_le64(gap.size - 8, marks)
    }
    else => gap.fill(mark)
  }
}
