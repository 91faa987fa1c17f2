// Stamps one of a job's sheets.

part of jobs

// Why a sheet wasn't stamped. If both reasons apply, it's the first.
pub type BadStamp = no_such_sheet | wrong_size

pub BadStamp is Shown {
  fn text(self) -> LogLine {
    match self {
      :no_such_sheet => "the job has no such sheet"
      :wrong_size => "the buffer isn't the sheet's size"
    }
  }
}

// Sets every field of a sheet, and leaves the rest of `buffer` alone. Sheets can be stamped in any
// order, and again. If it fails, it changes nothing.
pub fn Job.stamp(self, sheet: u64, edit buffer: [u8]) fails BadStamp {
  claim (fails :no_such_sheet) == (sheet >= @plan.sheet_count)
  claim (fails :wrong_size) == (sheet < @plan.sheet_count and buffer.size != @sheet_size)
  claim if fails { buffer == old buffer }
  claim if succeeds { @is_stamped(sheet, buffer, @positions.size, 0) }
  claim @keeps_the_rest(old buffer, buffer)
  claim never allocates
  claim terminates

  if sheet >= @plan.sheet_count { fail :no_such_sheet }
  if buffer.size != @sheet_size { fail :wrong_size }
  for p, fields in @positions {
    serial = @plan.serial_at(sheet, p)
    for f, field in fields {
      invariant @is_stamped(sheet, buffer, p, f) and @keeps_the_rest(old buffer, buffer)

      proof serial_fits(self, sheet, p, f)
      field.stamp(edit buffer, serial, @word)
    }
  }
}

inline fn Field.stamp(self, edit buffer: [u8], serial: u64?, word: [u8]) {
  proved require @end() <= buffer.size, @fits(serial), serial is not none or word.size <= @size
  claim @shows(buffer, serial, word)
  claim every i, byte in buffer { @covers(i) or byte == (old buffer)[i] }

  edit bytes = buffer[@offset..@offset + @size]
  if serial is some(number) {
    @format.write_fitting(edit bytes, number)
  } else {
    @format.write_spare(edit bytes, word)
  }
}

// The rest of this file is for the claims above and their proofs, and is never built.

spec fn Field.covers(self, index: Int) -> Bool { @offset <= index < @end() }

// Whether a field has the bytes that a single write gives a serial, or has the word for none.
spec fn Field.shows(self, buffer: [u8], serial: u64?, word: [u8]) -> Bool {
  @end() <= buffer.size and every i in @offset..@end() {
    buffer[i]
      == if serial is some(number) {
        @format.field_byte(number, @size, i - @offset)
      } else {
        @format.spare_byte(word, @size, i - @offset)
      }
  }
}

// Whether each field that comes before field `f` of position `p` shows its position's serial, or
// the job's word on a spare.
spec fn Job.is_stamped(self, sheet: u64, buffer: [u8], p: Int, f: Int) -> Bool {
  every q, fields in @positions {
    every g, field in fields {
      if (FieldId { position: q, field: g }).is_before(p, f) {
        field.shows(buffer, @plan.serial_at(sheet, q), @word)
      }
    }
  }
}

// Whether every byte that has changed is in a field.
spec fn Job.keeps_the_rest(self, before: [u8], after: [u8]) -> Bool {
  before.size == after.size and every i, byte in after {
    byte == before[i] or any fields in @positions {
      any field in fields { field.covers(i) }
    }
  }
}

// Two people must never be able to claim one prize. On a stamped sheet, no field of a spare has a
// digit, so it can't be read as a serial in any format.
pub proof fn no_spare_shows_a_digit(job: Job, sheet: u64, buffer: [u8], id: FieldId) {
  require sheet < job.plan.sheet_count, job.is_stamped(sheet, buffer, job.positions.size, 0)
  require has_field(job.positions, id), job.plan.serial_at(sheet, id.position) is none

  spec field = job.positions[id.position][id.field]
  claim every i in field.offset..field.end() { not ('0' <= buffer[i] <= '9') }
}

// A word that's cut short could say something else. On a stamped sheet, each field of a spare has
// all of it, in one piece.
pub proof fn no_word_is_cut_short(job: Job, sheet: u64, buffer: [u8], id: FieldId) {
  require sheet < job.plan.sheet_count, job.is_stamped(sheet, buffer, job.positions.size, 0)
  require has_field(job.positions, id), job.plan.serial_at(sheet, id.position) is none

  spec field = job.positions[id.position][id.field]
  claim any at in field.offset..=field.end() - job.word.size {
    buffer[at..at + job.word.size] == job.word
  }
}
