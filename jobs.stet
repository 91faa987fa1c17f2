// Numbers whole sheets of tickets. A job is checked once, when it's made, so that no sheet can be
// left half stamped.

import ./numbering { Format, TooNarrow }
import ./orders { Order, Place, Plan }

// The bytes of a sheet that show a position's serial, such as those on a ticket or on its stub.
pub data Field { offset: Size, size: Size, format: Format = Format() }

// Names one of a job's fields.
pub data FieldId { position: Size, field: Size }

pub FieldId is Shown {
  fn text(self) -> LogLine { "position {@position}, field {@field}" }
}

// Why a job was refused. If several reasons apply, it's the first of them.
pub type BadJob =
  | no_positions
  | no_fields(Size)  // the first position that has none
  | past_64_bits
  | outside_sheet(FieldId)
  | shared_byte(FieldId, FieldId)
  | too_narrow(FieldId, TooNarrow)  // for the largest serial that this field would get

pub BadJob is Shown {
  fn text(self) -> LogLine {
    match self {
      :no_positions => "the job has no positions"
      :no_fields(position) => "position {position} has no fields"
      :past_64_bits => "the serials would run past 64 bits"
      :outside_sheet(id) => "{id} reaches outside the sheet"
      :shared_byte(one, other) => "{one} shares a byte with {other}"
      :too_narrow(id, sizes) => "{id}: {sizes}"
    }
  }
}

// Why a sheet wasn't stamped. If both reasons apply, it's the first.
pub type BadStamp = no_such_sheet | wrong_size

pub BadStamp is Shown {
  fn text(self) -> LogLine {
    match self {
      :no_such_sheet => "the job has no such sheet"
      :wrong_size => "the buffer isn't the sheet's size"
    }
  }
}

// A run of serials, and where each goes on its sheets.
pub type Job { plan: Plan, sheet_size: Size, positions: List<List<Field>> }

// Each of `positions` is one ticket on a sheet, and lists the fields that show its serial.
pub fn Job.new(
  first: u64,
  count: u64,
  sheet_size: Size,
  order: Order,
  take positions: List<List<Field>>,
) -> Job fails BadJob {
  if positions.is_empty() { fail :no_positions }
  if positions.find_where(fields => fields.is_empty()) is some(position) {
    fail :no_fields(position)
  }

  plan = Plan.of(first, count, order, positions.size) else fail :past_64_bits
  if find_outside(positions, sheet_size) is some(id) { fail :outside_sheet(id) }
  if find_overlap(positions) is some((one, other)) { fail :shared_byte(one, other) }
  if find_narrow(positions, plan) is some((id, sizes)) { fail :too_narrow(id, sizes) }
  Job { plan, sheet_size, positions }
}

pub fn Job.sheet_count(self) -> u64 { @plan.sheet_count }

// Returns where a serial is printed, or none if it isn't in the job.
pub fn Job.find(self, serial: u64) -> Place? { @plan.find(serial) }

// Sets every field of a sheet, and leaves the rest of `buffer` alone. Sheets can be stamped in any
// order, and again. If it fails, it changes nothing.
pub fn Job.stamp(self, sheet: u64, edit buffer: [u8]) fails BadStamp {
  claim never allocates

  if sheet >= @plan.sheet_count { fail :no_such_sheet }
  if buffer.size != @sheet_size { fail :wrong_size }
  for p, fields in @positions {
    serial = @plan.serial_at(sheet, p)
    for field in fields { field.stamp(edit buffer, serial) }
  }
}

inline fn Field.stamp(self, edit buffer: [u8], serial: u64?) {
  edit bytes = buffer[@offset..@offset + @size]
  if serial is some(number) {
    @format.write(edit bytes, number) catch _ { panic("a job's fields fit their serials") }
  } else {
    @format.write_blank(edit bytes)
  }
}

// Returns the first field that reaches outside the sheet.
fn find_outside(positions: [List<Field>], sheet_size: Size) -> FieldId? {
  for p, fields in positions {
    for f, field in fields {
      if field.offset + field.size > sheet_size { return FieldId { position: p, field: f } }
    }
  }

  none
}

// Returns two fields that share a byte. In order of their offsets, if any two do then two neighbors
// do, so a sheet with many fields needn't have every pair compared.
fn find_overlap(positions: [List<Field>]) -> (FieldId, FieldId)? {
  var spans = spans_of(positions)
  spans.sort_by_int(span => span.start)
  for i in 1..spans.size {
    if spans[i].start < spans[i - 1].end { return (spans[i - 1].id, spans[i].id) }
  }

  none
}

data Span { id: FieldId, start: Int, end: Int }

// Leaves out the fields that have no bytes, since they can't share one.
fn spans_of(positions: [List<Field>]) -> List<Span> {
  var spans = List<Span>()
  for p, fields in positions {
    for f, field in fields {
      if field.size == 0 { continue }
      id = FieldId { position: p, field: f }
      spans.push(Span { id, start: field.offset, end: field.offset + field.size })
    }
  }

  spans
}

// Returns the first field that's too narrow for the largest serial that it would get.
fn find_narrow(positions: [List<Field>], plan: Plan) -> (FieldId, TooNarrow)? {
  for p, fields in positions {
    largest = plan.largest_at(p) else continue
    for f, field in fields {
      needed = field.format.width(largest)
      if needed > field.size {
        return (FieldId { position: p, field: f }, TooNarrow { needed, available: field.size })
      }
    }
  }

  none
}
