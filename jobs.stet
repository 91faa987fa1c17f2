// Makes a job, which numbers whole sheets of tickets. It's checked once, here, so that no sheet can
// be left half stamped.

part stamping, proofs/jobs

import ./formats { Format, TooNarrow }
import ./orders { Order, Place, Plan }

// The bytes of a sheet that show a position's serial, such as those on a ticket or on its stub.
pub data Field { offset: Size, size: Size, format: Format = Format() }

// Names one of a job's fields.
pub data FieldId { position: Size, field: Size }

pub FieldId is Shown {
  fn text(self) -> LogLine { "position {@position}, field {@field}" }
}

// A job's word needs more bytes than a field has.
pub data TooLong { needed: Size, available: Size }

pub TooLong is Shown {
  fn text(self) -> LogLine {
    "the word needs {@needed} bytes, and its field has {@available}"
  }
}

// Why a job was refused. If several reasons apply, it's the first of them.
pub type BadJob =
  | no_positions
  | no_fields(Size)  // the first position that has none
  | past_64_bits
  | outside_sheet(FieldId)
  | shared_byte(FieldId, FieldId)
  | too_narrow(FieldId, TooNarrow)  // for the largest serial that this field would get
  | word_too_long(FieldId, TooLong)
  | word_has_digit(FieldId)  // the first field that would show the word

pub BadJob is Shown {
  fn text(self) -> LogLine {
    match self {
      :no_positions => "the job has no positions"
      :no_fields(position) => "position {position} has no fields"
      :past_64_bits => "the serials would run past 64 bits"
      :outside_sheet(id) => "{id} reaches outside the sheet"
      :shared_byte(one, other) => "{one} shares a byte with {other}"
      :too_narrow(id, sizes) => "{id}: {sizes}"
      :word_too_long(id, sizes) => "{id}: {sizes}"
      :word_has_digit(id) => "{id}: the word can't have a digit"
    }
  }
}

// A run of serials, and where each goes on its sheets.
pub type Job { plan: Plan, sheet_size: Size, positions: List<List<Field>>, word: List<u8> }
  claim @positions.size == @plan.position_count
  claim are_inside(@positions, @sheet_size),
    are_apart(@positions),
    are_wide_enough(@positions, @plan),
    have_room(@positions, @plan, @word),
    not (has_digit(@word) and has_spare_before(@plan, @positions.size))

// Each of `positions` is one ticket on a sheet, and lists the fields that show its serial. A spare
// is a position that has no serial on some sheet. There its fields show `word`, such as "VOID",
// which is in the press's character set. A word that would be shown can't have a digit, or a spare
// could pass for a numbered ticket.
pub fn Job.new(
  first: u64,
  count: u64,
  sheet_size: Size,
  order: Order,
  take positions: List<List<Field>>,
  word: [u8] = "",
) -> Job fails BadJob {
  spec given = old positions

  // Each of these says that the job has got past one more reason.
  spec has_fields = given.size > 0 and every fields in given { fields.size > 0 }
  spec is_in_range = has_fields and first + count - 1 <= u64.max_value()
  spec is_inside = is_in_range and are_inside(given, sheet_size)
  spec is_apart = is_inside and are_apart(given)
  spec planned = Plan.of(first, count, order, given.size)
  claim if fails :no_positions { given.size == 0 }
  claim if fails :no_fields(p) { p < given.size and given[p].size == 0 }
  claim if fails :past_64_bits { has_fields and not is_in_range }
  claim if fails :outside_sheet(id) { is_in_range and is_first_outside(given, sheet_size, id) }
  claim if fails :shared_byte(one, other) { is_inside and share_a_byte(given, one, other) }
  claim if fails :too_narrow(id, sizes) {
    is_apart and planned is some(plan) and is_first_narrow(given, plan, id, sizes)
  }

  claim if fails :word_too_long(id, sizes) {
    is_apart
      and planned is some(plan)
      and are_wide_enough(given, plan)
      and is_first_without_room(given, plan, word, id, sizes)
  }

  claim if fails :word_has_digit(id) {
    is_apart
      and planned is some(plan)
      and are_wide_enough(given, plan)
      and have_room(given, plan, word)
      and has_digit(word)
      and is_first_spare(given, plan, id)
  }

  claim if succeeds {
    is_apart
      and planned == result.plan
      and result.sheet_size == sheet_size
      and identical(result.positions, given)
      and result.word == word
  }

  if positions.is_empty() { fail :no_positions }
  if positions.find_where(fields => fields.is_empty()) is some(position) {
    fail :no_fields(position)
  }

  plan = Plan.of(first, count, order, positions.size) else fail :past_64_bits
  if find_outside(positions, sheet_size) is some(id) { fail :outside_sheet(id) }
  if find_overlap(positions) is some((one, other)) { fail :shared_byte(one, other) }
  if find_narrow(positions, plan) is some((id, sizes)) { fail :too_narrow(id, sizes) }
  if find_no_room(positions, plan, word) is some((id, sizes)) { fail :word_too_long(id, sizes) }
  if word.any(byte => byte.is_digit()) and find_spare(plan) is some(position) {
    fail :word_has_digit(FieldId { position, field: 0 })
  }

  Job { plan, sheet_size, positions, word }
}

// Returns the first field that reaches outside the sheet.
fn find_outside(positions: [List<Field>], sheet_size: Size) -> FieldId? {
  claim if result is some(id) {
    is_first_outside(positions, sheet_size, id)
  } else {
    are_inside(positions, sheet_size)
  }

  for p, fields in positions {
    for f, field in fields {
      if field.offset + field.size > sheet_size { return FieldId { position: p, field: f } }
    }
  }

  none
}

// Returns two fields that share a byte. In order of their offsets, if any two do then two neighbors
// do, so a sheet with many fields needn't have every pair compared.
fn find_overlap(positions: [List<Field>]) -> (FieldId, FieldId)? {
  claim if result is some((one, other)) {
    share_a_byte(positions, one, other)
  } else {
    are_apart(positions)
  }

  var spans = spans_of(positions)
  spans.sort_by_int(span => span.start)
  for i in 1..spans.size {
    // So far, each span ends before any later one starts, and not just the next.
    invariant every b in 0..min(i, spans.size) {
      every a in 0..b { spans[a].end <= spans[b].start }
    }

    if spans[i].start < spans[i - 1].end { return (spans[i - 1].id, spans[i].id) }
  }

  none
}

data Span { id: FieldId, start: Int, end: Int }

// Leaves out the fields that have no bytes, since they can't share one.
fn spans_of(positions: [List<Field>]) -> List<Span> {
  claim are_spans_before(result, positions, positions.size, 0)

  var spans = List<Span>()
  for p, fields in positions {
    for f, field in fields {
      invariant are_spans_before(spans, positions, p, f)

      if field.size == 0 { continue }
      id = FieldId { position: p, field: f }
      spans.push(Span { id, start: field.offset, end: field.offset + field.size })
    }
  }

  spans
}

// Returns the first field that's too narrow for the largest serial that it would get.
fn find_narrow(positions: [List<Field>], plan: Plan) -> (FieldId, TooNarrow)? {
  claim if result is some((id, sizes)) {
    is_first_narrow(positions, plan, id, sizes)
  } else {
    are_wide_enough(positions, plan)
  }

  for p, fields in positions {
    largest = plan.largest_at(p) else continue
    for f, field in fields {
      needed = field.format.width(largest)
      if needed > field.size {
        return (FieldId { position: p, field: f }, TooNarrow { needed, available: field.size })
      }
    }
  }

  none
}

// Returns the first field that would show the word, and is too narrow for it.
fn find_no_room(positions: [List<Field>], plan: Plan, word: [u8]) -> (FieldId, TooLong)? {
  claim if result is some((id, sizes)) {
    is_first_without_room(positions, plan, word, id, sizes)
  } else {
    have_room(positions, plan, word)
  }

  for p, fields in positions {
    if not plan.is_ever_spare(p) { continue }
    for f, field in fields {
      if word.size > field.size {
        return (
          FieldId { position: p, field: f },
          TooLong { needed: word.size, available: field.size },
        )
      }
    }
  }

  none
}

// Returns the first position that's a spare on any sheet.
fn find_spare(plan: Plan) -> Size? {
  claim if result is some(p) { p < plan.position_count and plan.is_ever_spare(p) }
  claim not has_spare_before(plan, result else plan.position_count)

  for p in 0..plan.position_count {
    if plan.is_ever_spare(p) { return p }
  }

  none
}

pub fn Job.sheet_count(self) -> u64 {
  claim result == @plan.sheet_count

  @plan.sheet_count
}

// Returns where a serial is printed, or none if it isn't in the job.
pub fn Job.find(self, serial: u64) -> Place? {
  claim result == @plan.find(serial)

  @plan.find(serial)
}

// The rest of this file is for the claims above and their proofs, and is never built.

spec fn has_field(positions: [List<Field>], id: FieldId) -> Bool {
  id.position < positions.size and id.field < positions[id.position].size
}

// Whether this comes before field `f` of position `p`.
spec fn FieldId.is_before(self, p: Int, f: Int) -> Bool {
  @position < p or @position == p and @field < f
}

spec fn Field.end(self) -> Int { @offset + @size }

spec fn are_inside(positions: [List<Field>], sheet_size: Size) -> Bool {
  every fields in positions {
    every field in fields { field.end() <= sheet_size }
  }
}

spec fn is_first_outside(positions: [List<Field>], sheet_size: Size, id: FieldId) -> Bool {
  has_field(positions, id)
    and positions[id.position][id.field].end() > sheet_size
    and are_inside(positions[..id.position], sheet_size)
    and every f in 0..id.field { positions[id.position][f].end() <= sheet_size }
}

spec fn Field.overlaps(self, other: Field) -> Bool {
  max(@offset, other.offset) < min(@end(), other.end())
}

spec fn are_apart(positions: [List<Field>]) -> Bool {
  every p, fields in positions {
    every f, field in fields {
      every q, others in positions {
        every g, other in others { (p == q and f == g) or not field.overlaps(other) }
      }
    }
  }
}

spec fn share_a_byte(positions: [List<Field>], one: FieldId, other: FieldId) -> Bool {
  has_field(positions, one)
    and has_field(positions, other)
    and one != other
    and positions[one.position][one.field].overlaps(positions[other.position][other.field])
}

spec fn Field.fits(self, serial: u64?) -> Bool {
  serial is none or serial is some(number) and @format.width(number) <= @size
}

spec fn are_wide_enough(positions: [List<Field>], plan: Plan) -> Bool {
  every p, fields in positions {
    every field in fields { field.fits(plan.largest_at(p)) }
  }
}

spec fn is_first_narrow(
  positions: [List<Field>],
  plan: Plan,
  id: FieldId,
  sizes: TooNarrow,
) -> Bool {
  if not has_field(positions, id) { return false }
  largest = plan.largest_at(id.position) else return false
  fields = positions[id.position]
  sizes.needed == fields[id.field].format.width(largest)
    and sizes.available == fields[id.field].size
    and sizes.needed > sizes.available
    and are_wide_enough(positions[..id.position], plan)
    and every f in 0..id.field { fields[f].fits(largest) }
}

// Whether the word fits in each field that would show it.
spec fn have_room(positions: [List<Field>], plan: Plan, word: [u8]) -> Bool {
  every p, fields in positions {
    every field in fields { not plan.is_ever_spare(p) or word.size <= field.size }
  }
}

spec fn is_first_without_room(
  positions: [List<Field>],
  plan: Plan,
  word: [u8],
  id: FieldId,
  sizes: TooLong,
) -> Bool {
  if not has_field(positions, id) { return false }
  fields = positions[id.position]
  plan.is_ever_spare(id.position)
    and sizes.needed == word.size
    and sizes.available == fields[id.field].size
    and sizes.needed > sizes.available
    and have_room(positions[..id.position], plan, word)
    and every f in 0..id.field { word.size <= fields[f].size }
}

spec fn has_digit(word: [u8]) -> Bool {
  any byte in word { '0' <= byte <= '9' }
}

// Whether a lower position than this one is a spare on any sheet.
spec fn has_spare_before(plan: Plan, position: Size) -> Bool {
  any p in 0..position { plan.is_ever_spare(p) }
}

spec fn is_first_spare(positions: [List<Field>], plan: Plan, id: FieldId) -> Bool {
  has_field(positions, id)
    and plan.is_ever_spare(id.position)
    and not has_spare_before(plan, id.position)
    and id.field == 0
}
