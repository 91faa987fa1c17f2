import ./orders { BookSize, Books }

const largest = u64.max_value()

fn books_of(size: BookSize) -> Order { :cut_and_stack(Books { size }) }
fn at(offset: Size, size: Size) -> Field { Field { offset, size } }

// Why a job on a sheet of 10 bytes is refused.
fn refusal(first: u64, count: u64, take positions: List<List<Field>>) -> Text? {
  _ = Job(first, count, 10, :across, positions) catch e { return "{e}" }
  none
}

test "fields may touch, in any order, but not overlap or leave the sheet" {
  expect refusal(1, 2, [[at(5, 5)], [at(0, 5)]]) is none
  expect refusal(1, each(2, 0), [[at(0, 5)], [at(4, 5)]])
    == "position 0, field 0 shares a byte with position 1, field 0"
  expect refusal(1, 2, [[at(4, 5)], [at(6, 5)]]) == "position 1, field 0 reaches outside the sheet"
  expect refusal(1, 2, [[at(1 << 56, 1 << 56)]]) == "position 0, field 0 reaches outside the sheet"
}

test "a job is refused for the first reason that applies" {
  (narrow, overlapping, outside) = (at(0, 2), at(1, 2), at(9, 2))
  expect refusal(largest, 2, []) == "the job has no positions"
  expect refusal(largest, 2, [[narrow, overlapping, outside], [], []]) == "position 1 has no fields"
  expect refusal(largest, 2, [[narrow, overlapping, outside]])
    == "the serials would run past 64 bits"
  expect refusal(largest, 1, [[narrow, overlapping, outside]])
    == "position 0, field 2 reaches outside the sheet"
  expect refusal(largest, 1, [[narrow, overlapping]])
    == "position 0, field 0 shares a byte with position 0, field 1"
  expect refusal(largest, 1, [[narrow]])
    == "position 0, field 0: the number needs 20 bytes, and its field has 2"
}

test "a field only has to fit the serials that it gets" {
  positions: List<List<Field>> = [[at(0, 1)], [at(1, 2)]]
  expect Job(1, 18, 3, books_of(1), positions).sheet_count() == 9
  expect Job(1, 18, 3, each(:across, books_of(5)), positions) fails :too_narrow(
    FieldId { position: 0, field: 0 },
    TooNarrow { needed: 2, available: 1 },
  )
}

test "a field of no bytes shares none, and does for a position that's always blank" {
  expect refusal(1, 1, [[at(0, 5)], [at(each(0, 2, 10), 0)]]) is none
  expect Job(1, 2, 10, :across, [[at(0, 5)], [at(2, 0)]]) fails :too_narrow(_, _)
  expect refusal(1, 1, [[at(0, 5)], [at(11, 0)]]) == "position 1, field 0 reaches outside the sheet"
  expect refusal(1, 1, [[at(0, 5)], [at(2, 0), at(4, 2)]])
    == "position 0, field 0 shares a byte with position 1, field 1"
}

test "the largest count is made and searched at once" {
  two: List<List<Field>> = [[at(0, 20)], [at(20, 20)]]
  job = Job(1, largest, 40, books_of(10), two)
  expect job.sheet_count() == 9_223_372_036_854_775_810
  expect job.find(largest) == Place { sheet: 9_223_372_036_854_775_804, position: 1 }
  expect job.find(0) is none
  expect Job(1, largest, 20, books_of(10), [[at(0, 20)]]).sheet_count() == largest
  expect Job(2, largest, 40, books_of(10), two) fails :past_64_bits
}

test "three fields are refused exactly when some byte is in two of them" {
  var choices = List<Field>()
  for offset in 0..=5 {
    for size in 0..=5 - offset { choices.push(at(offset, size)) }
  }

  (a, b) = (choices[each(0..21)], choices[each(0..21)])
  for c in choices {
    positions: List<List<Field>> = [[a], [b, c]]
    _ = Job(1, 0, 5, :across, positions) catch e {
      :shared_byte(one, other) = e else panic("{e}")
      expect one != other
      expect have_common_byte([one, other].map(id => positions[id.position][id.field]))
      continue
    }

    expect not have_common_byte([a, b, c])
  }
}

fn have_common_byte(fields: [Field]) -> Bool {
  var used = Set<Int>()
  for field in fields {
    for byte in field.offset..field.offset + field.size { used.add(byte) }
  }

  used.size < fields.sum(field => field.size)
}
