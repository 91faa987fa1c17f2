import random { Rng }
import ./helpers { books_of, format_of, largest, order_of }
import ./plain
import ./texts { Groups }

fn at(offset: Size, size: Size) -> Field { Field { offset, size } }

// Why a job on a sheet of 10 bytes is refused.
fn refusal(first: u64, count: u64, take positions: List<List<Field>>) -> Text? {
  _ = Job(first, count, 10, :across, positions) catch e { return "{e}" }
  none
}

fn too_long(position: Size, field: Size, needed: Size, available: Size) -> BadJob {
  :word_too_long(FieldId { position, field }, TooLong { needed, available })
}

fn digit_at(position: Size) -> BadJob { :word_has_digit(FieldId { position, field: 0 }) }

fn have_common_byte(fields: [Field]) -> Bool {
  var used = Set<Int>()
  for field in fields {
    for byte in field.offset..field.offset + field.size { used.add(byte) }
  }

  used.size < fields.sum(field => field.size)
}

fn Job.stamped(self, sheet: u64) -> Text {
  var buffer = List.filled(@sheet_size, u8('#'))
  @stamp(sheet, edit buffer)
  buffer.utf8_lossy()
}

fn stubs_and_tickets(word: [u8] = "", count: u64 = 3) -> Job {
  stub = Format(min_digits: 4, fill: '.', align: :left)
  ticket = Format(groups: Groups {}, fill: '*')
  positions: List<List<Field>> = [
    [Field { offset: 0, size: 5, format: stub }, Field { offset: 6, size: 6, format: ticket }],
    [Field { offset: 13, size: 5, format: stub }, Field { offset: 19, size: 6, format: ticket }],
  ]

  Job(999, count, 26, books_of(1), positions, word)
}

fn one_narrow_of_three(first: u64, count: u64, order: Order, word: [u8]) -> Job {
  format = Format(fill: '.')
  positions: List<List<Field>> = [
    [Field { offset: 0, size: 1, format }],
    [Field { offset: 1, size: 4, format }],
    [Field { offset: 5, size: 4, format }],
  ]

  Job(first, count, 9, order, positions, word)
}

// Only the first position has leading zeros.
fn from_two(word: [u8], count: u64 = 1) -> Job {
  padded = Field { offset: 0, size: 8, format: Format(min_digits: 4) }
  Job(2, count, 16, :across, [[padded], [at(8, 8)]], word)
}

// A job is refused for the first reason that applies.

test "a job is refused for the first reason that applies" {
  (narrow, overlapping, outside) = (at(0, 2), at(1, 2), at(9, 2))
  expect refusal(largest, 2, []) == "the job has no positions"
  expect refusal(largest, 2, [[narrow, overlapping, outside], [], []]) == "position 1 has no fields"
  expect refusal(largest, 2, [[narrow, overlapping, outside]])
    == "the serials would run past 64 bits"
  expect refusal(largest, 1, [[narrow, overlapping, outside]])
    == "position 0, field 2 reaches outside the sheet"
  expect refusal(largest, 1, [[narrow, overlapping]])
    == "position 0, field 0 shares a byte with position 0, field 1"
  expect refusal(largest, 1, [[narrow]])
    == "position 0, field 0: the number needs 20 bytes, and its field has 2"
}

test "the first field that would show a long word is named, after any other reason" {
  expect one_narrow_of_three(1, 4, :across, "CANCELLED") fails too_long(1, 0, 9, 4)
  expect one_narrow_of_three(1, 4, books_of(1), "CANCELLED") fails too_long(2, 0, 9, 4)
  expect one_narrow_of_three(7, 4, :across, "CANCELLED") fails :too_narrow(
    FieldId { position: 0, field: 0 },
    TooNarrow { needed: 2, available: 1 },
  )

  expect one_narrow_of_three(1, 0, each(:across, books_of(1)), "CANCELLED").sheet_count() == 0
}

test "a word's length is checked before its digits" {
  expect from_two("VOID 2027") fails too_long(1, 0, 9, 8)
  expect Job(1, 1, 9, :across, [[at(0, 4)], [at(4, 4), at(8, 1)]], "22") fails too_long(1, 1, 2, 1)
}

// Fields are inside the sheet, and share no byte.

test "fields may touch, in any order, but not overlap or leave the sheet" {
  expect refusal(1, 2, [[at(5, 5)], [at(0, 5)]]) is none
  expect refusal(1, each(2, 0), [[at(0, 5)], [at(4, 5)]])
    == "position 0, field 0 shares a byte with position 1, field 0"
  expect refusal(1, 2, [[at(4, 5)], [at(6, 5)]]) == "position 1, field 0 reaches outside the sheet"
  expect refusal(1, 2, [[at(1 << 56, 1 << 56)]]) == "position 0, field 0 reaches outside the sheet"
}

test "three fields are refused exactly when some byte is in two of them" {
  var choices = List<Field>()
  for offset in 0..=5 {
    for size in 0..=5 - offset { choices.push(at(offset, size)) }
  }

  (a, b) = (choices[each(0..21)], choices[each(0..21)])
  for c in choices {
    positions: List<List<Field>> = [[a], [b, c]]
    _ = Job(1, 0, 5, :across, positions) catch e {
      :shared_byte(one, other) = e else panic("{e}")
      expect one != other
      expect have_common_byte([one, other].map(id => positions[id.position][id.field]))
      continue
    }

    expect not have_common_byte([a, b, c])
  }
}

test "a field of no bytes shares none, and does for a position that's always a spare" {
  expect refusal(1, 1, [[at(0, 5)], [at(each(0, 2, 10), 0)]]) is none
  expect Job(1, 2, 10, :across, [[at(0, 5)], [at(2, 0)]]) fails :too_narrow(_, _)
  expect refusal(1, 1, [[at(0, 5)], [at(11, 0)]]) == "position 1, field 0 reaches outside the sheet"
  expect refusal(1, 1, [[at(0, 5)], [at(2, 0), at(4, 2)]])
    == "position 0, field 0 shares a byte with position 1, field 1"
}

// A field has to fit the serials that it gets.

test "a field only has to fit the serials that it gets" {
  positions: List<List<Field>> = [[at(0, 1)], [at(1, 2)]]
  expect Job(1, 18, 3, books_of(1), positions).sheet_count() == 9
  expect Job(1, 18, 3, each(:across, books_of(5)), positions) fails :too_narrow(
    FieldId { position: 0, field: 0 },
    TooNarrow { needed: 2, available: 1 },
  )
}

test "the last sheet may fill its fields exactly" {
  expect Job(1, 18, 3, books_of(1), [[at(0, 1)], [at(1, 2)]]).stamped(8) == "918"
}

test "the first narrow field goes by its position, and not by its offset" {
  swapped: List<List<Field>> = [[at(2, 2)], [at(0, 2)]]
  expect Job(100, 2, 4, :across, swapped) fails :too_narrow(
    FieldId { position: 0, field: 0 },
    TooNarrow { needed: 3, available: 2 },
  )

  expect Job(98, 2, 4, :across, swapped).stamped(0) == "9998"
}

test "a sheet of no bytes does only for a job of no serials" {
  expect Job(1, 0, 0, :across, [[at(0, 0)]]).sheet_count() == 0
  expect Job(1, 1, 0, :across, [[at(0, 0)]]) fails :too_narrow(
    FieldId { position: 0, field: 0 },
    TooNarrow { needed: 1, available: 0 },
  )
}

// A spare's fields have to fit the word.

test "a word that's too long is refused, unless there's no spare" {
  expect stubs_and_tickets("NO SALE") fails too_long(1, 0, 7, 5)
  expect stubs_and_tickets("NO SALE", count: 4).stamped(1) == "1000.#*1,000#1002.#*1,002#"
  expect "{too_long(1, 0, 7, 5)}"
    == "position 1, field 0: the word needs 7 bytes, and its field has 5"
}

test "a position that's never a spare needs no room for the word" {
  across = one_narrow_of_three(1, 4, :across, "VOID")
  expect across.stamped(0) == "1...2...3" and across.stamped(1) == "4VOIDVOID"
  stacked = one_narrow_of_three(1, 4, books_of(1), "VOID")
  expect stacked.stamped(0) == "1...3VOID" and stacked.stamped(1) == "2...4VOID"
}

test "a field of no bytes has no room for a word" {
  expect Job(1, 1, 10, :across, [[at(0, 5)], [at(5, 5), at(2, 0)]], "X") fails too_long(1, 1, 1, 0)
}

// No spare shows a digit.

test "a word with a digit is refused, whether or not it resembles a serial" {
  expect from_two(each("0002", "2", "2 ", "02", "No. 2", "1O00")) fails digit_at(1)
  expect from_two(each("V01D", "VOID 9", "NO 7", "00")) fails digit_at(1)
  expect "{digit_at(1)}" == "position 1, field 0: the word can't have a digit"
}

test "a word of twenty digits is refused" {
  word = each("18446744073709551615", "18446744073709551616")
  expect Job(1, 1, 40, :across, [[at(0, 20)], [at(20, 20)]], word) fails digit_at(1)
}

test "a word may match another position's fill, but not its digits" {
  positions: List<List<Field>> = [
    [Field { offset: 0, size: 4, format: Format(fill: 'X') }],
    [at(4, 4)],
  ]

  expect Job(2, 1, 8, :across, positions, "XXX2") fails digit_at(1)
  expect Job(2, 1, 8, :across, positions, "XXXX").stamped(0) == "XXX2XXXX"
}

test "the first field that would show a digit is named" {
  three: List<List<Field>> = [[at(0, 4)], [at(4, 4)], [at(8, 4)]]
  expect Job(1, 4, 12, :across, three, "A7") fails digit_at(1)
  expect Job(1, 4, 12, books_of(1), three, "A7") fails digit_at(2)
  expect stubs_and_tickets(each("1000", "1000.", "1,000", "999", "**999", "0000")) fails digit_at(1)
}

test "a word may have a digit if there's no spare" {
  expect from_two("0002", count: 2).stamped(0) == "    0002       3"
  expect from_two("0002", count: 0).sheet_count() == 0
  expect stubs_and_tickets("1000", count: 4).stamped(1) == "1000.#*1,000#1002.#*1,002#"
}

test "a short word is refused exactly when its field would show a digit" {
  style = plain.Style {
    min_digits: each(0, 2),
    group_size: each(0, 1, 2),
    separator: '-',
    fill: each('-', '*'),
    is_left_aligned: each(false, true),
  }

  size = each(4, 6)
  spare = Field { offset: 1, size, format: format_of(style) }

  var words: List<List<u8>> = [[]]
  for _ in 0..4 {
    words = words.flat_map(word => "01-*".bytes.map(byte => word + [byte]))
  }

  for longest in words {
    for word_size in 0..=4 {
      word = longest[..word_size]
      shown = plain.filled_out(style, word, size) else panic("the word doesn't fit")
      var refused: BadJob? = none
      _ = Job(1, 1, 7, :across, [[at(0, 1)], [spare]], word) catch e { refused = e }
      expect refused == if plain.has_digit(shown) { digit_at(1) } else { none }
    }
  }
}

// Each serial has one place, whatever the count.

test "a job of no serials has no sheets" {
  job = Job(1, 0, 10, each(:across, books_of(5)), [[at(0, 5)], [at(5, 5)]])
  expect job.sheet_count() == 0
  expect job.stamped(0) fails :no_such_sheet
  expect job.find(each(0, 1)) is none
}

test "a stack that's deepened to whole books leaves spares under the last serial" {
  job = Job(7, 7, 6, books_of(3), [[at(0, 3)], [at(3, 3)]])
  expect job.sheet_count() == 6
  expect job.stamped(0) == "  7 13" and job.stamped(1) == "  8   " and job.stamped(5) == " 12   "
  expect job.find(12) == Place { sheet: 5, position: 0 }
  expect job.find(13) == Place { sheet: 0, position: 1 }
  expect job.find(each(6, 14)) is none
}

test "the largest count is made and searched at once" {
  two: List<List<Field>> = [[at(0, 20)], [at(20, 20)]]
  job = Job(1, largest, 40, books_of(10), two)
  expect job.sheet_count() == 9_223_372_036_854_775_810
  expect job.find(largest) == Place { sheet: 9_223_372_036_854_775_804, position: 1 }
  expect job.find(0) is none
  expect Job(1, largest, 20, books_of(10), [[at(0, 20)]]).sheet_count() == largest
  expect Job(2, largest, 40, books_of(10), two) fails :past_64_bits
}

test "a position is a spare after the largest serial" {
  job = Job(1, largest, 40, books_of(10), [[at(0, 20)], [at(20, 20)]])
  expect job.stamped(9_223_372_036_854_775_804) == " 922337203685477580518446744073709551615"
  expect job.stamped(9_223_372_036_854_775_805) == " 9223372036854775806                    "
}

test "the word follows the largest serial, and is checked at once" {
  two: List<List<Field>> = [[at(0, 20)], [at(20, 20)]]
  job = Job(1, largest, 40, books_of(10), two, "VOID")
  expect job.stamped(9_223_372_036_854_775_804) == " 922337203685477580518446744073709551615"
  expect job.stamped(9_223_372_036_854_775_805) == " 9223372036854775806                VOID"
  expect Job(1, largest, 40, books_of(10), two, "X".repeat(21)) fails too_long(1, 0, 21, 20)
}

// A stamp sets every field, or is refused and changes nothing.

test "sheets are stamped over one another, and again" {
  job = stubs_and_tickets()
  var buffer = List.filled(26, u8('#'))
  job.stamp(0, edit buffer)
  expect buffer.utf8_lossy() == "0999.#***999#1001.#*1,001#"
  job.stamp(1, edit buffer)
  expect buffer.utf8_lossy() == "1000.#*1,000#.....#******#"
  expect job.stamp(2, edit buffer) fails :no_such_sheet
  expect buffer.utf8_lossy() == "1000.#*1,000#.....#******#"
  job.stamp(0, edit buffer)
  expect buffer.utf8_lossy() == "0999.#***999#1001.#*1,001#"
}

test "a word is stamped over a serial, and a serial over the word" {
  job = stubs_and_tickets("VOID")
  var buffer = List.filled(26, u8('#'))
  job.stamp(0, edit buffer)
  expect buffer.utf8_lossy() == "0999.#***999#1001.#*1,001#"
  job.stamp(1, edit buffer)
  expect buffer.utf8_lossy() == "1000.#*1,000#VOID.#**VOID#"
  job.stamp(0, edit buffer)
  expect buffer.utf8_lossy() == "0999.#***999#1001.#*1,001#"
}

test "a buffer of the wrong size is refused unchanged, but a missing sheet comes first" {
  var buffer = List.filled(each(0, 25, 27), u8('#'))
  expect stubs_and_tickets().stamp(0, edit buffer) fails :wrong_size
  expect stubs_and_tickets().stamp(each(2, largest), edit buffer) fails :no_such_sheet
  expect buffer.all(byte => byte == '#')
  expect "{BadStamp.wrong_size}" == "the buffer isn't the sheet's size"
  expect "{BadStamp.no_such_sheet}" == "the job has no such sheet"
}

// A spare shows the word as it stands.

test "a word gets no zeros or separators, and may fill a field or be empty" {
  expect stubs_and_tickets("SPARE").stamped(1) == "1000.#*1,000#SPARE#*SPARE#"
  expect stubs_and_tickets("X").stamped(1) == "1000.#*1,000#X....#*****X#"
  expect stubs_and_tickets("").stamped(1) == "1000.#*1,000#.....#******#"
}

test "a word is any bytes, and the job keeps its own copy" {
  var word: List<u8> = [0xe5, 0, 0xff], buffer = List.filled(26, u8('#'))
  job = stubs_and_tickets(word)
  word.fill('?')
  job.stamp(1, edit buffer)
  expect buffer[13..] == concat([[0xe5, 0, 0xff], "..#***", [0xe5, 0, 0xff], "#"])
}

test "a word with no digit is stamped as it stands, even with a control byte" {
  expect from_two("VOID").stamped(0) == "    0002    VOID"
  expect from_two("/:").stamped(0) == "    0002      /:"
  expect from_two("VOID\n").stamped(0) == "    0002   VOID\n"
}

test "a serial gains a group, and the word follows it in the same wide field" {
  format =
    Format(min_digits: 5, groups: Groups { size: 2, separator: '-' }, fill: '.', align: :left)
  positions: List<List<Field>> =
    List.filled_by(3, p => [Field { offset: p * 33, size: 33, format }])
  job = Job(99_999, 2, 99, :across, positions, "VOID")
  expect job.sheet_count() == 1
  expect job.stamped(0)
    == "9-99-99" + ".".repeat(26) + "10-00-00" + ".".repeat(25) + "VOID" + ".".repeat(29)
}

// The rest of this file checks all of those rules at once, against the plain version.

data PlainField { id: FieldId, offset: Size, size: Size, style: plain.Style }

const slots = 12
const slot_size = 36

// Makes one to three fields for each position, scattered over a sheet's slots. Most are about as
// wide as `serial` needs, so that a job near it may or may not fit.
fn scattered_fields(edit rng: Rng, positions: Size, serial: u64) -> List<PlainField> {
  var offsets = List.filled_by(slots, slot => slot * slot_size), fields = List<PlainField>()
  rng.shuffle(edit offsets)
  for position in 0..positions {
    for field in 0..1 + rng.below(3) {
      style = plain.Style {
        min_digits: u8(rng.below(6)),
        group_size: u8([0, 2, 3, 4][rng.below(4)]),
        separator: '-',
        fill: 'a' + u8(fields.size),
        is_left_aligned: rng.chance(0.5),
      }

      size = plain.text(style, serial).size + rng.below(7)
      id = FieldId { position, field }
      fields.push(PlainField { id, offset: offsets[fields.size], size, style })
    }
  }

  fields
}

// Tries each field with every serial that it gets, and then with the word if it gets that.
fn plain_refusal(fields: [PlainField], sheets: [List<u64?>], word: [u8]) -> BadJob? {
  for field in fields {
    serials = sheets.filter_map(sheet => sheet[field.id.position])
    needed = serials.map(serial => plain.text(field.style, serial).size).max() else continue
    if needed > field.size {
      return :too_narrow(field.id, TooNarrow { needed, available: field.size })
    }
  }

  spares = fields.filter(field => sheets.any(sheet => sheet[field.id.position] is none))
  for field in spares {
    if word.size > field.size {
      return :word_too_long(field.id, TooLong { needed: word.size, available: field.size })
    }
  }

  for field in spares {
    if plain.has_digit(word) { return :word_has_digit(field.id) }
  }

  none
}

fn plain_sheet(fields: [PlainField], serials: [u64?], word: [u8]) -> List<u8> {
  var sheet = List.filled(slots * slot_size, u8('#'))
  for field in fields {
    bytes = if serials[field.id.position] is some(serial) {
      plain.field(field.style, serial, field.size) else panic("{serial} doesn't fit")
    } else {
      plain.filled_out(field.style, word, field.size) else panic("the word doesn't fit")
    }

    for i, byte in bytes { sheet[field.offset + i] = byte }
  }

  sheet
}

test "jobs near each power of ten match the plain version, stamped backwards" (seed: u64) {
  var rng = random.new(seed)
  kind_of_word = each("none", "any bytes", "no digits", "a serial")
  for exponent in 1..20 {
    first = u64(10).pow(exponent) - u64(rng.below(11))
    (count, up, book_size) = (rng.below(20), 1 + rng.below(4), rng.below(5))
    fields = scattered_fields(edit rng, up, first)
    sheets = plain.sheets(first, count, up, book_size)
    word: List<u8> = match kind_of_word {
      "none" => []
      "any bytes" => rng.bytes(1 + rng.below(exponent + 6))
      "no digits" => rng.bytes(1 + rng.below(exponent + 6)).filter(byte => not byte.is_digit())
      else => plain.text(fields[rng.below(fields.size)].style, first)
    }

    var positions = List.filled(up, List<Field>())
    for field in fields {
      real = Field { offset: field.offset, size: field.size, format: format_of(field.style) }
      positions[field.id.position].push(real)
    }

    job = Job(first, u64(count), slots * slot_size, order_of(book_size), positions, word) catch e {
      expect plain_refusal(fields, sheets, word) == e
      continue
    }

    expect plain_refusal(fields, sheets, word) is none
    expect job.sheet_count() == u64(sheets.size)
    var buffer = List.filled(slots * slot_size, u8('#'))
    for sheet, serials in reverse sheets {
      job.stamp(u64(sheet), edit buffer)
      expect buffer == plain_sheet(fields, serials, word)
    }
  }
}
