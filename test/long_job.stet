// Stamps whole jobs backwards and reads each sheet back, as an auditor would. Every serial has to
// turn up exactly once, on both a stub and its ticket, and where `find` says that it is. Every
// other position has to show the word.
import numbering { Books, Field, Format, Groups, Job, Order, Place }

const count = 1_000_003

// Each position has a stub, a byte that's never touched, a ticket, and another such byte.
const stub_size = 20
const ticket_size = 26
const pitch = stub_size + ticket_size + 2

const ticket_format = Format(groups: Groups {}, fill: '*', align: :left)

fn fields_at(position: Size) -> List<Field> {
  [
    Field { offset: position * pitch, size: stub_size },
    Field { offset: position * pitch + stub_size + 1, size: ticket_size, format: ticket_format },
  ]
}

// Returns the number that a field's digits make, or none if it has none.
fn read_back(field: [u8]) -> u64? {
  var number: u64? = none
  for byte in field {
    if byte.is_digit() { number = (number else 0) * 10 + (byte - '0') }
  }

  number
}

fn audit(first: u64, order: Order, up: Size, word: Str = "") {
  job = Job(first, count, up * pitch, order, List.filled_by(up, fields_at), word)
  spare = "{word.pad_start(stub_size)}#{word.pad_end(ticket_size, '*')}#"
  var buffer = List.filled(up * pitch, u8('#')), seen = List.filled(count, false)
  for sheet in reverse 0..job.sheet_count() {
    job.stamp(sheet, edit buffer)
    for position in 0..up {
      bytes = buffer[position * pitch..(position + 1) * pitch]
      stub = read_back(bytes[..stub_size])
      if stub != read_back(bytes[stub_size..]) or bytes.count(byte => byte == '#') != 2 {
        panic("sheet {sheet} has {bytes.utf8_lossy()}")
      }

      if stub is none and bytes != spare.bytes { panic("a spare has {bytes.utf8_lossy()}") }
      serial = stub else continue
      if serial < first or serial - first >= count { panic("{serial} isn't in the job") }
      if replace(edit seen[serial - first], true) { panic("{serial} was printed twice") }
      if job.find(serial) != (Place { sheet, position }) { panic("{serial} was found elsewhere") }
    }
  }

  if seen.find(false) is some(index) { panic("{first + u64(index)} was never printed") }
}

fn main() {
  audit(0, :across, 7)
  audit(999_999_500_000, :cut_and_stack(Books { size: 25 }), 64, "VOID")

  // This job ends on the largest value, and has too many fields to compare every pair.
  audit(u64.max_value() - (count - 1), :cut_and_stack(Books {}), 100_000, "NOT VALID FOR A DRAW")
}
