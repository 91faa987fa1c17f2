// Times a long press run: 500 million consecutive serials, each on a stub and a ticket, and then 50
// million reprints in no order.
import cli
import numbering { Align, Format, GroupSize, Groups, Mark }

// The run's settings. They're read at run time, so that the compiler can't fold them into a write.
data Run {
  rolls: Size = 50,
  roll_size: u32 = 10_000_000,
  reprints: Size = 50_000_000,
  stub_digits: Size = 8,
  stub_group: GroupSize = 4,
  padded_digits: Size = 12,
  ticket_group: GroupSize = 3,
  stub_align: Align = :left,
  ticket_align: Align = :right,
  dash: Mark = '-',
  comma: Mark = ',',
  space: Mark = ' ',
  star: Mark = '*',
}

Run is cli.Cli {
  stub_align as "--stub-align", ticket_align as "--ticket-align"
}

const tickets_per_sheet = 64
const stub_size = 16
const padded_size = 12
const starred_size = 18
const reprint_size = 26

// Each ticket has this many bytes of the sheet, and its stub comes first.
const pitch = 48

// Stands in for the rollers, by folding one ticket's bytes into a checksum. They take turns.
fn print(sheet: [u8], sheets_done: Size, checksum: u64) -> u64 {
  var sum = checksum
  at = sheets_done % tickets_per_sheet * pitch
  for offset in 0..pitch by 8 { sum = sum.rotate_left(5) +% sheet.load_le64(at + offset) }
  sum
}

fn print_roll(
  edit sheet: [u8],
  stub: Format,
  ticket: Format,
  ticket_size: Size,
  first: u64,
  count: Size,
) -> u64 {
  var checksum: u64 = 0
  for done in 0..count by tickets_per_sheet {
    for slot in 0..min(tickets_per_sheet, count - done) {
      serial = first + u64(done + slot)
      at = slot * pitch
      stub.write(edit sheet[at..at + stub_size], serial)
      ticket.write(edit sheet[at + stub_size..at + stub_size + ticket_size], serial)
    }

    checksum = print(sheet, done / tickets_per_sheet, checksum)
  }

  checksum
}

const powers_of_ten = List.filled_by(20, n => u64(10).pow(n))

// Returns a number of one to twenty digits, with each length as likely as the next.
fn reprint_number(index: Size) -> u64 {
  mixed = (u64(index) *% 0x9e37_79b9_7f4a_7c15).swap_bytes() *% 0x9e37_79b9_7f4a_7c15
  length = Int(mixed.mul_high(20))
  low = powers_of_ten[length]
  high = powers_of_ten.get(length + 1) else u64.max_value()
  low + mixed.swap_bytes().mul_high(high - low)
}

fn print_reprints(edit sheet: [u8], format: Format, count: Size) -> u64 {
  var checksum: u64 = 0
  for done in 0..count by tickets_per_sheet {
    for slot in 0..min(tickets_per_sheet, count - done) {
      at = slot * pitch
      format.write(edit sheet[at..at + reprint_size], reprint_number(done + slot))
    }

    checksum = print(sheet, done / tickets_per_sheet, checksum)
  }

  checksum
}

fn main() -> u8 {
  run = cli.read<Run>("press_run") catch e { return cli.report(e) }
  dashes = Groups { size: run.stub_group, separator: run.dash }
  commas = Groups { size: run.ticket_group, separator: run.comma }
  stub = Format(run.stub_digits, dashes, run.space, run.stub_align)
  padded = Format(run.padded_digits, none, run.space, run.ticket_align)
  starred = Format(groups: commas, fill: run.star, align: run.ticket_align)
  thousands = Format(groups: commas, fill: run.space, align: run.ticket_align)

  var sheet = List.filled(tickets_per_sheet * pitch, u8(' '))
  var checksum: u64 = 0
  start = Clock.monotonic()
  for roll in 0..run.rolls {
    // The rolls start at 1, 12, 123 and so on, and each start gets both kinds of ticket.
    first = 123_456_789_012 / powers_of_ten[11 - roll / 2 % 12]
    (ticket, size) = if roll % 2 == 0 { (padded, padded_size) } else { (starred, starred_size) }
    checksum +%= print_roll(edit sheet, stub, ticket, size, first, run.roll_size)
  }

  rolls_end = Clock.monotonic()
  checksum +%= print_reprints(edit sheet, thousands, run.reprints)
  Log.line(
    "rolls {(rolls_end - start).ms()} ms, reprints {(Clock.monotonic() - rolls_end).ms()} ms"
  )
  Console.print("checksum {checksum}")
  0
}
