// A small raffle press. It keeps one ticket in its print buffer, and rewrites only the two serials
// for each one that it prints.
import cli
import numbering { Format, Groups }

// Prints a roll of raffle tickets.
data Roll {
  first: u64 = 999_999,  // the first ticket's serial
  count: u64 = 3,        // how many tickets to print
} where count == 0 or count - 1 <= u64.max_value() - first, "the serials would run past 64 bits"

Roll is cli.Cli

// The stub's serial goes in place of the S's, and the ticket's in place of the T's.
const blank_ticket = """
  .--------------------.----------------------------------.
  | STUB               :   * *  HARVEST FAIR RAFFLE  * *  |
  | Name _____________ :      Keep this half to claim     |
  | No. SSSSSSSSSSSSSS :       No. TTTTTTTTTTTTTTTT       |
  '--------------------'----------------------------------'
  """

const stub_at = blank_ticket.find_bytes("SSS") else panic("the stub has no field")
const stub_size = 14
const stub_format = Format(min_digits: 8, groups: Groups { size: 4, separator: '-' }, align: :left)

const ticket_at = blank_ticket.find_bytes("TTT") else panic("the ticket has no field")
const ticket_size = 16
const ticket_format = Format(groups: Groups { size: 3, separator: ',' }, fill: '*')

fn stamp(edit buffer: [u8], number: u64) {
  stub_format.write(edit buffer[stub_at..stub_at + stub_size], number)
  ticket_format.write(edit buffer[ticket_at..ticket_at + ticket_size], number)
}

fn main() -> u8 {
  roll = cli.read<Roll>("demo") catch e { return cli.report(e) }
  var buffer = copy blank_ticket.bytes
  for offset in 0..roll.count {
    number = roll.first + offset
    stamp(edit buffer, number) catch e {
      Log.line("the press stopped at ticket {number}: {e}")
      return 1
    }

    Console.print(buffer.utf8() else panic("a ticket is all ASCII"))
  }

  0
}
