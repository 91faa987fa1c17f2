// A small raffle press. It keeps one ticket or one sheet in its print buffer, and rewrites only the
// serials for each one that it prints.
import cli
import io
import numbering { BookSize, Books, Field, Format, Groups, Job, Order }
import system

// Prints raffle tickets, on a roll or on sheets.
data Run {
  first: u64 = 999_999,  // the first ticket's serial
  count: u64 = 3,        // how many tickets to print
  up: Up?,               // print sheets of this many tickets
  book: BookSize?,       // number the sheets to be cut and stacked, in books of this many
  void: cli.AnyText?,    // print this word on the sheets' spare tickets
}
  where up is not none or book is none, "--book needs --up",
    up is not none or void is none, "--void needs --up",
    not word_of(void).any(byte => byte is 0..=31 | 127),
    "--void can't have a control byte, such as a newline or a tab",
    up is not none or count == 0 or count - 1 <= u64.max_value() - first,
    "the serials would run past 64 bits"

type Up = Int where 1 <= it <= 64

Run is cli.Cli { void as "--void WORD" }

// The word needn't be UTF-8.
fn word_of(void: cli.AnyText?) -> List<u8> { system.raw_name_bytes(void?.text() else "") }

// The stub's serial goes in place of the S's, and the ticket's in place of the T's.
const artwork = """
  .--------------------.----------------------------------.
  | STUB               :   * *  HARVEST FAIR RAFFLE  * *  |
  | Name _____________ :      Keep this half to claim     |
  | No. SSSSSSSSSSSSSS :       No. TTTTTTTTTTTTTTTT       |
  '--------------------'----------------------------------'

  """

const stub_at = artwork.find_bytes("SSS") else panic("the stub has no field")
const stub_size = 14
const stub_format = Format(min_digits: 8, groups: Groups { size: 4, separator: '-' }, align: :left)

const ticket_at = artwork.find_bytes("TTT") else panic("the ticket has no field")
const ticket_size = 16
const ticket_format = Format(groups: Groups { size: 3, separator: ',' }, fill: '*')

fn stamp(edit buffer: [u8], number: u64) {
  stub_format.write(edit buffer[stub_at..stub_at + stub_size], number)
  ticket_format.write(edit buffer[ticket_at..ticket_at + ticket_size], number)
}

fn print_roll(run: Run, print: fn([u8]) fails io.Error) -> u8 {
  var buffer = copy artwork.bytes
  for offset in 0..run.count {
    number = run.first + offset
    stamp(edit buffer, number) catch e {
      Log.line("the press stopped at ticket {number}: {e}")
      return 1
    }

    print(buffer)
  }

  0
}

// The tickets on a sheet are one under another, since each ends with a newline.
fn fields_at(position: Size) -> List<Field> {
  top = position * artwork.size
  [
    Field { offset: top + stub_at, size: stub_size, format: stub_format },
    Field { offset: top + ticket_at, size: ticket_size, format: ticket_format },
  ]
}

fn print_sheets(run: Run, up: Up, print: fn([u8]) fails io.Error) -> u8 {
  var buffer = artwork.repeat(up).into_bytes()
  order: Order = if run.book is some(size) { :cut_and_stack(Books { size }) } else { :across }
  word = word_of(run.void)
  job = Job(run.first, run.count, buffer.size, order, List.filled_by(up, fields_at), word) catch e {
    Log.line("the job was refused: {e}")
    return 1
  }

  for sheet in 0..job.sheet_count() {
    job.stamp(sheet, edit buffer)
    if sheet > 0 { print("\n") }
    print(buffer)
  }

  0
}

fn main() -> u8 {
  run = cli.read<Run>("demo") catch e { return cli.report(e) }
  var code: u8 = 0
  io.with_stdout(print => {
    code = if run.up is some(up) { print_sheets(run, up, print) } else { print_roll(run, print) }
  }) catch io.Error(_) {
    return io.report(101, "The program couldn't write its standard output.")
  }

  code
}
