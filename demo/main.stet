// A small raffle press. It keeps one ticket or one sheet in its print buffer, and rewrites only the
// serials for each one that it prints.
import cli
import io
import numbering { BookSize, Books, Field, Format, Groups, Job, Order }
import system

// Prints raffle tickets, on a roll or on sheets.
data Run {
  first: u64 = 999_999,  // the first ticket's serial
  count: u64 = 3,        // how many tickets to print
  up: Up?,               // print sheets of this many tickets
  book: BookSize?,       // number the sheets to be cut and stacked, in books of this many
  void: cli.AnyText?,    // print this word on the sheets' spare tickets
}
  where up is not none or book is none, "--book needs --up",
    up is not none or void is none, "--void needs --up",
    not has_control_byte(void), "--void can't have a control byte, such as a newline or a tab",
    up is not none or is_within_64_bits(first, count), "the serials would run past 64 bits"

type Up = Int where 1 <= it <= 64

Run is cli.Cli { void as "--void WORD" }

// The word needn't be UTF-8.
fn word_of(void: cli.AnyText?) -> List<u8> { system.raw_name_bytes(void?.text() else "") }

fn has_control_byte(void: cli.AnyText?) -> Bool { word_of(void).any(byte => byte is 0..=31 | 127) }

// Only a roll needs this, since a job checks its own serials.
fn is_within_64_bits(first: u64, count: u64) -> Bool {
  count == 0 or count - 1 <= u64.max_value() - first
}

// The stub's serial goes in place of the S's, and the ticket's in place of the T's.
const artwork = """
  .--------------------.----------------------------------.
  | STUB               :   * *  HARVEST FAIR RAFFLE  * *  |
  | Name _____________ :      Keep this half to claim     |
  | No. SSSSSSSSSSSSSS :       No. TTTTTTTTTTTTTTTT       |
  '--------------------'----------------------------------'

  """

const stub = Field {
  offset: artwork.find_bytes("SSS") else panic("the stub has no field"),
  size: 14,
  format: Format(min_digits: 8, groups: Groups { size: 4, separator: '-' }, align: :left),
}

const ticket = Field {
  offset: artwork.find_bytes("TTT") else panic("the ticket has no field"),
  size: 16,
  format: Format(groups: Groups { size: 3, separator: ',' }, fill: '*'),
}

// As a loop over the fields, this would run a third more instructions.
fn stamp(edit buffer: [u8], number: u64) {
  write_serial(stub, edit buffer, number)
  write_serial(ticket, edit buffer, number)
}

inline fn write_serial(field: Field, edit buffer: [u8], number: u64) {
  field.format.write(edit buffer[field.offset..field.offset + field.size], number)
}

fn print_roll(run: Run, print: fn([u8]) fails io.Error) -> u8 {
  var buffer = copy artwork.bytes
  for offset in 0..run.count {
    number = run.first + offset
    stamp(edit buffer, number) catch e {
      Log.line("the press stopped at ticket {number}: {e}")
      return 1
    }

    print(buffer)
  }

  0
}

// The tickets on a sheet are one under another, since each ends with a newline.
fn fields_at(position: Size) -> List<Field> {
  top = position * artwork.size
  [Field { ..stub, offset: top + stub.offset }, Field { ..ticket, offset: top + ticket.offset }]
}

// `simd` gives the stamping here a copy for newer processors, which runs fewer instructions.
simd fn print_sheets(run: Run, up: Up, print: fn([u8]) fails io.Error) -> u8 {
  var buffer = artwork.repeat(up).into_bytes()
  order: Order = if run.book is some(size) { :cut_and_stack(Books { size }) } else { :across }
  word = word_of(run.void)
  job = Job(run.first, run.count, buffer.size, order, List.filled_by(up, fields_at), word) catch e {
    Log.line("the job was refused: {e}")
    return 1
  }

  for sheet in 0..job.sheet_count() {
    job.stamp(sheet, edit buffer)
    if sheet > 0 { print("\n") }
    print(buffer)
  }

  0
}

fn main() -> u8 {
  run = cli.read<Run>("demo") catch e { return cli.report(e) }
  var code: u8 = 0

  // This `print` fails as soon as output is lost, which stops the press on a full disk. With
  // `Console.print`, it would run on to the last ticket.
  io.with_stdout(print => {
    code = if run.up is some(up) { print_sheets(run, up, print) } else { print_roll(run, print) }
  }) catch io.Error(_) {
    return io.report(101, "The program couldn't write its standard output.")
  }

  code
}
