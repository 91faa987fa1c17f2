// Times a whole job in each order: 100 million tickets, each with a stub.
import cli
import numbering { BookSize, Books, Field, Format, Groups, Job, Order }

data Run {
  first: u64 = 1,
  count: u64 = 100_000_000,
  up: Size = 8,
  book: BookSize = 25,
  word: Text = "",
}

Run is cli.Cli

const stub = Format(min_digits: 8, groups: Groups { size: 4, separator: '-' }, align: :left)
const ticket = Format(groups: Groups {}, fill: '*')

// Each ticket has this many bytes of the sheet, and its stub comes first.
const pitch = 48

fn fields_at(position: Size) -> List<Field> {
  [
    Field { offset: position * pitch, size: 16, format: stub },
    Field { offset: position * pitch + 16, size: 18, format: ticket },
  ]
}

fn time_job(run: Run, name: Str, order: Order) {
  var buffer = List.filled(run.up * pitch, u8(' ')), checksum: u64 = 0
  start = Clock.monotonic()
  job = Job(run.first, run.count, buffer.size, order, List.filled_by(run.up, fields_at), run.word)
  made = Clock.monotonic()
  for sheet in 0..job.sheet_count() {
    job.stamp(sheet, edit buffer)
    checksum = checksum.rotate_left(5) +% buffer.load_le64(1)
  }

  stamping = (Clock.monotonic() - made).ms()
  Console.print("{name}: made in {(made - start).micros()} µs, stamped in {stamping} ms")
  Console.print("checksum {checksum}")
}

fn main() -> u8 {
  run = cli.read<Run>("sheet_run") catch e { return cli.report(e) }
  time_job(run, "across", :across)
  time_job(run, "cut-and-stack", :cut_and_stack(Books { size: run.book }))
  0
}
