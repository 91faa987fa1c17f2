// test/no_division.py reads this program's machine code, and doesn't run it. All that a write is
// given is chosen at run time, so that the compiler can't drop any of its paths. The functions that
// the script starts from are `simd` so that they aren't inlined, and have a copy for each
// processor.
import numbering { Align, Books, Field, Format, Groups, Job, Mark, Order }

simd fn write_serial(format: Format, edit field: [u8], number: u64) -> Bool {
  format.write(edit field, number) catch _ { return false }
  true
}

simd fn measure_serial(format: Format, number: u64) -> Int { format.width(number) }

simd fn stamp_sheet(job: Job, sheet: u64, edit buffer: [u8]) -> Bool {
  job.stamp(sheet, edit buffer) catch _ { return false }
  true
}

// This does divide, so the script has to find that, or it isn't looking properly.
simd fn make_format(min_digits: Size, groups: Groups?, fill: Mark, align: Align) -> Format {
  Format(min_digits, groups, fill, align)
}

fn any_size() -> Size { Random.below(1 << 56) }
fn any_mark() -> Mark { Mark.of(u8(Random.below(256))) else ' ' }
fn any_number() -> u64 { (u64(any_size()) <<% 8) ^ u64(any_size()) }

fn any_job(format: Format) -> Job {
  books = Books { size: max(any_number(), 1) }
  order: Order = if Random.below(2) == 0 { :across } else { :cut_and_stack(books) }
  fields = List.filled(any_size(), Field { offset: any_size(), size: any_size(), format })
  word = List.filled(any_size(), u8(any_mark()))
  Job(any_number(), any_number(), any_size(), order, List.filled(any_size(), fields), word)
}

fn main() {
  groups = if Random.below(2) == 0 {
    none
  } else {
    Groups { size: 1 + any_size() / 2, separator: any_mark() }
  }

  align: Align = if Random.below(2) == 0 { :left } else { :right }
  format = make_format(any_size(), groups, any_mark(), align)
  var field = List.filled(any_size(), u8(0))
  did_fit = write_serial(format, edit field, any_number())
  Console.print("{did_fit} {field.utf8_lossy()} {measure_serial(format, any_number())}")
  did_stamp = stamp_sheet(any_job(format), any_number(), edit field)
  Console.print("{did_stamp} {field.utf8_lossy()}")
}
