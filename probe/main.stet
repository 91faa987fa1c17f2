// test/no_division.py reads this program's machine code, and doesn't run it. All that a write is
// given is chosen at run time, so that the compiler can't drop any of its paths. The functions that
// the script starts from are `simd` so that they aren't inlined, and have a copy for each
// processor.
import numbering { Align, Format, Groups, Mark }

simd fn write_serial(format: Format, edit field: [u8], number: u64) -> Bool {
  format.write(edit field, number) catch _ { return false }
  true
}

simd fn measure_serial(format: Format, number: u64) -> Int { format.width(number) }

// This does divide, so the script has to find that, or it isn't looking properly.
simd fn make_format(min_digits: Size, groups: Groups?, fill: Mark, align: Align) -> Format {
  Format(min_digits, groups, fill, align)
}

fn any_size() -> Size { Random.below(1 << 56) }
fn any_mark() -> Mark { Mark.of(u8(Random.below(256))) else ' ' }
fn any_number() -> u64 { (u64(any_size()) <<% 8) ^ u64(any_size()) }

fn main() {
  groups = if Random.below(2) == 0 {
    none
  } else {
    Groups { size: 1 + any_size() / 2, separator: any_mark() }
  }

  align: Align = if Random.below(2) == 0 { :left } else { :right }
  format = make_format(any_size(), groups, any_mark(), align)
  var field = List.filled(any_size(), u8(0))
  did_fit = write_serial(format, edit field, any_number())
  Console.print("{did_fit} {field.utf8_lossy()} {measure_serial(format, any_number())}")
}
