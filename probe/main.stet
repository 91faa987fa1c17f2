// test/no_division.py reads this program's machine code, and doesn't run it. All that a write is
// given is chosen at run time, so that the compiler can't drop any of its paths.
import hint
import numbering { Align, Format, Groups, Mark }

fn write_serial(format: Format, edit field: [u8], number: u64) -> Bool {
  hint.no_inline()
  format.write(edit field, number) catch _ { return false }
  true
}

fn measure_serial(format: Format, number: u64) -> Int {
  hint.no_inline()
  format.width(number)
}

// The script has to find the division behind this call, or it isn't looking properly.
fn known_to_divide(number: u64, divisor: u64) -> u64 {
  hint.no_inline()
  remainder(number, divisor) +% remainder(divisor, number)
}

fn remainder(number: u64, divisor: u64) -> u64 {
  hint.no_inline()
  if divisor == 0 { 0 } else { number % divisor }
}

fn any_size() -> Size { Random.below(1 << 56) }
fn any_mark() -> Mark { Mark.of(u8(Random.below(256))) else ' ' }
fn any_number() -> u64 { (u64(any_size()) <<% 8) ^ u64(any_size()) }

fn main() {
  groups = if Random.below(2) == 0 {
    none
  } else {
    Groups { size: 1 + any_size() / 2, separator: any_mark() }
  }

  align: Align = if Random.below(2) == 0 { :left } else { :right }
  format = Format(any_size(), groups, any_mark(), align)
  var field = List.filled(any_size(), u8(0))
  did_fit = write_serial(format, edit field, any_number())
  Console.print("{did_fit} {field.utf8_lossy()} {measure_serial(format, any_number())}")
  Console.print("{known_to_divide(any_number(), any_number())}")
}
