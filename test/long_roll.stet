// Writes 30 million serials in a row, and compares each with an odometer, which counts by turning
// the characters of its own text and does no arithmetic on the number.
import numbering { Format, Groups }

const serials_per_roll = 10_000_000

fn advance(edit odometer: [u8]) {
  for i in reverse 0..odometer.size {
    match odometer[i] {
      '0'..='8' => {
        odometer[i] += 1
        return
      }
      '9' => odometer[i] = '0'
      else => {}
    }
  }
}

fn check_roll(format: Format, first: u64, first_text: Str) {
  var odometer = copy first_text.bytes
  var field = List.filled(odometer.size, u8('?'))
  for offset in 0..serials_per_roll {
    number = first + u64(offset)
    format.write(edit field, number)
    if field != odometer { panic("{number} was written as {field.utf8_lossy()}") }
    advance(edit odometer)
  }
}

fn main() {
  check_roll(Format(min_digits: 7), 0, "  0000000")

  dashed =
    Format(min_digits: 11, groups: Groups { size: 4, separator: '-' }, fill: '*', align: :left)
  check_roll(dashed, 9_995_000_000, "099-9500-0000**")

  // This roll ends on the largest value.
  check_roll(Format(groups: Groups {}), 18_446_744_073_699_551_616, "18,446,744,073,699,551,616")
}
