// Times 50 million serials in each of several formats, written into a sheet of 64 fields.
import numbering { Format, Groups }

const serials = 50_000_000
const fields = 64

fn time(name: Str, format: Format, field_size: Size, number_at: fn(u64) -> u64) {
  var sheet = List.filled(fields * field_size, u8(' '))
  start = Clock.monotonic()
  for i in 0..serials {
    at = i % fields * field_size
    format.write(edit sheet[at..at + field_size], number_at(u64(i)))
  }

  report(name, Clock.monotonic() - start, serials, sheet[..field_size])
}

// The smallest use makes a format, and writes one serial with it.
fn time_single_use() {
  formats = serials / 10
  var field = [u8(' '); 16]
  start = Clock.monotonic()
  for i in 0..formats {
    Format(min_digits: i % 8, groups: Groups { size: 3 + i % 2 }).write(edit field, u64(i))
  }

  report("single use", Clock.monotonic() - start, formats, field)
}

fn report(name: Str, elapsed: Duration, count: Int, sample: [u8]) {
  each_ns = (elapsed.float_seconds() * 1e9 / F64(count)).to_fixed(1)
  Console.print("{name.pad_end(14)}{each_ns.pad_start(6)} ns each  [{sample.utf8_lossy()}]")
}

fn main() {
  thousands = Format(groups: Groups {})
  time("zero-padded", Format(min_digits: 8), 8, i => i)
  time("space-padded", Format(), 12, i => i)
  time("thousands", thousands, 12, i => i)
  time("fours", Format(min_digits: 8, groups: Groups { size: 4, separator: '-' }), 9, i => i)
  time("twos", Format(groups: Groups { size: 2, separator: ' ' }), 12, i => i)
  time("fives", Format(groups: Groups { size: 5, separator: ' ' }), 12, i => i)
  time("ones", Format(groups: Groups { size: 1, separator: ' ' }), 16, i => i)
  time("left", Format(align: :left), 12, i => i >> 6)
  time("tiny field", Format(min_digits: 3), 3, i => i & 511)
  time("small field", Format(min_digits: 6), 6, i => i >> 6)
  time("wide field", thousands, 30, i => i)
  time("huge field", thousands, 48, i => i)
  time("largest", Format(), 20, i => u64.max_value() - i)
  time("largest, 1000s", thousands, 26, i => u64.max_value() - i)

  // The lengths are in no order here, so the processor can't predict them.
  time("any length", thousands, 26, i => {
    mixed = (i *% 0x9e37_79b9_7f4a_7c15).swap_bytes() *% 0x9e37_79b9_7f4a_7c15
    mixed >> Int(mixed >> 20 & 63)
  })

  time_single_use()
}
