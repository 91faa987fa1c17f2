# numbering
Writes padded, grouped serial numbers straight into a ticket press's print buffers. It takes any u64, produces its digits in pairs without dividing, and never allocates.

Add it to your program with `stet add PATH/TO/THIS/FOLDER press/numbering`.

```stet
import press/numbering { Format, Groups }

const serial = Format(min_digits: 6, groups: Groups { size: 3, separator: '-' }, fill: '*')

fn main() {
  var buffer = copy "No. [         ]".bytes
  serial.write(edit buffer[5..14], 1234)
  Console.print(buffer.utf8_lossy())  // No. [**001-234]

  // This needs 11 bytes, so it's refused, and the buffer stays as it was.
  serial.write(edit buffer[5..14], 123_456_789) catch e { Log.line("{e}") }
}
```

| Call | What it does |
|-|-|
| `Format(…)` | Describes the padding and grouping. Make it once, and use it for every ticket. |
| `format.write(edit field, number)` | Sets every byte of `field`, or fails with `TooNarrow { needed, available }`. After a failure the field still has the last ticket's serial, so don't print it. |
| `format.width(number)` | Returns the narrowest field that the number fits in. Ask it of a roll's last serial before you start the press. |

| Setting | Default | What it does |
|-|-|-|
| `min_digits` | 1 | Adds leading zeros up to this many digits. They're grouped like any others. |
| `groups` | none | Puts a separator between groups of digits, counted from the right. `Groups {}` gives 1,234,567. |
| `fill` | `' '` | The byte for the rest of the field. |
| `align` | `:right` | The end of the field that the number goes to, `:left` or `:right`. |

A fill or a separator is a `Mark`, which is any byte but a digit, and a group has at least one digit. To check settings that come from outside, use `Mark.of(byte)` and `GroupSize.of(n)`, which return none for a bad one.

## The demo
demo/main.stet is a small press, which stamps each serial on a ticket and its stub.

    stet build demo/main.stet -o tmp/demo && tmp/demo --first 1000000 --count 1

    .--------------------.----------------------------------.
    | STUB               :   * *  HARVEST FAIR RAFFLE  * *  |
    | Name _____________ :      Keep this half to claim     |
    | No. 0100-0000      :       No. *******1,000,000       |
    '--------------------'----------------------------------'

## Speed
bench/main.stet writes 50 million serials in each of eight ways. On one core of a shared Xeon, an eight-digit serial took 6 to 14 ns, so 50 million took about half a second. Twenty digits with commas took 14 to 20 ns, and numbers of unpredictable length 30 to 40 ns.

    stet build bench/main.stet -o tmp/bench && tmp/bench

## What's proved
For every number, format and field:
- After a write, every byte of the field is the right one: the digit that repeated division by ten gives, a leading zero, a separator or the fill. No digit is cut off.
- A number is refused exactly when its digits, zeros and separators need more bytes than the field has, and then no byte changes.
- A write always ends, and can't panic.

The compiler checks that a write never allocates in this package's native build. It can't touch anything outside the field, since that slice is all that it's given.

## What's only tested
- The two sizes in a `TooNarrow`, its message, and the demo.
- That the claims describe the right layout. The tests compare whole buffers with a plain version (plain.tests) for zero, the largest value, both sides of every power of ten and of two, and generated cases. test/long_roll.stet compares 30 million serials with an odometer.

Speed is only measured. That a write has no division was checked by reading its machine code. `Format(…)` does divide, to count separators in advance.
