# numbering
Writes padded, grouped serial numbers straight into a ticket press's print buffers. It takes any u64, produces its digits in pairs without dividing, and in a native build never allocates.

Add it to your program with `stet add PATH/TO/THIS/FOLDER press/numbering`.

```stet
import press/numbering { Format, Groups }

const serial = Format(min_digits: 6, groups: Groups { size: 3, separator: '-' }, fill: '*')

fn main() {
  var buffer = copy "No. [         ]".bytes
  serial.write(edit buffer[5..14], 1234)
  Console.print(buffer.utf8_lossy())  // No. [**001-234]

  // This needs 11 bytes, so it's refused, and the buffer stays as it was.
  serial.write(edit buffer[5..14], 123_456_789) catch e { Log.line("{e}") }
}
```

| Call | What it does |
|-|-|
| `Format(…)` | Describes the padding and grouping. Make it once, and use it for every ticket. |
| `format.write(edit field, number)` | Sets every byte of `field`, or fails with `TooNarrow { needed, available }`. After a failure the field still has the last ticket's serial, so don't print it. |
| `format.width(number)` | Returns the narrowest field that the number fits in. Ask it of a roll's last serial before you start the press. |

| Setting | Default | What it does |
|-|-|-|
| `min_digits` | 1 | Adds leading zeros up to this many digits. They're grouped like any others. |
| `groups` | none | Puts a separator between groups of digits, counted from the right. `Groups {}` gives 1,234,567. |
| `fill` | `' '` | The byte for the rest of the field. |
| `align` | `:right` | The end of the field that the number goes to, `:left` or `:right`. |

A fill or a separator is a `Mark`, which is any byte but a digit, and a group has at least one digit. To check settings that come from outside, use `Mark.of(byte)` and `GroupSize.of(n)`, which return none for a bad one.

## The demo
demo/main.stet is a small press, which stamps each serial on a ticket and its stub.

    stet build demo/main.stet -o tmp/demo && tmp/demo --first 1000000 --count 1

    .--------------------.----------------------------------.
    | STUB               :   * *  HARVEST FAIR RAFFLE  * *  |
    | Name _____________ :      Keep this half to claim     |
    | No. 0100-0000      :       No. *******1,000,000       |
    '--------------------'----------------------------------'

## Speed
bench/press_run.stet writes 500 million consecutive serials, each on a stub and a ticket, and then 50 million reprints of any length. On one core of a shared Xeon, the rolls took 3.5 s and the reprints 0.7 s, in the 444 KB that an empty program takes. bench/main.stet times other jobs, one format at a time.

    stet build bench/press_run.stet -o tmp/press_run && tmp/press_run
    stet build bench/main.stet -o tmp/bench && tmp/bench

A write takes the first of these ways that applies. They all give the same bytes.

| When | How | Time |
|-|-|-|
| Up to 12 digits and 16 bytes of text, in a field of up to 24 bytes, with no groups or groups of three or more | Eight bytes at a time (words.stet) | About 4 ns, or up to 7 ns for a text of under 8 bytes |
| Any other field of 16 to 32 bytes | Vector shuffles, with no branch on the number's length (shuffled.stet) | 11 to 14 ns |
| Anything else | A loop over the groups (numbering.stet) | From 9 ns, by the number's length |

Each call of `write` is inlined, so if a program writes serials in many places, have them share a function. A `Format` is about 800 bytes and takes about 50 ns to make.

## What's proved
For every number, format and field, and whichever of the three ways a write takes:
- Every byte of the field is the right one: the digit that repeated division by ten gives, a leading zero, a separator or the fill. Nothing of the last ticket shows through.
- A number is refused exactly when its digits, zeros and separators need more bytes than the field has, and then no byte changes. `width` gives that size, and the `TooNarrow` holds it and the field's.
- No digit is cut off, and a number's text begins and ends with a digit.
- In one format and size of field, two different numbers never look the same.
- A write always ends, and can't panic.
- A write never takes a later way than the table above gives it.

The quick way of making digits (`last_pair`, `last_four` and `last_eight` in digits.stet) is proved right for numbers of up to twelve digits. Other modules can't read its answer without proving that their number is that short.

The compiler checks that a write never allocates in this package's native build. To check your own build too, put `claim never allocates` on the function that calls it. In JavaScript the bytes are the same, but a write makes garbage and is about 50 to 100 times slower.

A write can't touch anything outside the field, since that slice is all that it's given.

The proofs are about the source, so they trust the compiler to build it faithfully. "The right byte" means `field_byte`, near the end of numbering.stet. The lemmas are in proofs/, and you needn't read those to judge the claims.

## What's only tested
- **That `field_byte` describes the layout that you'd expect.** The tests compare whole buffers with a plain version (plain.tests) for zero, the largest value, both sides of every power of ten and of two, every length of number in fields of up to 35 bytes, and generated cases.
- **The machine code.** test/long_roll.stet compares 30 million serials with an odometer. test/reprints.stet compares a million random writes with repeated division, with any fill, separator and size of group, and checks the buffer around each field. test/optimized.sh runs both in an optimized build, which is the only kind that has vector instructions. On x86-64 a build has a second copy of its code for processors without AVX2, and test/older_processor.py runs both on that copy, given Linux and objdump. No check runs a build for another kind of machine.
- **That `write` and `width` never divide.** test/no_division.py follows their calls in the machine code of probe/main.stet, in each processor's copy, and fails if an instruction or the source line behind it divides. It's skipped on a machine that isn't x86-64 or has no objdump. `Format(…)` does divide, to count separators in advance.
- A `TooNarrow`'s message, and the demo.

How long each way takes is only measured, by hand, so no check would notice if one became slower.

To run all the checks:

    stet prove --thorough && stet test --thorough --scripts
