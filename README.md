# numbering
Writes padded, grouped serial numbers straight into a ticket press's print buffers, one at a time or a whole sheet at once. It takes any u64, produces its digits in pairs without dividing, and in a native build never allocates to write them.

Add it to your program with `stet add PATH/TO/THIS/FOLDER press/numbering`.

```stet
import press/numbering { Format, Groups }

const serial = Format(min_digits: 6, groups: Groups { size: 3, separator: '-' }, fill: '*')

fn main() {
  var buffer = copy "No. [         ]".bytes
  serial.write(edit buffer[5..14], 1234)
  Console.print(buffer.utf8_lossy())  // No. [**001-234]

  // This needs 11 bytes, so it's refused, and the buffer stays as it was.
  serial.write(edit buffer[5..14], 123_456_789) catch e { Log.line("{e}") }
}
```

| Call | What it does |
|-|-|
| `Format(…)` | Describes the padding and grouping. Make it once, and use it for every ticket. |
| `format.write(edit field, number)` | Sets every byte of `field`, or fails with `TooNarrow { needed, available }`. After a failure the field still has the last ticket's serial, so don't print it. |
| `format.width(number)` | Returns the narrowest field that the number fits in. Ask it of a roll's last serial before you start the press. |

| Setting | Default | What it does |
|-|-|-|
| `min_digits` | 1 | Adds leading zeros up to this many digits. They're grouped like any others. |
| `groups` | none | Puts a separator between groups of digits, counted from the right. `Groups {}` gives 1,234,567. |
| `fill` | `' '` | The byte for the rest of the field. |
| `align` | `:right` | The end of the field that the number goes to, `:left` or `:right`. |

A fill or a separator is a `Mark`, which is any byte but a digit, and a group has at least one digit. To check settings that come from outside, use `Mark.of(byte)` and `GroupSize.of(n)`, which return none for a bad one.

A `Mark` can still resemble a digit, so choose one that doesn't on your press. With the letter `O` as the fill of 4 bytes, and numbers at the left, 1, 10 and 1000 are `1OOO`, `10OO` and `1000`.

## Numbering whole sheets
Describe a job once, and it works out which serial goes where. A bad job is refused when it's made, so no sheet is ever left half stamped.

```stet
import press/numbering { Books, Field, Format, Groups, Job }

const stub = Format(min_digits: 4, fill: '.', align: :left)
const ticket = Format(groups: Groups {}, fill: '*')

fn main() {
  var buffer = copy "[     :      ] [     :      ]".bytes

  // A sheet has two positions, and each shows its serial on a stub and on a ticket.
  positions: List<List<Field>> = [
    [Field { offset: 1, size: 5, format: stub }, Field { offset: 7, size: 6, format: ticket }],
    [Field { offset: 16, size: 5, format: stub }, Field { offset: 22, size: 6, format: ticket }],
  ]

  job = Job(
    first: 997,
    count: 6,
    sheet_size: buffer.size,
    order: :cut_and_stack(Books { size: 2 }),
    positions: positions,
    word: "VOID",  // for the spare tickets
  )

  for sheet in 0..job.sheet_count() {
    job.stamp(sheet, edit buffer)
    Console.print(buffer.utf8_lossy())
  }

  if job.find(1002) is some(place) {
    Console.print("1002 is on sheet {place.sheet}, at position {place.position}")
  }
}
```

    [0997.:***997] [1001.:*1,001]
    [0998.:***998] [1002.:*1,002]
    [0999.:***999] [VOID.:**VOID]
    [1000.:*1,000] [VOID.:**VOID]
    1002 is on sheet 1, at position 1

Stamping 100 million tickets with their stubs, eight to a sheet, takes about 2 to 3 s (see Speed).

| Call | What it does |
|-|-|
| `Job(first, count, sheet_size, order, positions, word)` | Checks a job, or fails with a `BadJob`. The `word` can be left out. |
| `job.sheet_count()` | Returns how many sheets it has. A count of 0 gives none. |
| `job.stamp(sheet, edit buffer)` | Sets every field of that sheet. Sheets can be stamped in any order, and again. It fails with a `BadStamp`, which is `:no_such_sheet`, or else `:wrong_size` for a buffer that isn't the sheet's size. Then the buffer still has the last sheet, so don't print it. |
| `job.find(serial)` | Returns the serial's `Place { sheet, position }`, or none if it isn't in the job. |

Sheets, positions and fields count from 0. With P positions:

| Order | Position p of sheet s gets | Sheets |
|-|-|-|
| `:across` | first + s × P + p | count ÷ P, rounded up |
| `:cut_and_stack(Books { size: B })` | first + p × D + s, where D is the smallest multiple of B for which D × P ≥ count. `Books {}` makes B 1. | D, or count if that's fewer |

A position whose serial would be past the job's last is blank. Each of its fields shows the job's `word`, at the end where its numbers go, with its fill in the rest. The word is text or bytes in the press's character set, with no digit, and gets no leading zeros or separators. With no word, or an empty one, a blank is all fill. A position that's never blank needs no room for the word, and a job with no blank is never refused for its word.

Only you know the press's character set, so check the word against it. The package takes control bytes, and a newline that was left on a word from a file would push the rest of the sheet past the cuts. It also counts bytes and not letters, so a letter of several bytes, such as `É`, leaves its line short on a press that reads UTF-8.

A `BadJob` is the first of these that applies. Each `id` is a `FieldId { position, field }`.

| Reason | What it means |
|-|-|
| `:no_positions`, `:no_fields(position)` | The job has no positions, or that one has no fields. |
| `:past_64_bits` | Its last serial would pass 64 bits. |
| `:outside_sheet(id)` | That's the first field that reaches outside the sheet. |
| `:shared_byte(id, id)` | Those two fields share a byte. |
| `:too_narrow(id, TooNarrow { needed, available })` | That's the first field that's too narrow for the largest serial that it would get. |
| `:word_too_long(id, TooLong { needed, available })` | That's the first field that would show the word, and has too few bytes for it. |
| `:word_has_digit(id)` | That's the first field that would show the word, and the word has a digit, 0 to 9, so a spare could pass for a numbered ticket. Even `V01D` is refused. |

## The demo
demo/main.stet is a small press, which stamps each serial on a ticket and its stub.

    stet build demo/main.stet -o tmp/demo && tmp/demo --first 1000000 --count 1

    .--------------------.----------------------------------.
    | STUB               :   * *  HARVEST FAIR RAFFLE  * *  |
    | Name _____________ :      Keep this half to claim     |
    | No. 0100-0000      :       No. *******1,000,000       |
    '--------------------'----------------------------------'

With `--up N` it prints a job's sheets, each as 1 to 64 tickets one under another. The order is across, or cut-and-stack if you add `--book B`. `--void WORD` prints a word on the spare tickets. A refused job prints no ticket, says why, and exits with 1.

    tmp/demo --first 1 --count 3 --up 2 --book 1 --void VOID

A word with a control byte (0 to 31, or 127) is a bad command line, even if the job has no spare or would be refused. The demo then prints no ticket, says why, and exits with 2.

If its output is lost, as on a full disk, the demo stops at once, says that it couldn't write, and exits with 101. It waits for a reader that's only slow.

## Speed
bench/press_run.stet writes 500 million consecutive serials, each on a stub and a ticket, and then 50 million reprints of any length. On one core of a shared Xeon, the rolls took 3.5 s and the reprints 0.7 s, in the 444 KB that an empty program takes. bench/main.stet times other jobs, one format at a time.

    stet build bench/press_run.stet -o tmp/press_run && tmp/press_run
    stet build bench/main.stet -o tmp/bench && tmp/bench

A write takes the first of these ways that applies. They all give the same bytes.

| When | How | Time |
|-|-|-|
| Up to 12 digits and 16 bytes of text, in a field of up to 24 bytes, with no groups or groups of three or more | Eight bytes at a time (blocks.stet) | About 4 ns, or up to 7 ns for a text of under 8 bytes |
| Any other field of 16 to 32 bytes | Vector shuffles, with no branch on the number's length (shuffled.stet) | 11 to 14 ns |
| Anything else | A loop over the groups (numbering.stet) | From 9 ns, by the number's length |

Each call of `write` is inlined, so if a program writes serials in many places, have them share a function. A `Format` is about 800 bytes and takes about 50 ns to make.

bench/sheet_run.stet stamps a job of 100 million tickets, each with a stub. Both orders take about the same time, with or without a `--word`.

    stet build bench/sheet_run.stet -o tmp/sheet_run && tmp/sheet_run --up 8

| Tickets on a sheet | Making the job | Stamping all of it |
|-|-|-|
| 8 | About 10 µs | 1.6 to 3.1 s |
| 64 | About 0.1 ms | 2.1 to 3.3 s |
| 1,000 | Up to 2 ms | 3.9 to 5.9 s |
| 100,000 | About 0.15 s | 19 to 22 s |

Each field keeps its own `Format`, so thousands of them outgrow the processor's cache. Neither making a job nor finding a serial takes longer for a larger count.

## What's proved
For every number, format and field, and whichever of the three ways a write takes:
- Every byte of the field is the right one: the digit that repeated division by ten gives, a leading zero, a separator or the fill. Nothing of the last ticket shows through.
- A number is refused exactly when its digits, zeros and separators need more bytes than the field has, and then no byte changes. `width` gives that size, and the `TooNarrow` holds it and the field's.
- No digit is cut off, and a number's text begins and ends with a digit.
- In one format and size of field, two different numbers never get the same bytes.
- A write always ends, and can't panic.
- A write never falls back to a slower way than the table under Speed gives it.

For every job:
- It's refused exactly when one of the `BadJob` reasons applies, and with the first of them. The fields and sizes that the refusal gives are the right ones.
- It has as many sheets as its order says, and none of them is wholly blank.
- Each of its serials is at exactly one position of one sheet, and no position gets any other serial. `find` gives that place, and none for any other number.
- No book is split between stacks: within a book, each serial is at the same position as the one before, on the next sheet. Books are counted from the job's first serial.
- After a stamp, every field has the bytes that a single write gives its position's serial, whatever the buffer held. If the position is blank, it has the whole word at its format's end, and fill in the rest.
- After a stamp, no field of a blank position has a digit, 0 to 9, whatever the word, the formats or the last sheet.
- A stamp changes nothing outside the fields. It's refused exactly when the job has no such sheet or the buffer is the wrong size, and then no byte changes.
- A stamp always ends. Making, stamping and finding can't panic, though making can run out of memory.

A setting that's out of range, such as a book size of 0, a negative offset or a digit as the fill, panics in your own code, before this package can refuse it. So check settings from outside with `BookSize.of`, `Size.of`, `GroupSize.of` and `Mark.of`, which return none for a bad one.

Inside the package, the quick way of making digits (`last_pair`, `last_four` and `last_eight` in digits.stet) is proved right for numbers of up to twelve digits. Other modules have to prove that their number is that short before they can read its answer.

The compiler checks that a write or a stamp never allocates in this package's native build. To check your own build too, put `claim never allocates` on the function that calls it. In JavaScript the bytes are the same, but a write makes garbage and is about 50 to 100 times slower.

To check that stamping can't panic in your own build, put `claim never panics` on the function that calls it. Under your own `must not panic`, Stet doesn't find that proof, and refuses the call of `stamp`. `must only panic explicitly` accepts it.

A write can't touch anything outside the field, since that slice is all that it's given.

The proofs are about the source, so they trust the compiler to build it faithfully. "The right byte" means `field_byte`, or `spare_byte` for a blank, near the end of numbering.stet, and a position's serial is `due_at` in orders.stet. The lemmas are in proofs/, and you needn't read those to judge the claims.

## What's only tested
- **That `field_byte` describes the layout that you'd expect.** The tests compare whole buffers with a plain version (plain.tests) for zero, the largest value, both sides of every power of ten and of two, every length of number in fields of up to 35 bytes, and generated cases.
- **That `due_at` and `spare_byte` describe the orders and the blanks that you'd expect.** The tests compare small jobs, and their whole sheets, with a plain version that deals the serials out one at a time.
- **The machine code.** test/long_roll.stet compares 30 million serials with an odometer. test/reprints.stet compares a million random writes with repeated division, with any fill, separator and size of group, and checks the buffer around each field. test/long_job.stet reads three jobs of a million tickets back from their sheets, with their spares. test/optimized.sh runs all three scripts in an optimized build, which is the only kind that has vector instructions. On x86-64 a build has a second copy of its code for processors without AVX2, and test/older_processor.py runs them on that copy, given Linux and objdump. No check runs a build for another kind of machine.
- **That `write`, `width` and `stamp` never divide.** test/no_division.py follows their calls in the machine code of probe/main.stet, in each processor's copy, and fails if an instruction or the source line behind it divides. It's skipped on a machine that isn't x86-64 or has no objdump. `Format(…)` does divide, to count separators in advance, and so do `Job(…)` and `find`.
- **That a larger count doesn't slow `Job(…)` or `find`.** A test makes and searches a job of the largest count.
- **The demo.** Its tests check that tickets are five lines tall with each byte in the word. test/demo_output.py gives the built demo a full disk, a file that runs out of room and a slow reader. It's skipped on a machine with no /dev/full.
- The refusals' messages.

How long a write or a stamp takes is only measured, by hand, so no check would notice if one became slower.

To run all the checks:

    stet prove --thorough && stet test --thorough --scripts
