# numbering
This Stet package prints serial numbers on raffle tickets. A press keeps the bytes of a ticket in a print buffer, and the package writes each number straight into that buffer, with the leading zeros, separators and padding that you choose. It can also work out which number goes where on sheets of several tickets. It takes any unsigned number of up to 64 bits, and numbers tens of millions of tickets in seconds.

To see it work, run the demo press from this folder:

    stet run demo/main.stet -- --first 1000000 --count 1

It prints one ticket, with its serial on the stub and on the ticket itself:

    .--------------------.----------------------------------.
    | STUB               :   * *  HARVEST FAIR RAFFLE  * *  |
    | Name _____________ :      Keep this half to claim     |
    | No. 0100-0000      :       No. *******1,000,000       |
    '--------------------'----------------------------------'

## Writing one serial
A *field* is the run of bytes in your buffer that shows a serial. A *format* says how the serial looks there. Make a format once, and use it for every ticket.

Start a program, and add this package to it:

    stet new raffle tool empty
    cd raffle
    stet add PATH/TO/THIS/FOLDER press/numbering

Put this in src/main.stet, and run it with `stet run src/main.stet`:

```stet
import press/numbering { Format, Groups }

const serial = Format(min_digits: 6, groups: Groups { size: 3, separator: '-' }, fill: '*')

fn main() {
  var buffer = copy "No. [         ]".bytes
  serial.write(edit buffer[5..14], 1234)
  Console.print(buffer.utf8_lossy())  // No. [**001-234]

  // This needs 11 bytes, so it's refused, and the buffer stays as it was.
  serial.write(edit buffer[5..14], 123_456_789) catch e { Log.line("{e}") }
}
```

It prints the ticket, and then logs the refusal:

    No. [**001-234]
    the number needs 11 bytes, and its field has 9

| Call | What it does |
|-|-|
| `Format(…)` | Describes the padding and grouping, with the settings below. |
| `format.write(edit field, number)` | Sets every byte of `field`, or fails with `TooNarrow { needed, available }`. Leading zeros are never dropped to make a number fit. |
| `format.width(number)` | Returns the size of the narrowest field that the number fits in. Ask it of your last serial before you start the press. |

| Setting | Default | What it does |
|-|-|-|
| `min_digits` | 1 | Adds leading zeros up to this many digits. They're grouped like any others. |
| `groups` | none | Puts a separator between groups of digits, counted from the right. `Groups {}` gives 1,234,567. |
| `fill` | `' '` | The byte for the rest of the field. |
| `align` | `:right` | The end of the field that the number goes to, `:left` or `:right`. |

A fill or a separator is a `Mark`, which is any one byte but a digit. A group has at least one digit.

## Numbering whole sheets
A press often prints several tickets on one *sheet*, and cuts them apart afterward.

- A *position* is where one ticket sits on the sheet. It has one or more fields, such as one on the stub and one on the ticket, and they all show the same serial.
- A *stack* is the pile of tickets that comes from one position, when the sheets are piled in order and cut.
- A *book* is a set number of tickets from one stack, stapled together to be sold.
- A *spare* is a position that's left without a serial on some sheet, because the serials have run out. It can show a *word*, such as VOID.
- A *job* is a run of serials, with the sheet that they go on and the order that they go in. They can go *across* each sheet in turn, or be *cut and stacked*, which runs them down each stack so that the books are in order.

Describe a job once, and then *stamp* each sheet, which writes all of its fields. A bad job is refused when it's made, so no sheet is ever left half stamped. This program numbers six tickets, two to a sheet, in books of two:

```stet
import press/numbering { Books, Field, Format, Groups, Job }

const stub = Format(min_digits: 4, fill: '.', align: :left)
const ticket = Format(groups: Groups {}, fill: '*')

fn main() {
  var buffer = copy "[     :      ] [     :      ]".bytes

  // A sheet has two positions, and each shows its serial on a stub and on a ticket.
  positions: List<List<Field>> = [
    [Field { offset: 1, size: 5, format: stub }, Field { offset: 7, size: 6, format: ticket }],
    [Field { offset: 16, size: 5, format: stub }, Field { offset: 22, size: 6, format: ticket }],
  ]

  job = Job(
    first: 997,
    count: 6,
    sheet_size: buffer.size,
    order: :cut_and_stack(Books { size: 2 }),
    positions: positions,
    word: "VOID",  // for the spare tickets
  )

  for sheet in 0..job.sheet_count() {
    job.stamp(sheet, edit buffer)
    Console.print(buffer.utf8_lossy())
  }

  if job.find(1002) is some(place) {
    Console.print("1002 is on sheet {place.sheet}, at position {place.position}")
  }
}
```

It prints four sheets, one on each line. The first stack has two books, and the second has one book and two spares.

    [0997.:***997] [1001.:*1,001]
    [0998.:***998] [1002.:*1,002]
    [0999.:***999] [VOID.:**VOID]
    [1000.:*1,000] [VOID.:**VOID]
    1002 is on sheet 1, at position 1

| Call | What it does |
|-|-|
| `Job(first, count, sheet_size, order, positions, word)` | Checks a job, or fails with a `BadJob`. The `word` can be left out. |
| `job.sheet_count()` | Returns how many sheets it has. A count of 0 gives none. |
| `job.stamp(sheet, edit buffer)` | Sets every field of that sheet. Sheets can be stamped in any order, and again. It fails with a `BadStamp`, which is `:no_such_sheet`, or else `:wrong_size` for a buffer that isn't the sheet's size. |
| `job.find(serial)` | Returns the serial's `Place { sheet, position }`, or none if it isn't in the job. |

Sheets, positions and fields count from 0. With P positions, the two orders are these:

| Order | Position p of sheet s gets | Sheets |
|-|-|-|
| `:across` | first + s × P + p | count ÷ P, rounded up |
| `:cut_and_stack(Books { size: B })` | first + p × D + s, where D is the smallest multiple of B for which D × P ≥ count. `Books {}` makes B 1. | D, or count if that's fewer |

A position whose serial would be past the job's last is a spare. Each of its fields shows the job's `word`, at the end where its numbers go, with its fill in the rest. The word is text or bytes, with no digit, and gets no leading zeros or separators. With no word, or an empty one, a spare is all fill. A position that's never a spare needs no room for the word, and a job with no spare is never refused for its word.

A `BadJob` is the first of these that applies. Each `id` is a `FieldId { position, field }`.

| Reason | What it means |
|-|-|
| `:no_positions`, `:no_fields(position)` | The job has no positions, or that one has no fields. |
| `:past_64_bits` | Its last serial would pass 64 bits. |
| `:outside_sheet(id)` | That's the first field that reaches outside the sheet. |
| `:shared_byte(id, id)` | Those two fields share a byte. |
| `:too_narrow(id, TooNarrow { needed, available })` | That's the first field that's too narrow for the largest serial that it would get. |
| `:word_too_long(id, TooLong { needed, available })` | That's the first field that would show the word, and has too few bytes for it. |
| `:word_has_digit(id)` | That's the first field that would show the word, and the word has a digit, 0 to 9, so a spare could pass for a numbered ticket. Even `V01D` is refused. |

## Warnings and limits
- **Don't print the buffer after a refusal.** A write or a stamp that fails changes nothing, so the buffer still has the last ticket or sheet.
- **Check settings that come from outside.** One that's out of range, such as a book size of 0, a negative offset or a digit as the fill, panics in your own code, before this package can refuse it. `BookSize.of`, `Size.of`, `GroupSize.of` and `Mark.of` return none for a bad one.
- **A fill or a separator can resemble a digit,** so choose one that doesn't on your press. With the letter `O` as the fill of 4 bytes, and numbers at the left, 1, 10 and 1000 are `1OOO`, `10OO` and `1000`.
- **Check the word against your press's character set,** which only you know. The package takes control bytes, and a newline that was left on a word from a file would push the rest of the sheet past the cuts.
- **Sizes count bytes, and not letters.** A fill or a separator is one byte in the press's character set. In a word, a letter of several bytes, such as `É`, leaves its line short on a press that reads UTF-8.
- **Use a native build for speed.** There a write usually takes 4 to 14 ns, and stamping 100 million tickets with their stubs, eight to a sheet, takes about 2 to 3 s. In JavaScript the bytes are the same, but a write allocates, and is about 50 to 100 times slower.
- **Sheets with thousands of fields stamp more slowly.** Each field keeps its own `Format`, which is about 800 bytes, so they outgrow the processor's cache.
- **Each call of `write` gets its own copy of the code.** If your program writes serials in many places, have them share a function.

## The demo
demo/main.stet is the small press that you ran above. By default it prints a *roll*, which is one ticket after another. With `--up N` it prints a job's sheets, each as 1 to 64 tickets one under another. The order is across, or cut-and-stack if you add `--book B`. `--void WORD` prints a word on the spares.

    stet build demo/main.stet -o tmp/demo
    tmp/demo --first 1 --count 3 --up 2 --book 1 --void VOID

- If the job is refused, the demo prints no ticket, says why, and exits with 1.
- A word with a control byte (0 to 31, or 127) is a bad command line, even if the job has no spare or would be refused. The demo then prints no ticket, says why, and exits with 2.
- If its output is lost, as on a full disk, the demo stops at once, says that it couldn't write, and exits with 101. It waits for a reader that's only slow.

## What's proved
The compiler proves these for every number, format and field:
- Every byte of the field is the right one: the digit that repeated division by ten gives, a leading zero, a separator or the fill. Nothing of the last ticket shows through.
- A number is refused exactly when its digits, zeros and separators need more bytes than the field has, and then no byte changes. `width` gives that size, and the `TooNarrow` holds it and the field's.
- A field that a number fits in has room for every smaller one.
- No digit is cut off, and a number's text begins and ends with a digit, never a separator.
- In one format and size of field, two different numbers never get the same bytes.
- A write always ends, and can't panic. It can't touch anything outside the field, since that slice is all that it's given.

It proves these for every job:
- A job is refused exactly when one of the `BadJob` reasons applies, and with the first of them. The fields and sizes that the refusal gives are the right ones.
- It has as many sheets as its order says, and none of them has only spares.
- Each of its serials is at exactly one position of one sheet, and no position gets any other serial. `find` gives that place, and none for any other number.
- No book is split between stacks: within a book, each serial is at the same position as the one before, on the next sheet. Books are counted from the job's first serial.
- After a stamp, every field has the bytes that a single write gives its position's serial, whatever the buffer held. A spare's field has the whole word at its format's end, and fill in the rest.
- After a stamp, no field of a spare has a digit, 0 to 9, whatever the word, the formats or the last sheet.
- A stamp changes nothing outside the fields. It's refused exactly when the job has no such sheet or the buffer is the wrong size, and then no byte changes.
- A stamp always ends. Making, stamping and finding can't panic, though making can run out of memory.

The compiler also checks that a write or a stamp never allocates in this package's native build. The proofs are about the source, so they trust the compiler to build it faithfully.

To check your own build too, put `claim never allocates` or `claim never panics` on the function that writes or stamps. Under your own `must not panic`, Stet doesn't find that proof for `stamp`, and refuses the call. `must only panic explicitly` accepts it.

## What's only tested
- **That the proofs describe the text that you'd expect.** The tests compare whole buffers with a slow, plain version. They try zero, the largest value, both sides of every power of ten and of two, every length of number in fields of up to 35 bytes, and generated cases.
- **That they describe the orders and the spares that you'd expect.** The tests compare small jobs, and their whole sheets, with a plain version that deals the serials out one at a time.
- **That the built code does what the source says.** Scripts check 30 million serials in a row, a million random writes and three jobs of a million tickets. They do so in a development build, in an optimized one, and as an older x86-64 processor would run it. No check runs a build for another kind of machine.
- **That `write`, `width` and `stamp` never divide.** A script reads their x86-64 machine code. `Format(…)` does divide, to count separators in advance, and so do `Job(…)` and `find`.
- **That a larger count doesn't slow `Job(…)` or `find`.** A test makes and searches a job of the largest count.
- **The demo and the refusals' messages.** The demo's tests include every byte in the word, a full disk, a slow reader and one that closes its end.

How long a write or a stamp takes is only measured, by hand, so no check would notice if one became slower.

## Working on the package
A caller needs nothing below this line. SPEC.md and NOTES.md have the rules that a change has to keep, and this runs all the checks:

    stet prove --thorough && stet test --thorough --scripts

### Where things are
Each module imports only ones that are below it in this table.

| File | What it has |
|-|-|
| numbering.stet | Every name that a caller can use, and four claims about all formats |
| jobs.stet, and its part stamping.stet | Making and checking a job, and stamping its sheets |
| orders.stet | Which serial goes at each position |
| formats.stet, and its part looped.stet | A single write, the choice of a way to write, and the slowest way |
| blocks.stet, shuffled.stet | The two fast ways to write |
| texts.stet | A format's settings, and the terms that say what a number's text is |
| digits.stet, padding.stet | Making digits in pairs without dividing, and filling gaps |

To judge the claims, read the terms that they use. "The right byte" is `field_byte`, or `spare_byte` for a spare, at the end of formats.stet, and a position's serial is `due_at` in orders.stet. The lemmas are in proofs/, and you needn't read those.

The quick way of making digits (`last_pair`, `last_four` and `last_eight` in digits.stet) is proved right for numbers of up to twelve digits. Other modules have to prove that their number is that short before they can read its answer.

A module's tests are beside it. plain.tests is the plain version, which calls nothing of the package's, and helpers.tests has what the other tests share. The scripts are in test/:

| Script | What it does |
|-|-|
| long_roll.stet | Compares 30 million serials with an odometer. |
| reprints.stet | Compares a million random writes with repeated division, and checks the buffer around each field. |
| long_job.stet | Reads three jobs of a million tickets back from their sheets, with their spares. |
| optimized.sh | Runs those three in an optimized build, which is the only kind that has vector instructions. |
| older_processor.py | Runs them on the build's second copy of its code, for processors without AVX2. It's skipped without x86-64, Linux and objdump. |
| no_division.py | Follows the calls in the machine code of probe/main.stet, and fails if an instruction or the source line behind it divides. It's skipped without x86-64 and objdump. |
| demo_output.py | Gives the built demo a full disk, a file that runs out of room, a slow reader and one that closes its end. It's skipped without /dev/full. |

### Speed
A write takes the first of these ways that applies. It's proved that they all give the same bytes, and that a write never falls back to a slower way than this table gives it.

| When | How | Time |
|-|-|-|
| Up to 12 digits and 16 bytes of text, in a field of up to 24 bytes, with no groups or groups of three or more | Eight bytes at a time (blocks.stet) | About 4 ns, or up to 7 ns for a text of under 8 bytes |
| Any other field of 16 to 32 bytes | Vector shuffles, with no branch on the number's length (shuffled.stet) | 11 to 14 ns |
| Anything else | A loop over the digits (looped.stet) | From 9 ns, by the number's length |

Small edits can change what the compiler inlines, so time a change before and after with the three programs in bench/:

    stet build bench/main.stet -o tmp/bench && tmp/bench
    stet build bench/press_run.stet -o tmp/press_run && tmp/press_run
    stet build bench/sheet_run.stet -o tmp/sheet_run && tmp/sheet_run --up 8

bench/main.stet times one format at a time. Making a `Format` takes about 50 ns.

bench/press_run.stet writes 500 million consecutive serials, each on a stub and a ticket, and then 50 million reprints of any length. On one core of a shared Xeon, the rolls took 3.5 s and the reprints 0.7 s, in the 444 KB that an empty program takes.

bench/sheet_run.stet stamps a job of 100 million tickets, each with a stub. Both orders take about the same time, with or without a `--word`.

| Tickets on a sheet | Making the job | Stamping all of it |
|-|-|-|
| 8 | About 10 µs | 1.6 to 3.1 s |
| 64 | About 0.1 ms | 2.1 to 3.3 s |
| 1,000 | Up to 2 ms | 3.9 to 5.9 s |
| 100,000 | About 0.15 s | 19 to 22 s |
