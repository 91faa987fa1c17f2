# Reviews

## 2027-01-06, at 71d4226
No bug was found.

### What was tried
- A separate program added the package with `stet add`, and its answers were compared with a model in Python: 982,000 writes and 200,000 jobs in an optimized build, and 147,000 and 30,000 in each of a development build and JavaScript. Every byte, refusal, count of sheets and place agreed. The cases had numbers around powers of ten and of two, any fill or separator, `min_digits`, groups and offsets of 2^56, counts and books of up to 64 bits, words made mostly of digits, all eight refusals, and sheets stamped out of order in one buffer.
- The README's two programs print what it shows. A caller's `claim never panics`, `claim never allocates` and `must only panic explicitly` are proved, as it says. A buffer that's too short is refused and left alone.
- The demo was given bad and extreme options, serials on both sides of 13 digits and at 64 bits, and words that are empty, too long, not UTF-8, or like an option (`--help`, `--`).
- Stamping 100 million tickets, eight to a sheet, took 1.5 to 1.8 s in either order, with or without a word. Sheets of 1 to 100,000 positions, 13-digit serials and a job of mostly blanks held no surprise.

### Gaps for the owner to decide
Each is what README.md or NOTES.md allows, so none is counted as a bug.
1. **If positions have different formats, a spare can be an exact copy of a good ticket.** Take first 2, count 1, across, and two positions with a field of 8 bytes each, in `Format(min_digits: 4)` and `Format()`. With the word `0002` the job is accepted, and its sheet is `[    0002][    0002]`. The open question in NOTES.md allows that, since the spare's own field would show 2 another way, but it's the harm that rule 6 forbids. Should such a word be refused?
2. **A word can read as a serial without having its bytes.** The demo with `--first 2 --count 1 --up 2` refuses `--void 2`, but accepts `--void "2 "`, and prints `**************2 ` under ticket 2's `***************2`. It accepts `02` too. This is the open question in NOTES.md. Should every word that has digits and no letters be refused? That would settle the first gap as well.
3. **A fill can resemble a digit.** With the letter `O` as the fill of 4 bytes, and numbers at the left, 1, 10 and 1000 are `1OOO`, `10OO` and `1000`. Is that left to the caller, who knows the press's character set?

### Also noticed
- A book size of 0, a negative offset or a digit as the fill, if it's given at run time, panics in the caller's code before any refusal. `BookSize.of`, `Size.of` and `Mark.of` catch them.
- If its output is a full disk, the demo says so and exits with 101, but doesn't stop early: a job of ten billion tickets was still running after 20 s.

## 2027-01-06, at 22c5cca
No bug was found. This review looked where the one above didn't.

### What was tried
- **Settings that the compiler can fold.** Ten generated callers had 1,440 constant formats, in fields of a constant 0 to 35 bytes, and 100 jobs that were made as constants. All 87,000 buffers agreed with a model in Python, in a plain build, with `--no-avx512`, with `--min` and in Wasm. So did a release of one caller. `stet release` passes on the package too.
- **The edges of memory.** A C program, through a small exported wrapper, made 1.6 million writes and stamped 9,940 spares in buffers that touched an unreadable page at one end or the other. None faulted, and every byte was right. A field of over 4 GiB got its number and its word at either end.
- **Sharing.** A million adjacent sheets that were stamped by `parallel.parts` from one job matched those stamped in turn. Changing the caller's word and positions after making the job changed nothing.
- **Awkward layouts.** With 300,000 fields whose offsets were reversed, shuffled, far apart, clustered or all tied, making the job took about 0.1 s at most. A single shared byte among them was found.
- **Before and after the word (a9e3f11).** The demo's output and exit code were the same for 120 jobs without a word. Stamping was no slower, at 1, 8 and 64 tickets to a sheet.
- **The demo** printed the same bytes to a terminal, a pipe and a file. It refuses serials such as `0x10`, `1,000` and `1e3`, and words that spell a serial with its fill, such as `***2`.

### A gap for the owner to decide
NOTES.md allows this, since the word is taken byte for byte, so it isn't counted as a bug. The three gaps above are still open.
1. **A word can hold a control byte that breaks the sheet's layout.** The demo with `--first 1 --count 1 --up 2 --void $'VOID\n'` is accepted, and its spare ticket has seven lines in place of five. A word that's read from a file could easily keep its newline, and on a press that obeys it, whatever follows on the sheet would miss the cuts. Only the caller knows the press's character set, so should the demo refuse such a word, and README.md warn other callers?
