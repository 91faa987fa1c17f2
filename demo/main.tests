import system { FakeEnv, FakeLog, FakeStdout }

data Outcome { code: u8, printed: Text = "", logged: List<Text> = [] }

fn run_demo(arguments: Str, void: Str? = none, is_output_lost: Bool = false) -> Outcome {
  var stdout = FakeStdout { lost: is_output_lost }, log = FakeLog.new()
  var env = FakeEnv { arguments: arguments.words().map(argument => copy argument) }
  if void is some(word) { env.arguments.append(["--void", word]) }
  code = with Env = take env, Log = edit log, Stdout, Console = edit stdout { main() }
  Outcome { code, printed: stdout.out.utf8_lossy(), logged: log.lines }
}

test "the roll passes a million, and stub and ticket agree" {
  outcome = run_demo("--count 2")
  expect outcome.code == 0
  expect outcome.printed.lines().filter(line => line.contains("No.")).join("\n") == """
    | No. 0099-9999      :       No. *********999,999       |
    | No. 0100-0000      :       No. *******1,000,000       |
    """
}

test "a roll may start at zero" {
  outcome = run_demo("--first 0 --count 1")
  expect outcome.code == 0 and outcome.printed.lines().size == 5
  expect outcome.printed.contains("| No. 0000-0000      :       No. ***************0       |")
}

test "a roll may start at the largest value, though it won't fit" {
  expect run_demo("--first 18446744073709551615 --count 0") == Outcome { code: 0 }
  expect run_demo("--first 18446744073709551615 --count 1") == Outcome {
    code: 1,
    logged: [
      "the press stopped at ticket 18446744073709551615: the number needs 24 bytes, and its field has 14",
    ],
  }
}

test "the press stops at a serial that won't fit" {
  outcome = run_demo("--first 999999999999")
  expect outcome.code == 1
  expect outcome.printed.lines().size == 5
  expect outcome.logged == [
    "the press stopped at ticket 1000000000000: the number needs 16 bytes, and its field has 14",
  ]
}

test "lost tickets are reported even if the press then stops at a serial" {
  outcome = run_demo("--first 999999999999", is_output_lost: true)
  expect outcome.code == 101
  expect outcome.logged.last() == "The program couldn't write its standard output."
}

test "sheets are cut and stacked, with an empty line between them" {
  printed = """
    .--------------------.----------------------------------.
    | STUB               :   * *  HARVEST FAIR RAFFLE  * *  |
    | Name _____________ :      Keep this half to claim     |
    | No. 0000-0001      :       No. ***************1       |
    '--------------------'----------------------------------'
    .--------------------.----------------------------------.
    | STUB               :   * *  HARVEST FAIR RAFFLE  * *  |
    | Name _____________ :      Keep this half to claim     |
    | No. 0000-0003      :       No. ***************3       |
    '--------------------'----------------------------------'

    .--------------------.----------------------------------.
    | STUB               :   * *  HARVEST FAIR RAFFLE  * *  |
    | Name _____________ :      Keep this half to claim     |
    | No. 0000-0002      :       No. ***************2       |
    '--------------------'----------------------------------'
    .--------------------.----------------------------------.
    | STUB               :   * *  HARVEST FAIR RAFFLE  * *  |
    | Name _____________ :      Keep this half to claim     |
    | No.                :       No. ****************       |
    '--------------------'----------------------------------'

    """

  expect run_demo("--first 1 --count 3 --up 2 --book 1") == Outcome { code: 0, printed }
}

test "without books, the sheets are the roll with gaps in it" {
  sheets = run_demo("--count 128 --up {each(1, 2, 64)}")
  expect sheets.code == 0
  expect sheets.printed.replace("\n\n", "\n") == run_demo("--count 128").printed
}

test "a job of no serials prints nothing" {
  expect run_demo("--count 0 --up 2") == Outcome { code: 0 }
}

test "a job that won't fit prints no ticket" {
  expect run_demo("--first 999999999999 --count 2 --up 2") == Outcome {
    code: 1,
    logged: [
      "the job was refused: position 1, field 0: the number needs 16 bytes, and its field has 14",
    ],
  }

  expect run_demo("--first 18446744073709551615 --count 2 --up 2")
    == Outcome { code: 1, logged: ["the job was refused: the serials would run past 64 bits"] }
}

test "a bad command line prints no ticket" {
  outcome = run_demo(
    each("--up 0", "--up 65", "--book 5", "--up 2 --book 0", "--first 18446744073709551615")
  )

  expect outcome.code == 2 and outcome.printed == ""
}

test "a spare ticket shows the word" {
  spare = """
    .--------------------.----------------------------------.
    | STUB               :   * *  HARVEST FAIR RAFFLE  * *  |
    | Name _____________ :      Keep this half to claim     |
    | No. VOID           :       No. ************VOID       |
    '--------------------'----------------------------------'

    """

  one_and_two = run_demo("--first 1 --count 2").printed
  three = run_demo("--first 3 --count 1").printed
  expect run_demo("--first 1 --count 3 --up 2 --void VOID")
    == Outcome { code: 0, printed: "{one_and_two}\n{three}{spare}" }
}

test "the word may fill the stub's field, and no more" {
  job = "--first 1 --count 2 --up 2 --book 25"
  spare = """
    .--------------------.----------------------------------.
    | STUB               :   * *  HARVEST FAIR RAFFLE  * *  |
    | Name _____________ :      Keep this half to claim     |
    | No. NOT FOR RESALE :       No. **NOT FOR RESALE       |
    '--------------------'----------------------------------'

    """

  sheets = [1, 2].map(first => run_demo("--first {first} --count 1").printed + spare)
  expect run_demo(job, void: "NOT FOR RESALE") == Outcome { code: 0, printed: sheets.join("\n") }
  expect run_demo(job, void: "NOT FOR RESALE!") == Outcome {
    code: 1,
    logged: [
      "the job was refused: position 1, field 0: the word needs 15 bytes, and its field has 14",
    ],
  }
}

test "the word may be empty, begin with a dash or be outside ASCII" {
  job = "--first 1 --count 3 --up 2"
  expect run_demo(job, void: "") == run_demo(job)
  expect run_demo(job, void: "--X--").printed
    .contains("No. --X--          :       No. ***********--X-- ")
  expect run_demo(job, void: "ANNULÉ").printed
    .contains("No. ANNULÉ        :       No. *********ANNULÉ ")
}

test "a space, a tilde and bytes from 128 up aren't control bytes" {
  word = each("NO SALE", "~VOID~", "ANNULÉ", "VOID\u{85}")
  outcome = run_demo("--first 1 --count 1 --up 2", void: word)
  expect outcome.code == 0 and outcome.printed.count(word) == 2
}

test "a word that isn't UTF-8 keeps its own bytes" {
  word = system.decode_file_name(concat(["ANNUL", [0xc9]]))
  outcome = run_demo("--first 1 --count 3 --up 2", void: word)
  expect outcome.printed.contains("No. ANNUL\u{fffd}         :       No. **********ANNUL\u{fffd} ")
}

test "a word that's too long, or that has a digit, prints no ticket" {
  job = "--first 1 --count 3 --up 2"
  refused = "the job was refused: position 1"
  expect run_demo(job, void: "NOT FOR THE DRAW") == Outcome {
    code: 1,
    logged: ["{refused}, field 0: the word needs 16 bytes, and its field has 14"],
  }

  expect run_demo(job, void: "2")
    == Outcome { code: 1, logged: ["{refused}, field 0: the word can't have a digit"] }
}

test "a word with a digit is refused only if there's a spare" {
  expect run_demo("--first 999 --count 3 --up 2 --void 1000") == Outcome {
    code: 1,
    logged: ["the job was refused: position 1, field 0: the word can't have a digit"],
  }

  sheets = [999, 1001].map(first => run_demo("--first {first} --count 2").printed)
  expect run_demo("--first 999 --count 4 --up 2 --void 1000")
    == Outcome { code: 0, printed: sheets.join("\n") }
}

test "a word with a control byte is a bad command line, whatever the job" {
  job = each("--first 1 --count 1", "--first 1 --count 2", "--count 0", "--first 999999999999")
  word = each("VOID\n", "VOID\r", "VOID\t", "VOID\u{1f}", "VOID\u{7f}", "2\n")
  expect run_demo("{job} --up 2", void: word) == Outcome {
    code: 2,
    logged: ["demo: --void can't have a control byte, such as a newline or a tab (see --help)"],
  }
}

test "whatever byte is in the word, every ticket is five whole lines, or none is printed" {
  byte = u8(each(0..256))
  var word = copy "NO".bytes
  word.insert(each(0..=2), byte)
  outcome = run_demo("--first 1 --count 1 --up 3", void: system.decode_file_name(word))
  lines = outcome.printed.lines()
  expect lines.size == if outcome.code == 0 { 3 * 5 } else { 0 }
  expect lines.all(line => line.char_count() == lines[0].size and not line.has_controls())
  expect outcome.code == match byte {
    0..=31 | 127 => 2
    '0'..='9' => 1
    else => 0
  }
}

test "a word needs sheets, even if it's empty" {
  outcome = run_demo("", void: each("VOID", ""))
  expect outcome.code == 2 and outcome.printed == ""
}
