import system { FakeEnv, FakeLog, FakeStdout }

test "the roll passes a million, and stub and ticket agree"
    with Env = FakeEnv { arguments: ["--count", "2"] }, Log = FakeLog.new() {
  var stdout = FakeStdout.new()
  code = with Console = edit stdout { main() }
  expect code == 0
  expect stdout.out.utf8_lossy().lines().filter(line => line.contains("No.")).join("\n") == """
    | No. 0099-9999      :       No. *********999,999       |
    | No. 0100-0000      :       No. *******1,000,000       |
    """
}

test "the press stops at a serial that won't fit"
    with Env = FakeEnv { arguments: ["--first", "999999999999"] }, Log = FakeLog.new() {
  var stdout = FakeStdout.new()
  code = with Console = edit stdout { main() }
  expect code == 1
  expect stdout.out.utf8_lossy().lines().size == 5
  expect Log.lines == [
    "the press stopped at ticket 1000000000000: the number needs 16 bytes, and its field has 14",
  ]
}
