import system { FakeLog, FakeStdout }

test "the example prints what README.md shows" {
  var stdout = FakeStdout.new()
  code = with Console = edit stdout, Log = FakeLog.new() { main() }
  expect code == 0
  expect stdout.out.utf8_lossy().lines() == [
    "take 1: 72 visits, pays 0 to 1",
    "take 2: 47 visits, pays 1 to 1",
    "take 3: 32 visits, pays 0 to 1",
    "expected line: [2, 2, 2, 2, 2]",
    "8 stones left, 47 visits kept",
  ]
}
