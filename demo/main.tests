import system { FakeLog, FakeStdout }

test "the woodshop buys a knife, and makes pegs from its offcuts" {
  var stdout = FakeStdout.new()
  code = with Console = edit stdout, Log = FakeLog.new() { main() }
  expect code == 0

  printed = stdout.out.utf8_lossy()
  expect printed.starts_with("Buy: 3 x log\nBuy: 1 x knife\nMake: 3 x saw a log\n")
  expect printed.contains("Make: 3 x whittle pegs\n")
  expect printed.ends_with("It costs 93. Nothing is cheaper.\n")
}
