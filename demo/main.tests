import system { FakeLog, FakeStdout }

test "the server's bug needs an allowance of one state" {
  var stdout = FakeStdout.new()
  code = with Console = edit stdout, Log = FakeLog.new() { main() }
  expect code == 0
  expect stdout.out.utf8_lossy().lines() == [
    "The model has 3 states.",
    "Allowing 0 extra: all 18 tests pass",
    "Allowing 1 extra: of 71 tests, the first to fail is test 64, after [syn, ack, reset, syn, ack]: expected silence, but got refused",
    "Allowing 10 extra: a complete suite for 10 extra states needs more than 100,000 steps (max_steps)",
  ]
}
