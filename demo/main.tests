import system { FakeLog, FakeStdout }

test "the demo prints what the README shows" {
  var stdout = FakeStdout.new()
  code = with Console = edit stdout, Log = FakeLog.new() { main() }
  expect code == 0
  expect stdout.out.utf8_lossy().lines() == [
    "lay radio",
    "  label: dash",
    "lay mirror",
    "lay lock",
    "  label: trunk",
    "  label: door",
    "retape trunk",
    "retape door",
  ]
}
