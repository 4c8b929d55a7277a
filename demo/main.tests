import system { FakeLog, FakeStdout }

test "the demo prints its tour" {
  var stdout = FakeStdout.new()
  code = with Console = edit stdout, Log = FakeLog.new() { main() }
  expect code == 0
  expect stdout.out.utf8_lossy().lines() == [
    "screen: Name? Hello, Ada",
    "file:   visits=0042;owner=ada",
    "calls:  [read(0, 8192), write(7, 4)]",
    "retry:  the call was interrupted after 5 bytes",
    "retry:  the call was interrupted after 3 bytes",
    "file:   every byte exactly once",
  ]
}
