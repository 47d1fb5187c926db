import system { FakeLog, FakeStdout }

test "samples even out a lopsided directory" {
  var stdout = FakeStdout.new()
  code = with Console = edit stdout, Log = FakeLog.new() { main() }
  expect code == 0
  expect stdout.out.contains("staff/n    to staff/tn   77,552 names")
  expect stdout.out.contains("staff/slk  to staff/stwi 23,253 names")
  expect stdout.out.ends_with("100%\n")
}
