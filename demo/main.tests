import system { FakeLog, FakeStdout }

test "the demo prints each column with its note and its outliers" {
  var stdout = FakeStdout.new()
  code = with Console = edit stdout, Log = FakeLog.new() { main() }
  expect code == 0

  printed = stdout.out.utf8_lossy()
  expect printed.starts_with("Revenue, in millions\n|48.2139|  48213900\n")
  expect printed.contains("|    >>>|  86400000\nRow 5 is set apart: 86400000\n")
}
