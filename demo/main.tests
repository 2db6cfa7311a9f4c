import system { FakeLog, FakeStdout }

test "the demo prints each column with its note and its outliers" {
  var stdout = FakeStdout.new()
  code = with Console = edit stdout, Log = FakeLog.new() { main() }
  expect code == 0

  printed = stdout.out.utf8_lossy()
  expect printed.starts_with("Revenue, in millions\n|48.2139|  48213900\n")
  expect printed.contains("|    >>>|  86400000\nRow 5 is set apart: 86400000\n")
  expect printed.contains("File sizes\n|312.00 |  312\n|  4.10k|  4096\n")
  expect printed.contains("|  4.10B|  4100000000\n")
  expect printed.contains("Prices\n|  19.90|  19.9\n|   5.50|  5.5\n| 120.00|  120\n")
}
