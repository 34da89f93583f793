import system { FakeLog, FakeStdin, FakeStdout }

const report: [u8] = embed "report.txt"

test "the sample report's sentences run on across its pages" {
  var stdout = FakeStdout.new()
  code = with Stdin = FakeStdin.new(report), Console = edit stdout, Log = FakeLog.new() { main() }
  expect code == 0
  output = stdout.out.utf8_lossy()
  expect output.lines().map(line => line.cut('\t').0).join("") == "11111223344556"
  expect output.contains("divers found that\n2\tthe tide had scoured")
}
