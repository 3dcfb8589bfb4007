import system { FakeLog, FakeStdout }

test "each service gets a query in its own syntax" {
  var stdout = FakeStdout.new()
  code = with Console = edit stdout, Log = FakeLog.new() { main() }
  printed = stdout.out.utf8_lossy()
  expect code == 0 and printed.count("Keep O'Hara: true") == 2
  expect printed.lines().filter(line => line.starts_with("Ask")) == [
    `Ask the directory for (&(sn=O'*)(l=Oslo)(grade>=7)(|(skill=C\2a)(skill=Stet)))`,
    `Ask the address book for name:"O'" in:"Oslo"`,
  ]
}
