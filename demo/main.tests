import system { FakeLog, FakeStdout }

test "each time the demo draws the pointer, it's on a close button" {
  var stdout = FakeStdout.new()
  code = with Console = edit stdout, Log = FakeLog.new() { main() }
  expect code == 0

  output = stdout.out.utf8_lossy()
  lines = output.lines()
  var pointed_at = List<u8>()
  for at, line in lines {
    if line.find('^') is some(x) { pointed_at.push(lines[at - 1][x]) }
  }

  expect pointed_at == ['x', 'x', 'x']
}
