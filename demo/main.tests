import system { FakeLog, FakeStdout }

fn run_demo() -> Text {
  var stdout = FakeStdout.new()
  code = with Console = edit stdout, Log = FakeLog.new() { main() }
  expect code == 0
  stdout.out.utf8_lossy()
}

test "each time the demo draws the pointer, it's on a close button" {
  output = run_demo()
  lines = output.lines()
  var pointed_at = List<u8>()
  for at, line in lines {
    if line.find('^') is some(x) { pointed_at.push(lines[at - 1][x]) }
  }

  expect pointed_at == ['x', 'x', 'x']
}

test "the demo drags a group to the start, and then a file into it" {
  output = run_demo()
  lines = output.lines().filter(line => not line.is_empty())
  expect lines.last_items(7)[..5] == [
    `               /main\`,
    `                  |`,
    `/I\/C\<docs>/guid\/faq.\/main\/pars\/io.h\\\[gc.c x]\(+)`,
    "Dropping it there adds it to the group.",
    `/I\/C\<docs>/guid\/main\/faq.\/pars\/io.h\\\[gc.c x]\(+)`,
  ]
}

test "the demo's new-tab button opens a tab" {
  output = run_demo()
  lines = output.lines().filter(line => not line.is_empty())
  expect lines.last() == `/I\/C\<///p/io.h\/Make\/test\/gc.c\/vm.c\[untitled x](+)`
}
