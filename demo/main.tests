import system { FakeLog, FakeStdout }

test "the demo moves a click, and catches the color that would spoil stored words" {
  var stdout = FakeStdout.new()
  code = with Console = edit stdout, Log = FakeLog.new() { main() }
  printed = stdout.out.utf8_lossy()
  expect code == 0
  expect printed.starts_with("25776 values in 15 bits")
  expect printed.contains("5131 is click(\{column: 12, row: 41})\n")
  expect printed.contains("the word 30000 stands for no value\n")
  expect printed.contains("Adding an event is compatible")
  expect printed.contains("word 25605 meant paint(none), and now means paint(some(pink))")
  expect printed.contains("Growing the saved layout instead is compatible")
  expect printed.contains("Adding a column is refused at click.column")
}
