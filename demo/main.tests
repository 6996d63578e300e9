import system { FakeLog, FakeStdout }

test "the demo reports each event, and fills the generator without overloading it" {
  var stdout = FakeStdout.new()
  code = with Console = edit stdout, Log = FakeLog.new() { main() }
  expect code == 0
  printed = stdout.out.utf8_lossy()
  expect printed.lines()[..6] == [
    "  132 ms  line 6 too_heavy",
    " 7019 ms  line 1 answered",
    " 9619 ms  line 1 flashed",
    "10049 ms  line 5 shorted",
    "13099 ms  line 1 hung_up",
    "18049 ms  line 5 repaired",
  ]

  expect printed.ends_with("The load peaked at 300, and the generator is rated for 300.\n")
}
