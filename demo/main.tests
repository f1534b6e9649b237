import system { FakeLog, FakeStdout }

test "the demo finds the log and the tile" {
  var stdout = FakeStdout.new()
  with Console = edit stdout, Log = FakeLog.new() { main() }
  expect stdout.out.utf8_lossy().lines() == [
    "worth fetching: [1060, 25000, 1061, 25001]",
    "finished: 60 numbers from 1000 by 1",
    "finished: 60 numbers from 20000 by 1, in rows of 6 that start 500 apart",
    "random: 5%, hit rate: 96%",
  ]
}
