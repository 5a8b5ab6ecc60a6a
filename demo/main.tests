import system { FakeLog, FakeStdout }

test "the demo prints what the README shows" {
  var stdout = FakeStdout.new()
  code = with Console = edit stdout, Log = FakeLog.new() { main() }
  expect code == 0
  expect stdout.out.utf8_lossy().lines() == [
    "Ann to Bo: 21",
    "  the branch above tires adds 9",
    "  the branch above food adds 5",
    "  move 2 from gala to fuji for 4",
    "  move 1 from gala to tires for 17",
    "Cy to Ann: 6/5",
    "Cy to Bo: 5.80",
    "Near to a fuji buyer: Ann at 2",
    "Near to a fuji buyer: Bo at 17/3",
    "Nearest to Ann: Cy",
    "Nearest to Bo: Cy",
    "Nearest to Cy: Bo",
  ]
}
