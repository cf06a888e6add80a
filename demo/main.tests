import system { FakeLog, FakeStdout }

test "the demo compares, replaces, evaluates and refuses" {
  var stdout = FakeStdout.new()
  code = with Console = edit stdout, Log = FakeLog.new() { main() }
  expect code == 0
  expect stdout.out.utf8_lossy() == """
    Ann's and Bo's pipelines are equal: true
      stage 0: clean
      stage 1: copy
      stage 2: count, total
      stage 3: divide
    With the cleaning spelled out:
      stage 0: drop_negative
      stage 1: drop_spikes
      stage 2: copy
      stage 3: total, count
      stage 4: divide
    [18, -1, 22, 950, 23] gives number(21)
    Cleaning the mean is refused: port 0 has number where readings is wanted

    """
}
