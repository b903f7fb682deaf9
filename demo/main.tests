import system { FakeLog, FakeStdout }

test "each bug is found, and the mended controllers have none" {
  var stdout = FakeStdout.new()
  code = with Console = edit stdout, Log = FakeLog.new() { main() }
  expect code == 0

  output = stdout.out.utf8_lossy()
  verdicts = output.lines()
    .filter(line => ["==", "Problem", "No problems"].any(word => line.starts_with(word)))
  expect verdicts.join("\n") == """
    == A greedy sync
    Problem: autoscaler and sync undo each other's work for ever.
    Problem: sync writes outside its ownership.
    == A noisy autoscaler
    Problem: autoscaler never stops making writes that change nothing.
    == A hasty replicator
    Problem: the world settles short of its goal.
    == All mended
    No problems found.
    """
}
