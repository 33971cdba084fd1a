import system { FakeLog, FakeStdout }

test "the demo prints a plan, and how it does on other duplicates" {
  set_time_limit(120s)
  var stdout = FakeStdout.new()
  with Console = edit stdout, Log = FakeLog.new() { _ = main() }
  lines = stdout.out.utf8_lossy().lines().map(line => Text(line))
  expect lines[0].ends_with("pairs, of a budget of 20,000.")
  expect lines[1].starts_with("Rule 1: same ")
  expect lines[lines.size - 1].starts_with("It also finds ")
}
