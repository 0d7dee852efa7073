import system { FakeEnv, FakeLog, FakeStdout }

test "the example spells a name, and then predicts it" {
  var stdout = FakeStdout.new()
  code = with Console = edit stdout, Log = FakeLog.new(), Env = FakeEnv.new() { main() }
  expect code == 0
  expect stdout.out.ends_with("Good morning. I am home, Zoe! Zoe\nlearned: Zoe\n")
}
