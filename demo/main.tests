import system { FakeEnv, FakeLog, FakeStdout }

fn printed(take arguments: List<Text>) -> Text {
  var stdout = FakeStdout.new()
  code = with Console = edit stdout, Log = FakeLog.new(), Env = FakeEnv { arguments } { main() }
  expect code == 0
  stdout.out.utf8_lossy()
}

test "the example spells a name and mends a word, and then predicts each" {
  out = printed([])
  expect out.contains("Good morning. I am home, Zoe! Zoe|\n0 1d ")
  expect out.contains("Good morning. I am home, Zoe! Zoe 10.5|\nopen ")
  expect out.ends_with("[Outlet]|  (Outlet)\nlearned: Zoe, outlet\n")
}

test "a text can be opened, and edited anywhere" {
  expect printed(["open:Café 3 inlet", "llllll b s4444", "_ hr", "e"]).lines() == [
    "open           Café 3 inlet|",
    "llllll b s4444 Café [4]| inlet  (g|h|i|4)",
    "_ hr           C|afé 4 inlet",
    "e              Café 4 inlet|",
    "learned: ",
  ]
}

test "a key can be held for its digit" {
  expect printed(["4663+ 2", "d", "d", "0 0d 7d"]).lines() == [
    "4663+ 2        [Gooda]|  (no match yet)",
    "d              Home2|",
    "d              Home2|",
    "0 0d 7d        Home2 07|",
    "learned: ",
  ]
}

test "a hold before any key is refused" {
  code = with Log = FakeLog.new(), Env = FakeEnv { arguments: ["d"] } { main() }
  expect code == 2
}
