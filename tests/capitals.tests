import numberpad { Dictionary, Editor, Layout }
import ./typing { Typist }

fn typist() -> Typist {
  words = [("good", 9), ("home", 7), ("in", 9), ("polish", 2), ("Polish", 1), ("iPad", 1)]
  Typist.new(Editor.new(Dictionary.new(Layout.phone(), words)))
}

fn screen(presses: Str) -> Text {
  var user = typist()
  user.enter(presses)
}

test "each sentence begins with a capital, in either mode" {
  expect screen("4663 0 4663+ 1 0 46 11 0 46") == "Good home. In, [in]"
  expect screen("m 44_444 1111 0 666 55") == "Hi! O[k]"
  expect screen("466") == "[Goo]"
  expect screen("4723") == "[iPad]"
}

test "deleting back to the start of a sentence brings its capital back" {
  expect screen("46= << 4663") == "[Good]"
  expect screen("46 1 0_ << 0 46") == "In [in]"
}

test "shift reverses the case of one letter or word" {
  expect screen("m ^2 3 ^4 5") == "adG[j]"
  expect screen("^46 0 ^46 0 46") == "in In [in]"
  expect screen("46 0 ^^46") == "In [in]"
}

test "shift keeps the word that was cycled to" {
  expect screen("4663+ ^") == "[home]"
  expect screen("4663+ ^^") == "[Home]"
}

test "words that look the same with a capital are offered once" {
  var user = typist()
  _ = user.enter("765474")
  expect user.editor.alternatives() == ["Polish"]
  _ = user.enter("^")
  expect user.editor.alternatives() == ["polish", "Polish"]
}

test "shift refuses the capital of a word that's also a more common name" {
  var user = Typist.new(Editor.new(Dictionary.new(Layout.phone(), [("May", 9), ("may", 5)])))
  expect user.enter("629") == "[May]"
  expect user.enter("^") == "[may]"
  expect user.enter("0 629+ ^^") == "may [may]"
}

test "the next text starts afresh" {
  var user = typist()
  _ = user.enter("46= ^")
  expect user.editor.finish() == "In"
  expect user.editor.is_capital()
}
