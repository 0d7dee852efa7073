// Where a spelled word starts, and what ends spelling.
import numberpad { Dictionary, Editor, Layout }
import ./typing { Typist }

fn typist() -> Typist {
  Typist.new(Editor.new(Dictionary.new(Layout.phone(), [("the", 3), ("a", 2), ("good", 1)])))
}

test "a unit that's spelled after a number is learned without it" {
  var user = typist()
  expect user.enter("1111111 00_ 54 s 55 4 0_") == "10kg "
  expect user.editor.dictionary.learned == ["kg"]
  expect user.enter("1111111 54") == "10kg 1[kg]"
  expect user.editor.alternatives() == ["kg"]
}

test "digits and letters that are tapped in one go are one word" {
  var user = typist()
  expect user.enter(each("s", "m") + "1111111 00_" + each("", "s") + "55 4 0_") == "10kg "
  expect user.editor.dictionary.learned == ["10kg"]
}

test "spell carries on a word that has a letter, even after a digit" {
  var user = typist()
  expect user.enter("4663 1111111_ s 2 0_") == "Good1a "
  expect user.editor.dictionary.learned == ["good1a"]
}
