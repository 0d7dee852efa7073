// Emoji that end with a variation selector, as a red heart does.
import numberpad { Dictionary, Editor, Layout }
import ./typing { Typist }

const heart = "❤\u{fe0f}"

test "a word that's spelled straight after a heart is learned" {
  var user = Typist.on_phone("I {heart}")
  expect user.enter("s 9999 666 777 55=") == "I {heart}zork" and user.learned() == ["zork"]
}

test "a heart doesn't cost a sentence its capital" {
  var user = Typist.on_phone("Done. {heart} ")
  expect user.enter("4663") == "Done. {heart} [Good]"
}

test "a key with a heart is tapped in predictive mode, and its selector is one tap" {
  layout = Layout.new([(1, "😀{heart}👍"), (2, "abc")])
  var user = Typist.new(Editor.new(Dictionary.new(layout, [("a", 1)])), 200ms)
  expect user.enter("21") == "A[😀]"
  expect user.editor.alternatives() == ["😀", "❤", "\u{fe0f}", "👍"]
  expect user.enter("_") == "A😀" and user.learned().is_empty()
}
