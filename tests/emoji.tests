// Emoji that end with a variation selector, as a red heart does.
import numberpad { Dictionary, Layout }
import random
import ./typing { Typist, some_presses }

const heart = "❤\u{fe0f}"

test "a word that's spelled straight after a heart is learned" {
  var user = Typist.on_phone("I {heart}")
  expect user.enter("s 9999 666 777 55=") == "I {heart}zork" and user.learned() == ["zork"]
}

test "a heart doesn't cost a sentence its capital" {
  var user = Typist.on_phone("Done. {heart} ")
  expect user.enter("4663") == "Done. {heart} [Good]"
}

test "a key with a heart is tapped in predictive mode, and its selector is one tap" {
  layout = Layout.new([(1, "😀{heart}👍"), (2, "abc")])
  var user = Typist.new(Dictionary.new(layout, [("a", 1)]))
  expect user.enter("21") == "A[😀]"
  expect user.editor.alternatives() == ["😀", "❤", "\u{fe0f}", "👍"]
  expect user.enter("_") == "A😀" and user.learned().is_empty()
}

// Has this mark after a heart, both in the text and on a key that may have a letter too.
fn typist_with(mark: Str, letter: Str) -> Typist {
  layout = Layout.new([(0, " ."), (1, "❤{mark}{letter}"), (2, "ab2"), (3, "'")])
  var user = Typist.new(Dictionary.new(layout, [("a", 1)]))
  user.editor.open("Ab. ❤{mark} a{mark}")
  user
}

test "whatever I press, a variation selector does just what an emoji would" (seed: u64) {
  selector = each("\u{fe0e}", "\u{fe0f}")
  letter = each("", "c")
  var rng = random.new(seed)
  var user = typist_with(selector, letter), other = typist_with("😀", letter)
  for symbol in some_presses(edit rng, "0011112223H_+=<^smLRSE", 80).chars {
    expect user.enter("{symbol}") == other.enter("{symbol}").replace("😀", selector)
    expect user.editor.mode == other.editor.mode and user.learned() == other.learned()
  }
}
