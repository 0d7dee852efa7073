// Draws the marks that come between spell and a word, from any that a layout could have.
import numberpad { Dictionary, Layout, Options }
import random
import ./typing { Typist }

// These are joiners, quotes, brackets, symbols, an invisible character and one that has a capital.
const marks = "'’-.\"([«¿*_€²😀\u{200c}ⓐ"

// Keys 4 and 5 have the marks. One waits for another tap, and the other commits at once.
fn after_opening_marks(seed: u64, space: Str) -> Typist {
  var rng = random.new(seed), chars = marks.char_list()
  rng.shuffle(edit chars)
  waiting = Text.from_chars(chars[1..])
  lone = Text.from_chars(chars[..1])
  layout = Layout.new([(0, space), (1, "ab8"), (2, "7"), (3, "!"), (4, waiting), (5, lone)])
  options = Options { automatic_capitals: rng.below(2) == 0 }
  var user = Typist.new(Dictionary.new(layout, [("a", 1)]), options)

  // Spell follows nothing, a space, an accepted word, a number, punctuation or a dropped word.
  _ = user.enter(each("", "1 0", "1=", "2", "1 4", "1 0 1") + "s")
  for _ in 0..rng.below(5) {
    taps = if rng.below(3) == 0 { "5" } else { "4".repeat(1 + rng.below(chars.size)) }
    _ = user.enter(taps + ["_", "+", "-", "^^", "s", "5"][rng.below(6)])
    expect user.editor.mode == :spelling
  }

  // The last mark may still be provisional.
  _ = user.enter("4".repeat(rng.below(3)))
  user
}

test "no mark ends spelling before my word begins, or is learned with it" (seed: u64) {
  var user = after_opening_marks(seed, " ")
  (taps, word) = each(("11_ 11", "bb"), ("2 11", "b"), ("111_ 11", "8b"))
  _ = user.enter(taps)
  expect user.editor.mode == :spelling
  _ = user.enter("3")
  expect user.editor.mode == :predictive and user.learned() == [word]
}

test "punctuation ends spelling once my word has a digit" (seed: u64) {
  var user = after_opening_marks(seed, " ")
  _ = user.enter("2 3")
  expect user.editor.mode == :predictive and user.learned().is_empty()
}

test "white space of any kind ends spelling before my word begins" (seed: u64) {
  var user = after_opening_marks(seed, each(" ", "\n", "\t ", "\u{a0}", "\u{3000} "))
  _ = user.enter("0_")
  expect user.editor.mode == :predictive and user.learned().is_empty()
}

test "accept, a change of mode and finishing end spelling before my word begins" (seed: u64) {
  var user = after_opening_marks(seed, " ")
  _ = user.enter(each("=", "m", "F"))
  expect user.editor.mode == :predictive and user.learned().is_empty()
}
