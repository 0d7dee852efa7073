// Where a spelled word starts, and what ends spelling.
import numberpad { Dictionary, Layout, Options }
import random
import ./typing { Typist }

test "a word is spelled after an opening apostrophe, and learned without it" {
  var user = Typist.on_phone()
  expect user.enter("s 11111 8 444 7777 0_") == "'Tis "
  expect user.editor.mode == :predictive and user.learned() == ["tis"]
  _ = user.enter("847")
  expect user.editor.alternatives() == ["tis"]
}

test "a name is spelled in quotes, and the punctuation after it ends spelling" {
  var user = Typist.on_phone()
  expect user.enter("843 0 s 11111_") == "The '"
  expect user.editor.mode == :spelling
  expect user.enter("^9999 666 33 1_") == "The 'Zoe."
  expect user.editor.mode == :predictive and user.learned() == ["Zoe"]
}

test "spelling goes on through several marks, and a space is a way out" {
  var user = Typist.on_phone()
  expect user.enter("s 111111_ 11111_") == "-'"
  expect user.editor.mode == :spelling
  _ = user.enter("0_")
  expect user.editor.mode == :predictive and user.learned().is_empty()
  expect user.enter("4663") == "-' [Good]"
}

test "punctuation doesn't end spelling before the first letter" {
  var user = Typist.on_phone()
  expect user.enter("s 11111_") == "'"
  expect user.editor.mode == :spelling
}

test "the mode that's switched from is the one after any timeout" {
  var user = Typist.on_phone()
  _ = user.enter("s 2 3 0")
  is_late = each(false, true)
  user.editor.press(:switch_mode, if is_late { 1h } else { 1s })
  expect user.editor.mode == if is_late { :tapping } else { :predictive }
  expect user.learned() == ["ad"]
}

// The rest draw the marks that come between spell and a word, from any that a layout could have.

// These are joiners, quotes, brackets, symbols, an invisible character and one that has a capital.
const marks = "'’-.\"([«¿*_€²😀\u{200c}ⓐ"

// Keys 4 and 5 have the marks. One waits for another tap, and the other commits at once.
fn after_opening_marks(seed: u64, space: Str) -> Typist {
  var rng = random.new(seed), chars = marks.char_list()
  rng.shuffle(edit chars)
  waiting = Text.from_chars(chars[1..])
  lone = Text.from_chars(chars[..1])
  layout = Layout.new([(0, space), (1, "ab8"), (2, "7"), (3, "!"), (4, waiting), (5, lone)])
  options = Options { automatic_capitals: rng.below(2) == 0 }
  var user = Typist.new(Dictionary.new(layout, [("a", 1)]), options)

  // Spell follows nothing, a space, an accepted word, a number, punctuation or a dropped word.
  _ = user.enter(each("", "1 0", "1=", "2", "1 4", "1 0 1") + "s")
  for _ in 0..rng.below(5) {
    taps = if rng.below(3) == 0 { "5" } else { "4".repeat(1 + rng.below(chars.size)) }
    _ = user.enter(taps + ["_", "+", "-", "^^", "s", "5"][rng.below(6)])
    expect user.editor.mode == :spelling
  }

  // The last mark may still be provisional.
  _ = user.enter("4".repeat(rng.below(3)))
  user
}

test "no mark ends spelling before my word begins, or is learned with it" (seed: u64) {
  var user = after_opening_marks(seed, " ")
  (taps, word) = each(("11_ 11", "bb"), ("2 11", "b"), ("111_ 11", "8b"))
  _ = user.enter(taps)
  expect user.editor.mode == :spelling
  _ = user.enter("3")
  expect user.editor.mode == :predictive and user.learned() == [word]
}

test "punctuation ends spelling once my word has a digit" (seed: u64) {
  var user = after_opening_marks(seed, " ")
  _ = user.enter("2 3")
  expect user.editor.mode == :predictive and user.learned().is_empty()
}

test "white space of any kind ends spelling before my word begins" (seed: u64) {
  var user = after_opening_marks(seed, each(" ", "\n", "\t ", "\u{a0}", "\u{3000} "))
  _ = user.enter("0_")
  expect user.editor.mode == :predictive and user.learned().is_empty()
}

test "accept, a change of mode and finishing end spelling before my word begins" (seed: u64) {
  var user = after_opening_marks(seed, " ")
  _ = user.enter(each("=", "m", "F"))
  expect user.editor.mode == :predictive and user.learned().is_empty()
}
