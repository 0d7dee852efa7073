// Where a spelled word starts, and what ends spelling.
import numberpad { Dictionary, Editor, Layout }
import random
import ./typing { Typist }

test "a unit that's spelled after a number is learned without it" {
  var user = Typist.on_phone()
  expect user.enter("1111111 00_ 54 s 55 4 0_") == "10kg "
  expect user.learned() == ["kg"]
  expect user.enter("1111111 54") == "10kg 1[kg]"
  expect user.editor.alternatives() == ["kg"]
}

test "digits and letters that are tapped in one go are one word, if each digit takes a press" {
  var user = Typist.on_phone()
  (digits, text, word) = each(("2222 5555_", "25kg ", "25kg"), ("1111111 00_", "10kg ", "kg"))
  expect user.enter(each("s", "m") + digits + each("", "s") + "55 4 0_") == text
  expect user.learned() == [word]
}

test "spell carries on a word that has a letter, even after a digit" {
  var user = Typist.on_phone()
  expect user.enter("4663 1111111_ s 2 0_") == "Good1a "
  expect user.learned() == ["good1a"]
}

// Each of these adds to a number, and ends in predictive mode.
const number_parts: List<Text> = ["1111111_", "00_", "00_ 111111_", "m 2222 m", "s 3333 m"]

test "a number from before spell stays out however I get back to it, except by a mend" (seed: u64) {
  var rng = random.new(seed), user = Typist.on_phone()
  start = user.enter(each("", "4663 0_", "4663=")).size
  for _ in 0..=rng.below(3) { _ = user.enter(number_parts[rng.below(number_parts.size)]) }
  end = user.editor.committed().size

  // Each 3 was entered after spell, so it started a new word.
  word_start = user.editor.committed().find_last('3') else start

  // Something may follow the number, before spell and after it. It's deleted again, and so may
  // some of the number be.
  following = each("", "54", "0_", "1_", "=", "m 2 m")
  _ = user.enter(following + "s" + each("", "2_", "2222_ 111111_"))
  kept = end - rng.below(end - start)
  while user.editor.committed().size > kept { _ = user.enter("<") }

  // If a letter followed, this is a mend, which keeps the digits that were tapped in front of that.
  mended = if following == "m 2 m" { user.editor.committed()[min(word_start, kept)..] } else { "" }
  tapped = mended[(mended.bytes.find_last_where(c => c is not '2' | '3') else -1) + 1..]
  _ = user.enter("55 4 0_ {tapped}54")
  expect user.editor.alternatives() == ["{tapped}kg"]
}

test "digits that I tap after spell stay in my word when I mend it" {
  var user = Typist.on_phone()
  expect user.enter("1111111 00_ s" + each("", "< ") + "3333 2_ < ^3=").ends_with("3D")
  expect user.learned() == ["3D"]
}

test "a word is spelled after an opening apostrophe, and learned without it" {
  var user = Typist.on_phone()
  expect user.enter("s 11111 8 444 7777 0_") == "'Tis "
  expect user.editor.mode == :predictive and user.learned() == ["tis"]
  _ = user.enter("847")
  expect user.editor.alternatives() == ["tis"]
}

test "a name is spelled in quotes, and the punctuation after it ends spelling" {
  var user = Typist.on_phone()
  expect user.enter("843 0 s 11111_") == "The '"
  expect user.editor.mode == :spelling
  expect user.enter("^9999 666 33 1_") == "The 'Zoe."
  expect user.editor.mode == :predictive and user.learned() == ["Zoe"]
}

test "spelling goes on through several marks, and a space is a way out" {
  var user = Typist.on_phone()
  expect user.enter("s 111111_ 11111_") == "-'"
  expect user.editor.mode == :spelling
  _ = user.enter("0_")
  expect user.editor.mode == :predictive and user.learned().is_empty()
  expect user.enter("4663") == "-' [Good]"
}

test "punctuation ends spelling at once if I'm mending a word" {
  var user = Typist.on_phone()
  expect user.enter("4663 0_ < s 1_") == "Good."
  expect user.editor.mode == :predictive and user.learned().is_empty()
}

test "a mark between a number and its unit doesn't join them, even if it's deleted" {
  var user = Typist.on_phone()
  _ = user.enter("1111111 00_ s" + each("1_", "11111_", "111111_") + each("", "<") + "55 4 0_")
  expect user.learned() == ["kg"]
}
