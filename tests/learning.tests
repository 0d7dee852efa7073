// Which words are learned, and with which capitals.
import numberpad { Options }
import random
import ./typing { Typist, some_presses }

fn typist(options: Options = Options {}) -> Typist {
  Typist.with_words([("good", 9), ("in", 9)], options)
}

fn tapping() -> Typist { typist(Options { mode: :tapping }) }

test "a word is spelled once, and predicted from then on" {
  var user = typist()
  expect user.enter("4663 s") == ""
  expect user.editor.mode == :spelling
  expect user.enter("44 666_666 333 0 4663") == "Hoof [good]"
  expect user.editor.mode == :predictive
  expect user.editor.alternatives() == ["good", "hoof"]
  _ = user.editor.finish()
  expect user.enter("4663+") == "[Hoof]"
}

test "a word is learned however it ends, and not before" {
  expect tapping().learned_after("2 3_").is_empty()
  expect tapping().learned_after("2 3 0").is_empty()
  expect tapping().learned_after("2 3" + each("0_", "1_", "=", "m", "0 4")) == ["ad"]

  var user = typist()
  _ = user.enter("s 2 3")
  expect user.editor.finish() == "Ad"
  expect user.learned() == ["ad"]
}

test "shift's capitals are learned, and a sentence's isn't" {
  expect tapping().learned_after("2 3 0 ^4 5=") == ["ad", "Gj"]
  expect tapping().learned_after("2 ^3 ^4=") == ["ADG"]
}

test "automatic capitals make no difference to which words are learned" (seed: u64) {
  var rng = random.new(seed)
  presses = List.filled_by(8, _ => some_presses(edit rng, "23466_+-=<sm", 10)).join("1 0") + "="
  var with_capitals = typist(), without = typist(Options { automatic_capitals: false })
  expect with_capitals.enter(presses).lower_ascii() == without.enter(presses)
  expect with_capitals.learned() == without.learned()
}

test "apostrophes, hyphens and digits can be inside a word" {
  expect tapping().learned_after("6 11111 2=") == ["m'a"]
  expect tapping().learned_after("6 111111 2=") == ["m-a"]
  expect tapping().learned_after("6 7 3333=") == ["mp3"]
  expect tapping().learned_after("11111 2 3 11111 0_") == ["ad"]
  expect tapping().learned_after("2 111111_111111 3=") == ["a", "d"]
}

test "a word that's spelled straight after another is its own word" {
  expect tapping().learned_after("2 3= 4 5=") == ["ad", "gj"]
  expect tapping().learned_after("2 3= 6_ < 4 5=") == ["ad", "gj"]
  expect tapping().learned_after("m 4663= s 2 3=") == ["ad"]
  expect tapping().learned_after("m 4663 111111 s 2 3=") == ["ad"]
}

test "known words, numbers and stand-ins aren't learned" {
  expect tapping().learned_after("444 66 0 2222 3333 0 m 9797 0_").is_empty()
}

test "nothing is learned when learning is off" {
  var user = typist(Options { learns_words: false })
  expect user.enter("s 2 3 0 46") == "Ad [in]"
  expect user.learned().is_empty()
}

test "a word that's spelled at the start of a sentence is learned without its own capital" {
  var user = Typist.on_phone()
  expect user.enter("s 444 11111 555_555 0_ 455") == "I'll [i'll]"
  expect user.editor.alternatives() == ["i'll"]
}
