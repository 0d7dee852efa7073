import numberpad { Options }
import random
import ./typing { Typist, some_presses }

fn typist(options: Options = Options {}) -> Typist {
  Typist.with_words([("good", 9), ("in", 9)], options)
}

fn tapping() -> Typist { typist(Options { mode: :tapping }) }

test "a word is spelled once, and predicted from then on" {
  var user = typist()
  expect user.enter("4663 s") == ""
  expect user.editor.mode == :spelling
  expect user.enter("44 666_666 333 0 4663") == "Hoof [good]"
  expect user.editor.mode == :predictive
  expect user.editor.alternatives() == ["good", "hoof"]
  _ = user.editor.finish()
  expect user.enter("4663+") == "[Hoof]"
}

test "a word is learned however it ends, and not before" {
  expect tapping().learned_after("2 3_").is_empty()
  expect tapping().learned_after("2 3 0").is_empty()
  expect tapping().learned_after("2 3" + each("0_", "1_", "=", "m", "0 4")) == ["ad"]

  var user = typist()
  _ = user.enter("s 2 3")
  expect user.editor.finish() == "Ad"
  expect user.learned() == ["ad"]
}

test "shift's capitals are learned, and a sentence's isn't" {
  expect tapping().learned_after("2 3 0 ^4 5=") == ["ad", "Gj"]
  expect tapping().learned_after("2 ^3 ^4=") == ["ADG"]
}

test "a predicted word that's mended isn't learned with its sentence's capital" {
  var user = typist()
  expect user.enter("4663 0_ < s 7777 0 46637") == "Goods [goods]"
  expect tapping().learned_after("m 466 m 33 999=") == ["gooey"]
}

test "a mended word keeps a capital that's its own, or that came from shift" {
  words = [("London", 9), ("May", 9), ("may", 5), ("good", 9)]
  (presses, spelling) = each(
    ("566366 m 33 777=", "Londoner"),
    ("5663 m 9=", "Londw"),
    ("629 m 22 33=", "maybe"),
    ("2 0 629 m 2=", "Maya"),
    ("2 0 ^4663 m 999=", "Goody"),
    ("4663 m ^99=", "GoodX"),
  )

  var user = Typist.with_words(words)
  _ = user.enter(presses)
  expect user.learned() == [spelling]
}

test "automatic capitals make no difference to which words are learned" (seed: u64) {
  var rng = random.new(seed)
  presses = List.filled_by(8, _ => some_presses(edit rng, "23466_+-=<sm", 10)).join("1 0") + "="
  var with_capitals = typist(), without = typist(Options { automatic_capitals: false })
  expect with_capitals.enter(presses).lower_ascii() == without.enter(presses)
  expect with_capitals.learned() == without.learned()
}

test "apostrophes, hyphens and digits can be inside a word" {
  expect tapping().learned_after("6 11111 2=") == ["m'a"]
  expect tapping().learned_after("6 111111 2=") == ["m-a"]
  expect tapping().learned_after("6 7 3333=") == ["mp3"]
  expect tapping().learned_after("11111 2 3 11111 0_") == ["ad"]
  expect tapping().learned_after("2 111111_111111 3=") == ["a", "d"]
}

test "a word that's mended is learned as it ends up" {
  expect tapping().learned_after("2 3 4_ < 5=") == ["adj"]
  expect tapping().learned_after("2 3 4 0_ << 0_") == ["adg", "ad"]
  expect tapping().learned_after("m 4663 m 7777=") == ["goods"]
  expect tapping().learned_after("m s 2 3 4 0_ << s 5=") == ["adg", "adj"]
  expect tapping().learned_after("m s 6 7 3333 0_ < s 7777=") == ["mp3", "mp3s"]
}

test "an accepted word can be mended once the space after it is deleted" {
  var user = typist()
  expect user.enter("46 0 4663= 0_ < s 7777 0 46637") == "In goods [goods]"
  expect user.learned() == ["goods"]
}

// Makes presses that have no space or punctuation, and returns where the word then starts. That
// only moves when spell follows a number in predictive mode.
fn word_start_after(edit user: Typist, presses: Str, start_before: Size) -> Size {
  var start = start_before
  for symbol in presses.chars {
    starts_spelling = symbol == 's' and user.editor.mode == :predictive
    _ = user.enter("{symbol}")
    text = user.editor.committed()
    if starts_spelling and text[start..].bytes.all(c => c.is_digit()) { start = text.size }
  }

  start
}

test "a word that I delete back to is mended whole, whatever came after it" (seed: u64) {
  var rng = random.new(seed), user = typist(Options { automatic_capitals: false })
  var start = word_start_after(edit user, some_presses(edit rng, "2346_+ms", 8) + "4 m", 0)
  word = user.editor.committed()

  // Any buttons, a space or punctuation, and then anything at all.
  _ = user.enter(some_presses(edit rng, "=sm+_", 3) + each("0_", "1_", "11111_", "111111_"))
  _ = user.enter(some_presses(edit rng, "01246=sm+_", 8) + "=")
  while user.editor.committed() != word { _ = user.enter("<") }

  start = word_start_after(edit user, "s 7777=", start)
  expect user.editor.committed() == word + "s"
  mended = word[start..] + "s"
  dictionary = user.editor.dictionary
  expect dictionary.matches(dictionary.layout.keys_of(mended)).has(mended)
}

test "a word that's spelled straight after another is its own word" {
  expect tapping().learned_after("2 3= 4 5=") == ["ad", "gj"]
  expect tapping().learned_after("2 3= 6_ < 4 5=") == ["ad", "gj"]
  expect tapping().learned_after("m 4663= s 2 3=") == ["ad"]
  expect tapping().learned_after("m 4663 111111 s 2 3=") == ["ad"]
}

test "a mended word is learned when spell starts another after its hyphen" {
  expect tapping().learned_after("m s 2 3 4 0_ << 111111 s 5 6=") == ["adg", "ad", "jm"]
}

test "known words, numbers and stand-ins aren't learned" {
  expect tapping().learned_after("444 66 0 2222 3333 0 m 9797 0_").is_empty()
}

test "nothing is learned when learning is off" {
  var user = typist(Options { learns_words: false })
  expect user.enter("s 2 3 0 46") == "Ad [in]"
  expect user.learned().is_empty()
}

test "punctuation doesn't end spelling before the first letter" {
  var user = typist()
  expect user.enter("s 11111_") == "'"
  expect user.editor.mode == :spelling
}

test "the mode that's switched from is the one after any timeout" {
  var user = typist()
  _ = user.enter("s 2 3 0")
  is_late = each(false, true)
  user.editor.press(:switch_mode, if is_late { 1h } else { 1s })
  expect user.editor.mode == if is_late { :tapping } else { :predictive }
  expect user.learned() == ["ad"]
}

test "a word that's spelled at the start of a sentence is learned without its own capital" {
  var user = Typist.on_phone()
  expect user.enter("s 444 11111 555_555 0_ 455") == "I'll [i'll]"
  expect user.editor.alternatives() == ["i'll"]
}
