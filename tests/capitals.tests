import numberpad { Dictionary, Layout }
import ./typing { Typist }

fn typist() -> Typist {
  words = [("good", 9), ("home", 7), ("in", 9), ("polish", 2), ("Polish", 1), ("iPad", 1)]
  Typist.with_words(words)
}

test "each sentence begins with a capital, in either mode" {
  expect typist().enter("4663 0 4663+ 1 0 46 11 0 46") == "Good home. In, [in]"
  expect typist().enter("m 44_444 1111 0 666 55") == "Hi! O[k]"
  expect typist().enter("466") == "[Goo]"
  expect typist().enter("4723") == "[iPad]"
}

test "deleting back to the start of a sentence brings its capital back" {
  expect typist().enter("46= << 4663") == "[Good]"
  expect typist().enter("46 1 0_ << 0 46") == "In [in]"
}

test "shift reverses the case of one letter or word" {
  expect typist().enter("m ^2 3 ^4 5") == "adG[j]"
  expect typist().enter("^46 0 ^46 0 46") == "in In [in]"
  expect typist().enter("46 0 ^^46") == "In [in]"
}

test "shift keeps the word that was cycled to" {
  expect typist().enter("4663+ ^") == "[home]"
  expect typist().enter("4663+ ^^") == "[Home]"
}

test "words that look the same with a capital are offered once" {
  var user = typist()
  _ = user.enter("765474")
  expect user.editor.alternatives() == ["Polish"]
  _ = user.enter("^")
  expect user.editor.alternatives() == ["polish", "Polish"]
}

test "shift refuses the capital of a word that's also a more common name" {
  var user = Typist.with_words([("May", 9), ("may", 5)])
  expect user.enter("629") == "[May]"
  expect user.enter("^") == "[may]"
  expect user.enter("0 629+ ^^") == "may [may]"
}

type Weight = Int where 0 <= it <= 3
type Presses = Int where 0 <= it <= 5

test "shift changes a word's capital if the list allows, and changes nothing else" (
  weights: [Weight; 6],
  turns: Presses,
) {
  // These share their keys, and a weight of 0 leaves one out.
  var dictionary = Dictionary.new(Layout.phone())
  for at, word in ["May", "may", "Max", "max", "MAX", "mAy"] {
    if weights[at] > 0 { dictionary.add(word, weights[at]) }
  }

  var user = Typist.new(dictionary)
  _ = user.enter(each("", "2 0") + "629" + "+".repeat(turns))
  chosen = user.editor.provisional()
  small = chosen[..1].lower_ascii() + chosen[1..]
  for _ in 0..3 {
    _ = user.enter("^")
    expect user.editor.provisional()
      == if chosen[1..] != chosen[1..].lower_ascii() {
        chosen
      } else if user.editor.is_capital() {
        chosen[..1].upper_ascii() + chosen[1..]
      } else if user.editor.alternatives().is_empty() or dictionary.matches([6, 2, 9]).has(small) {
        small
      } else {
        chosen
      }
  }
}

test "the next text starts with a capital, even if shift was on" {
  var user = typist()
  _ = user.enter("46= ^")
  expect user.editor.finish() == "In"
  expect user.editor.is_capital()
}
