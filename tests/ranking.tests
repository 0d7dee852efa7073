// The order of the learned words that share their keys.
import numberpad { Dictionary, Layout }
import ./typing { Typist }

const zorj = "9999 666 777 5"
const zork = "9999 666 777 55"

test "a correction comes before its typo, until I spell the typo again" {
  var user = Typist.on_phone()
  expect user.enter("s {zorj} 0_ < s < 55 0_ 9675") == "Zork [zork]"
  expect user.editor.alternatives() == ["zork", "zorj"]

  _ = user.enter("+ 0_ 9675")
  expect user.editor.alternatives() == ["zork", "zorj"]

  _ = user.enter("s {zorj} 0_ 9675")
  expect user.editor.alternatives() == ["zorj", "zork"] and user.learned() == ["zork", "zorj"]
}

test "the list's words come first, and teaching the saved words restores the rest" {
  var user = Typist.on_phone(), dictionary = copy user.editor.dictionary
  expect user.enter("s 22 0_ s 222 0_ s 2 0_ 2") == "B c a [a]"
  expect user.editor.alternatives() == ["a", "c", "b"] and user.learned() == ["b", "c"]

  for word in user.learned() { dictionary.learn(word) }
  user = Typist.new(dictionary)
  _ = user.enter("2")
  expect user.editor.alternatives() == ["A", "C", "B"]
}

test "a word with a tapped letter is the latest again however it ends" {
  var user = Typist.on_phone()
  expect user.enter("s {zorj} 0 s {zork} S") == "|Zorj zork" and user.learned() == ["zorj", "zork"]
  _ = user.enter(each("E", "RRRRR", "=", "m", "RRRR 1_", "F", "O"))
  expect user.learned() == ["zork", "zorj"]
  expect user.editor.dictionary.matches([9, 6, 7, 5]) == ["zorj", "zork"]
}

test "a stand-in follows the correction, and not its typo" {
  var user = Typist.on_phone()
  expect user.enter("s 9999 6 777 55 0 s {zork} 0 96") == "Zmrk zork [zo]"
}

// The first four of these have the keys 228.
const words: List<Text> = ["cat", "bat", "act", "Cat", "cats", "a"]

type Word = Int where 0 <= it <= 5
type Weight = Int where 0 <= it <= 2

// A call with no weight teaches its word. Weights count up from the least Int, so that the list has
// words that nothing could be lighter than.
test "after any calls, the list's words come first and then the rest, latest first" (
  calls: List<(Word, Weight?)>,
) {
  var list_only = Dictionary.new(Layout.phone()), dictionary = copy list_only
  var taught = List<Text>()
  for (which, weight) in calls {
    word = words[which]
    if weight is some(extra) {
      dictionary.add(word, Int.min_value() + extra)
      list_only.add(word, Int.min_value() + extra)
    } else {
      dictionary.learn(word)
      if words[..4].has(word) { taught.push(word) }
    }

    expected = Set.of(list_only.matches([2, 2, 8]) + taught.reversed()).keys()
    expect dictionary.matches([2, 2, 8]) == expected
    expect Set.of(dictionary.learned).keys() == dictionary.learned

    var restored = copy list_only
    for saved in dictionary.learned { restored.learn(saved) }
    expect restored.matches([2, 2, 8]) == expected
  }
}

test "a learned word that's then listed ranks by its weight, and keeps its place to be saved" {
  var dictionary = Dictionary.new(Layout.phone(), [("cat", 5)])
  for word in ["bat", "act"] { dictionary.learn(word) }
  dictionary.add("bat", 9)
  dictionary.learn("bat")

  var user = Typist.new(dictionary)
  _ = user.enter("228")
  expect user.editor.alternatives() == ["Bat", "Cat", "Act"] and user.learned() == ["bat", "act"]
}
