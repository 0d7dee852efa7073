import numberpad { Button, Dictionary, Editor, Layout, Options }
import ./typing { Typist, layout_of }

// These have odd capitals, or none, or are marks. The last key mixes letters with other things.
const keys: List<Text> = [" \n", "ßǆiı", "σςΣ", "ЖЯ", "กี", "ა'7.😀"]

type Key = Int where 0 <= it <= 5
type Position = Int where 0 <= it <= 3

type LetterKey = Int where 1 <= it <= 4

test "a word with odd capitals, or none, or vowel signs is offered as it was spelled" (
  letters: List<(LetterKey, Position)>,
) {
  if letters.is_empty() { return }
  options = Options { automatic_capitals: each(true, false) }
  var pad = Editor.new(Dictionary.new(layout_of(keys)), options)
  pad.press(:spell, 0s)
  for (key, position) in letters {
    for _ in 0..=position { pad.press(:key(key), 0s) }
    pad.press(:next, 0s)
  }

  spelled = pad.finish()
  for (key, _) in letters { pad.press(:key(key), 0s) }
  expect pad.alternatives() == [spelled]
}

test "a word keeps its curly apostrophe and its vowel signs" {
  layout = Layout.new([(1, "lé"), (2, "क\u{93e}"), (3, "’"), (0, " ")])
  var user = Typist.new(Dictionary.new(layout), Options { mode: :tapping })
  expect user.enter("1 3 11 0 2_22 0") == "L’é का "
  expect user.learned() == ["l’é", "का"]
}

test "accept separates words whose letters take several bytes" {
  var user = Typist.new(Dictionary.new(layout_of(keys)), Options { mode: :tapping })
  _ = user.enter("4 2= 2 1=")
  expect user.learned() == ["กσ", "σß"]
}

test "a word is mended after a capital that takes fewer bytes than its small letter" {
  dictionary = Dictionary.new(Layout.new([(1, "ı"), (2, "sş"), (0, " ")]), [("ıs", 1)])
  var user = Typist.new(dictionary)
  expect user.enter("12 0 << s 22 1 0") == "Işı "
  expect user.learned() == ["ışı"]
}

test "a proposal has the keys that were pressed, after any presses at any times" (
  presses: List<(Key, Button, Duration)>,
  options: Options,
) {
  var pad = Editor.new(Dictionary.new(layout_of(keys)), options)
  for (key, button, now) in presses {
    pad.press(:key(key), now)
    if button is not :key(_) { pad.press(button, now) }
    if pad.pressed().is_empty() { continue }
    for word in pad.alternatives() + [pad.provisional()] {
      expect pad.dictionary.layout.keys_of(word) == pad.pressed()
    }
  }
}

test "a middle dot ends a word" {
  layout = Layout.new([(1, "c"), (2, "o"), (3, "l"), (4, "·"), (5, "a")])
  var user = Typist.new(Dictionary.new(layout))
  expect user.enter("s 1 2 3 4 3 5=") == "Col·la" and user.learned() == ["col"]
}

test "letters with the same capital share a key, and shift may change between their words" {
  expect Layout.new([(1, "gğhı"), (2, "ijkl")]) fails :repeated_character('i')

  dictionary = Dictionary.new(Layout.new([(1, "ıi"), (2, "s")]), [("ıs", 2), ("is", 1)])
  var user = Typist.new(dictionary)
  user.editor.open("a ")
  expect user.enter("12+") == "a [is]"
  expect user.enter("^") == "a [Is]" and user.editor.alternatives() == ["Is"]
  expect user.enter("^") == "a [ıs]"
}
