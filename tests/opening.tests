// Putting a saved text in the field.
import numberpad { Mode, Options }
import ./typing { Typist }

test "any text that's opened is committed exactly as it's given, at any time" (text: Text) {
  var user = Typist.on_phone()
  _ = user.enter(each("", "4663", "4663 0", "s", "^", "s 2222"))
  user.editor.open(text)
  expect user.editor.committed() == text and user.editor.provisional() == ""
  expect user.editor.deadline() is none and user.editor.mode == :predictive
  expect user.editor.finish() == text and user.learned().is_empty()
}

test "opening ends the old text as finishing does" {
  mode = each(Mode.predictive, :tapping)
  var user = Typist.on_phone(options: Options { mode })
  _ = user.enter("s 2 3" + each("", "^", "0"))
  user.editor.open("ok ")
  expect user.learned() == ["ad"]
  expect user.editor.mode == mode and not user.editor.is_capital()
}

test "an opened word with a letter that's on no key isn't learned" {
  var user = Typist.on_phone("café")
  _ = user.enter("s 7777")
  expect user.editor.finish() == "cafés" and user.learned().is_empty()
}

test "the capitals of an opened text are my own, and only its letters need a key" {
  (text, word) = each(("Zork", "Zorks"), ("zork", "zorks"), ("o’b٣", "o’b٣s"), ("é ٣b", "bs"))
  var user = Typist.on_phone()
  user.editor.open(text)
  _ = user.enter("s 7777=")
  expect user.learned() == [word]
}

test "what I enter follows on from the opened text" {
  var user = Typist.on_phone()
  user.editor.open("Hi. 😀")
  expect user.enter("< 4663") == "Hi. [Good]"
}

test "with learning off, neither the old text nor the opened one teaches a word" {
  var user = Typist.on_phone(options: Options { learns_words: false })
  _ = user.enter("s 2 3")
  user.editor.open("zork")
  expect user.enter("s 7777=") == "zorks" and user.learned().is_empty()
}
