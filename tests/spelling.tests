// Where a spelled word starts, and what ends spelling.
import ./typing { Typist }

test "a word is spelled after an opening apostrophe, and learned without it" {
  var user = Typist.on_phone()
  expect user.enter("s 11111 8 444 7777 0_") == "'Tis "
  expect user.editor.mode == :predictive and user.learned() == ["tis"]
  _ = user.enter("847")
  expect user.editor.alternatives() == ["tis"]
}

test "a name is spelled in quotes, and the punctuation after it ends spelling" {
  var user = Typist.on_phone()
  expect user.enter("843 0 s 11111_") == "The '"
  expect user.editor.mode == :spelling
  expect user.enter("^9999 666 33 1_") == "The 'Zoe."
  expect user.editor.mode == :predictive and user.learned() == ["Zoe"]
}

test "spelling goes on through several marks, and a space is a way out" {
  var user = Typist.on_phone()
  expect user.enter("s 111111_ 11111_") == "-'"
  expect user.editor.mode == :spelling
  _ = user.enter("0_")
  expect user.editor.mode == :predictive and user.learned().is_empty()
  expect user.enter("4663") == "-' [Good]"
}

test "punctuation ends spelling at once if I'm mending a word" {
  var user = Typist.on_phone()
  expect user.enter("4663 0_ < s 1_") == "Good."
  expect user.editor.mode == :predictive and user.learned().is_empty()
}
