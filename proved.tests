// Runs the proved sequences on a phone, to show that they describe presses that can really be made.
import ./numberpad { Dictionary, Options }

fn phone(mode: Mode = :predictive) -> Editor {
  Editor.new(Dictionary.new(Layout.phone(), [("good", 9), ("home", 7)]), Options { mode })
}

test "a spelled word is offered, whichever way it ended" {
  var editor = phone()
  spell_and_predict(edit editor, "hoof", each(Button.accept, :switch_mode, :key(0), :key(1)), 0s)
  expect editor.alternatives() == ["good", "home", "hoof"]
}

test "a word that's spelled after a number is offered by itself" {
  var editor = phone()
  for _ in 0..2 { editor.press(:key(0), 0s) }
  spell_and_predict(edit editor, "hoof", :key(0), 0s)
  expect editor.committed() == "0hoof " and editor.alternatives() == ["good", "home", "hoof"]
}

test "a word from tapping mode is offered after the switch" {
  var editor = phone(:tapping)
  spell_and_predict(edit editor, "hoof", :switch_mode, 0s)
  expect editor.alternatives() == ["good", "home", "hoof"]
}

test "a word is offered while the space before it is still provisional" {
  var editor = phone()
  editor.press(:key(0), 0s)
  press_keys_of(edit editor, "home", [1ms, 2ms, 5s, 0s])
  expect cycle(edit editor, true, 5s) == ["Good", "Home"]
}

test "a held key keeps what was shown, and gives its digit once" {
  (mode, text) = each((Mode.predictive, "Good3"), (:tapping, "Gnd3"))
  var editor = phone(mode)
  for key in [4, 6, 6, 3] { editor.press(:key(key), 0s) }
  press_and_hold(edit editor, 3, 0s, [100ms, 250ms], 500ms, 1h)
  expect editor.committed() == text
}

test "a word stays whole when a letter is replaced, whichever button comes first" {
  var editor = phone()
  editor.open("don'y")
  delete_and_spell(edit editor, each(false, true), 0s, 1s)
  editor.press(:key(8), 2s)
  expect editor.finish() == "don't" and editor.dictionary.learned == ["don't"]
}
