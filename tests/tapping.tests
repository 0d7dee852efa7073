import numberpad { Dictionary, Editor, Layout, NoSuchKey, Options }
import ./typing { Typist }

fn editor(take layout: Layout = Layout.phone()) -> Editor {
  options = Options { mode: :tapping, timeout: 800ms, automatic_capitals: false }
  Editor.new(Dictionary.new(layout), options)
}

fn screen(presses: Str) -> Text {
  var typist = Typist.new(editor())
  typist.enter(presses)
}

test "taps go through a key's characters, and round again" {
  var typist = Typist.new(editor())
  for expected in "abc2ab".chars { expect typist.enter("2") == "[{expected}]" }
  expect typist.editor.alternatives() == ["a", "b", "c", "2"]
}

test "a different key, a pause or a button commits the letter" {
  expect screen("44 33") == "h[e]"
  expect screen("44 33 555_555 666_") == "hello"
  expect screen("22= 2") == "b[a]"
  expect screen("22+ 2") == "b[a]"
}

test "the timeout runs from the last tap, and ends exactly at its deadline" {
  var pad = editor()
  expect pad.deadline() is none
  pad.press(:key(2), 0ms)
  pad.press(:key(2), 799ms)
  expect pad.deadline() == 1599ms
  pad.tick(1598ms)
  expect pad.committed() == "" and pad.provisional() == "b"
  pad.tick(1599ms)
  expect pad.committed() == "b" and pad.provisional() == "" and pad.deadline() is none
}

test "the timeout is one second unless it's set" {
  var pad = Editor.new(Dictionary.new(Layout.phone()))
  pad.press(:key(1), 5s)
  expect pad.deadline() == 6s
}

test "a late press finds the letter committed, even with no tick" {
  var pad = editor()
  pad.press(:key(2), 0ms)
  pad.press(:key(2), 800ms)
  expect pad.committed() == "a" and pad.provisional() == "a"
}

test "a clock that steps back commits nothing, and the timeout follows it" {
  var pad = editor()
  pad.press(:key(2), 1000h)
  pad.tick(0ms)
  pad.press(:key(2), 5ms)
  expect pad.committed() == "" and pad.provisional() == "b" and pad.deadline() == 805ms
}

test "a key with one character doesn't wait" {
  var typist = Typist.new(editor(Layout.new([(1, "ab"), (0, " ")])))
  expect typist.enter("1 00") == "a  "
}

test "backspace drops the provisional letter, and then whole characters" {
  var typist = Typist.new(editor(Layout.new([(1, "aж"), (2, "b")])))
  expect typist.enter("2 11_1") == "bж[a]"
  for expected in ["bж", "b", "", ""] { expect typist.enter("<") == expected }
}

test "a key that the layout lacks changes nothing" {
  var pad = editor()
  pad.press(:key(2), 0s)
  expect pad.press(:key(11), 5s) fails NoSuchKey { key: 11 }
  expect "{NoSuchKey { key: 11 }}" == "the layout has no key 11"
  expect pad.committed() == "" and pad.provisional() == "a"
}

test "finish hands over all the text, and empties the editor" {
  var typist = Typist.new(editor())
  expect typist.enter("44_444") == "h[i]"
  expect typist.editor.finish() == "hi"
  expect typist.enter("4") == "[g]"
}

test "taps skip no character, even if a capital makes two look the same" {
  dictionary = Dictionary.new(Layout.new([(1, "abAB")]))
  var user = Typist.new(Editor.new(dictionary, Options { mode: :tapping }), 200ms)
  for at, shown in ["A", "B", "A", "B"] {
    expect user.enter("1") == "[{shown}]" and user.editor.chosen() == at
  }
}
