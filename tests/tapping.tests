import numberpad { Dictionary, Editor, Layout, NoSuchKey, Options }
import ./typing { Typist }

fn typist(take layout: Layout = Layout.phone()) -> Typist {
  options = Options { mode: :tapping, timeout: 800ms, automatic_capitals: false }
  Typist.new(Dictionary.new(layout), options)
}

test "taps go through a key's characters, and round again" {
  var user = typist()
  for expected in "abc2ab".chars { expect user.enter("2") == "[{expected}]" }
  expect user.editor.alternatives() == ["a", "b", "c", "2"]
}

test "a different key, a pause or a button commits the letter" {
  expect typist().enter("44 33") == "h[e]"
  expect typist().enter("44 33 555_555 666_") == "hello"
  expect typist().enter("22= 2") == "b[a]"
  expect typist().enter("22+ 2") == "b[a]"
}

test "the timeout runs from the last tap, and ends exactly at its deadline" {
  var pad = typist().editor
  expect pad.deadline() is none
  pad.press(:key(2), 0ms)
  pad.press(:key(2), 799ms)
  expect pad.deadline() == 1599ms
  pad.tick(1598ms)
  expect pad.committed() == "" and pad.provisional() == "b"
  pad.tick(1599ms)
  expect pad.committed() == "b" and pad.provisional() == "" and pad.deadline() is none
}

test "the timeout is one second unless it's set" {
  var pad = Editor.new(Dictionary.new(Layout.phone()))
  pad.press(:key(1), 5s)
  expect pad.deadline() == 6s
}

test "a late press finds the letter committed, even with no tick" {
  var pad = typist().editor
  pad.press(:key(2), 0ms)
  pad.press(:key(2), 800ms)
  expect pad.committed() == "a" and pad.provisional() == "a"
}

test "a clock that steps back commits nothing, and the timeout follows it" {
  var pad = typist().editor
  pad.press(:key(2), 1000h)
  pad.tick(0ms)
  pad.press(:key(2), 5ms)
  expect pad.committed() == "" and pad.provisional() == "b" and pad.deadline() == 805ms
}

test "a key with one character doesn't wait" {
  var user = typist(Layout.new([(1, "ab"), (0, " ")]))
  expect user.enter("1 00") == "a  "
}

test "backspace drops the provisional letter, and then whole characters" {
  var user = typist(Layout.new([(1, "aж"), (2, "b")]))
  expect user.enter("2 11_1") == "bж[a]"
  for expected in ["bж", "b", "", ""] { expect user.enter("<") == expected }
}

test "a key that the layout lacks changes nothing" {
  var pad = typist().editor
  pad.press(:key(2), 0s)
  expect pad.press(:key(11), 5s) fails NoSuchKey { key: 11 }
  expect "{NoSuchKey { key: 11 }}" == "the layout has no key 11"
  expect pad.committed() == "" and pad.provisional() == "a"
}

test "finish hands over all the text, and empties the editor" {
  var user = typist()
  expect user.enter("44_444") == "h[i]"
  expect user.editor.finish() == "hi"
  expect user.enter("4") == "[g]"
}

test "taps skip no character, even if a capital makes two look the same" {
  dictionary = Dictionary.new(Layout.new([(1, "abAB")]))
  var user = Typist.new(dictionary, Options { mode: :tapping })
  for at, shown in ["A", "B", "A", "B"] {
    expect user.enter("1") == "[{shown}]" and user.editor.chosen() == at
  }
}
