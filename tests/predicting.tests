import numberpad { Dictionary, Layout, Options }
import ./typing { Typist }

fn typist() -> Typist {
  words = [
    ("good", 9),
    ("home", 7),
    ("gone", 5),
    ("go", 8),
    ("in", 9),
    ("computer", 4),
    ("cool", 2),
    ("don't", 3),
    ("o'clock", 1),
  ]

  Typist.with_words(words, Options { automatic_capitals: false })
}

test "one press for each letter proposes the heaviest match" {
  var user = typist()
  expect user.enter("4663") == "[good]"
  expect user.editor.alternatives() == ["good", "home", "gone"]
  expect typist().enter("3668") == "[don't]"
}

test "cycling goes round the matches in both directions" {
  var user = typist()
  _ = user.enter("4663")
  for word in ["home", "gone", "good", "home"] { expect user.enter("+") == "[{word}]" }
  for word in ["good", "gone", "home"] { expect user.enter("-") == "[{word}]" }
}

test "a predicted word has no timeout" { expect typist().enter("46_63_") == "[good]" }

test "a key without letters commits the word, and is tapped" {
  expect typist().enter("46+ 0 4663+ 1111") == "go home[!]"
  expect typist().enter("46+ 11 0 46") == "go, [in]"
}

test "accept commits a word, so that another can follow it" {
  expect typist().enter("4663+= 4663") == "home[good]"
}

test "an unfinished word shows the start of the likeliest longer one" {
  var user = typist()
  expect user.enter("2667") == "[comp]"
  expect user.editor.alternatives().is_empty()
  expect user.enter("+-") == "[comp]"
  expect typist().enter("625") == "[o'cl]"
}

test "presses that fit no word aren't lost" {
  expect typist().enter("2667 99") == "[compww]"
  expect typist().enter("97 0_") == "wp "
}

test "a stand-in has letters, even from a key that begins with its digit" {
  var user = Typist.new(Dictionary.new(Layout.new([(2, "2abc"), (3, "3def")])))
  expect user.enter("232") == "[Ada]"
}

test "backspace takes back one press at a time" {
  var user = typist()
  expect user.enter("46= 46639") == "in[goodw]"
  for expected in ["in[good]", "in[goo]", "in[in]", "in[i]", "in", "i"] {
    expect user.enter("<") == expected
  }
}

test "switching the mode commits what's provisional" {
  expect typist().enter("4663+ m 7777 m 0 46") == "homes [in]"
}

test "finish keeps the mode that the user switched to" {
  var user = typist()
  _ = user.enter("46 m 7777")
  expect user.editor.finish() == "ins"
  expect user.enter("44") == "[h]"
}

test "among equally heavy words, a stand-in follows the one with the lowest keys" {
  var user = Typist.with_words([("by", 1), ("cd", 1)])
  expect user.enter("2") == "[C]" and user.editor.alternatives().is_empty()
}

test "a digit on a key without letters takes no press" {
  var user = Typist.with_words([("b10", 1)])
  _ = user.enter("2")
  expect user.editor.alternatives() == ["B10"]
  expect user.enter("1 0_") == "B10. "
}
