fn on_phone(words: [(Str, Int)]) -> Dictionary { Dictionary.new(Layout.phone(), words) }

test "matches come heaviest first, and ties keep the list's order" {
  dictionary = on_phone([("hood", -3), ("home", 5), ("gone", 5), ("good", 9), ("goods", 99)])
  expect dictionary.matches([4, 6, 6, 3]) == ["good", "home", "gone", "hood"]
  expect dictionary.matches([4, 6, 6]).is_empty()
  expect dictionary.matches([]).is_empty()
}

test "a word that's listed twice is offered once, at its greater weight" {
  dictionary = on_phone([("cat", 1), ("bat", 5), ("act", 7), ("cat", 6), ("act", 0)])
  expect dictionary.matches([2, 2, 8]) == ["act", "cat", "bat"]
}

test "listing a word again at the same weight doesn't move it" {
  expect on_phone([("cat", 1), ("bat", 1), ("cat", 1)]).matches([2, 2, 8]) == ["cat", "bat"]
}

test "spellings that differ in case or punctuation are different words" {
  dictionary = on_phone([("its", 3), ("it's", 2), ("ITS", 1)])
  expect dictionary.matches([4, 8, 7]) == ["its", "it's", "ITS"]
}

test "a word that can't be predicted is refused" {
  var dictionary = on_phone([])
  expect dictionary.add("", 1) fails :no_letters("")
  expect dictionary.add("42", 1) fails :no_letters("42")
  expect dictionary.add("cat\r", 1) fails :has_space("cat\r")
  expect dictionary.add("cat\u{a0}", 1) fails :has_space("cat\u{a0}")
  expect dictionary.add("café", 1) fails :no_key("café", 'é')
  expect dictionary.matches([2, 2, 3]).is_empty()
  expect on_phone([("cat", 1), ("a cat", 1)]) fails :has_space("a cat")
}

test "a refusal names the word and the reason" {
  expect "{WordError.no_letters("42")}" == `"42" has no letters`
  expect "{WordError.has_space("a b")}" == `"a b" has a space in it`
  expect "{WordError.no_key("café", 'é')}" == `"café" has 'é', which isn't on any key`
}

test "the completion is the heaviest word that begins with the keys" {
  dictionary = on_phone([("cool", 2), ("computer", 5), ("compass", 3), ("do", 9), ("bag", 9)])
  expect dictionary.completion([2, 6]) == "computer"
  expect dictionary.completion([2, 6, 6, 7, 2]) == "compass"
  expect dictionary.completion([2, 6, 6, 5]) == "cool"
  expect dictionary.completion([2, 7]) is none
}

test "learned words follow the list's, latest first, and are each recorded once" {
  var dictionary = on_phone([("cat", each(-5, Int.min_value()))])
  for word in ["bat", "cat", "act", "bat"] { dictionary.learn(word) }
  expect dictionary.learn("café") fails :no_key("café", 'é')
  expect dictionary.matches([2, 2, 8]) == ["cat", "bat", "act"]
  expect dictionary.learned == ["act", "bat"]
}

test "words that were saved when a selector was a letter still load" {
  var dictionary = on_phone([])
  for word in ["\u{fe0f}", "cat", "1\u{fe0f}-2\u{fe0e}", "\u{fe0f}a"] { dictionary.learn(word) }
  expect dictionary.learned == ["cat", "\u{fe0f}a"]
  expect dictionary.learn(each("", "1-2", "❤\u{fe0f}")) fails :no_letters(_)
  expect dictionary.add("\u{fe0f}", 1) fails :no_letters(_)
}

test "a learned word is only the completion if the list has none, and the lowest keys win a tie" {
  var dictionary = on_phone([("cool", Int.min_value())])
  for word in ["bat", "act", "cup", "bob"] { dictionary.learn(word) }
  expect dictionary.completion([2]) == "cool"
  expect dictionary.completion([2, 6]) == "cool"

  var without_list = on_phone([])
  for word in dictionary.learned { without_list.learn(word) }
  expect without_list.completion([2]) == "act"
}
