// Deleting a letter, and spelling another in its place.
import ./typing { Typist }

// Returns the words that are learned from these presses, and from accepting after them.
fn learned(text: Str, presses: Str) -> List<Text> {
  var user = Typist.on_phone(text)
  _ = user.enter(presses + "=")
  user.learned()
}

test "a word is learned whole when I mend the letter after its hyphen" {
  var user = Typist.on_phone("e-nail")
  expect user.enter("LLL" + each("< s", "s <") + "6=") == "e-m|ail" and user.learned() == ["e-mail"]
}

test "or after its apostrophe, even if I try prediction first" {
  var user = Typist.on_phone("don'y")
  expect user.enter("< 8 s 8 0_") == "don't " and user.learned() == ["don't"]
}

test "with nothing deleted, spell after an apostrophe starts a new word" {
  var user = Typist.on_phone("l'")
  expect user.enter(each("", "2 <") + "s 2 6 444=") == "l'ami" and user.learned() == ["ami"]
}

test "spell still carries on after presses that leave the text, the cursor and the word alone" {
  expect learned("don'y", "<" + each("_", "+", "-", "^^", "8 <", "R", "E") + "s 8") == ["don't"]
}

test "but not after another change, a move or the end of the word" {
  since = each("1_ <", "2H <", "< 11111", "LR", "SE", "=", "mm")
  expect learned("don'y", "< {since} s 8") == ["t"]

  var user = Typist.on_phone("don'y")
  _ = user.enter("<")
  user.editor.open("l'")
  expect user.enter("s 8=") == "l't" and user.learned() == ["t"]
}
