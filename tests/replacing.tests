// Deleting a letter, and spelling another in its place.
import random
import ./typing { Typist, some_presses }

test "a word is learned whole when I mend the letter after its hyphen" {
  var user = Typist.on_phone("e-nail")
  expect user.enter("LLL" + each("< s", "s <") + "6=") == "e-m|ail" and user.learned() == ["e-mail"]
}

test "a word is learned whole when I mend after its apostrophe, even if I try prediction first" {
  var user = Typist.on_phone("don'y")
  expect user.enter("< 8 s 8 0_") == "don't " and user.learned() == ["don't"]
}

test "with nothing deleted, spell after an apostrophe starts a new word" {
  var user = Typist.on_phone("l'")
  expect user.enter(each("", "2 <") + "s 2 6 444=") == "l'ami" and user.learned() == ["ami"]
}

test "a mend outlasts presses that leave the text, the cursor and the word alone" {
  expect Typist.on_phone("don'y")
      .learned_after("<" + each("_", "+", "-", "^^", "8 <", "R", "E") + "s 8=")
    == ["don't"]
}

test "a mend is over if another change, a move or the word's end comes before spell" {
  since = each("1_ <", "2H <", "< 11111", "LR", "SE", "=", "mm")
  expect Typist.on_phone("don'y").learned_after("< {since} s 8=") == ["t"]

  var user = Typist.on_phone("don'y")
  _ = user.enter("<")
  user.editor.open("l'")
  expect user.enter("s 8=") == "l't" and user.learned() == ["t"]
}

// Each is some taps, and what they enter.
const word_parts: List<(Text, Text)> = [
  ("9_", "w"),
  ("111111_ 9_", "-w"),
  ("11111_ 9_", "'w"),
  ("4H", "4"),
  ("111111_ 4H", "-4"),
]

test "whichever letter I replace, and whichever button I press first, my word stays whole" (
  seed: u64,
) {
  var rng = random.new(seed)
  var parts =
    [word_parts[0]] + List.filled_by(rng.below(5), _ => { word_parts[rng.below(word_parts.size)] })

  word = parts.map(part => part.1).join("")
  taps = "s" + parts.map(part => part.0).join("") + each("=", "0_ <", "0_ L", "m")
  buttons = each("s <", "< s", "< 8 s")
  for at, c in word.bytes {
    if c != 'w' { continue }
    var user = Typist.on_phone("a ")
    _ = user.enter(taps + "L".repeat(word.size - at - 1) + buttons + "8=")
    expect user.learned() == [word, word[..at] + "t" + word[at + 1..]]
  }
}

test "whatever came before, spell and deleting a letter do the same in either order" (seed: u64) {
  var rng = random.new(seed), user = Typist.on_phone("l'a 25b-c")
  symbols = "01122H3=<^smLLRE_"
  for _ in 0..20 {
    _ = user.enter(
      some_presses(edit rng, symbols, 6) + ["=", "L", "R", "111111 s 2 R"][rng.below(4)]
    )
    if not (user.editor.before_cursor().bytes.last() is some(c) and c.is_letter()) { continue }

    var other = copy user
    later = some_presses(edit rng, symbols, 6) + "="
    expect user.enter("s <" + later) == other.enter("< s" + later)
    expect user.learned() == other.learned()
  }
}

test "where two words touch, a mend belongs to the second" {
  var user = Typist.on_phone()
  expect user.enter("s 9999 666 777 5= s 2= L < s 55=") == "Zork|a"
  expect user.learned() == ["zorj", "ka"]
}
