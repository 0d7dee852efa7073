// Going back to a word to add to it, or to replace a letter. digits.tests has the mends that
// involve digits in front of the word.
import numberpad { Options }
import random
import ./typing { Typist, some_presses }

fn tapping() -> Typist { Typist.on_phone(options: Options { mode: :tapping }) }

// Going back to the end of a word.

test "a word that's mended is learned as it ends up" {
  expect tapping().learned_after("2 3 4_ < 5=") == ["adj"]
  expect tapping().learned_after("2 3 4 0_ << 0_") == ["adg", "ad"]
  expect tapping().learned_after("m 4663 m 7777=") == ["goods"]
  expect tapping().learned_after("m s 2 3 4 0_ << s 5=") == ["adg", "adj"]
  expect tapping().learned_after("m s 6 7 3333 0_ < s 7777=") == ["mp3", "mp3s"]
}

test "an accepted word can be mended once the space after it is deleted" {
  var user = Typist.with_words([("good", 9), ("in", 9)])
  expect user.enter("46 0 4663= 0_ < s 7777 0 46637") == "In goods [goods]"
  expect user.learned() == ["goods"]
}

test "a predicted word that's mended isn't learned with its sentence's capital" {
  var user = Typist.on_phone()
  expect user.enter("4663 0_ < s 7777 0 46637") == "Goods [goods]"
  expect tapping().learned_after("m 466 m 33 999=") == ["gooey"]
}

test "a mended word keeps a capital that's its own, or that came from shift" {
  words = [("London", 9), ("May", 9), ("may", 5), ("good", 9)]
  (presses, spelling) = each(
    ("566366 m 33 777=", "Londoner"),
    ("5663 m 9=", "Londw"),
    ("629 m 22 33=", "maybe"),
    ("2 0 629 m 2=", "Maya"),
    ("2 0 ^4663 m 999=", "Goody"),
    ("4663 m ^99=", "GoodX"),
  )

  var user = Typist.with_words(words)
  _ = user.enter(presses)
  expect user.learned() == [spelling]
}

test "a mended word is learned when spell starts another after its hyphen" {
  expect tapping().learned_after("m s 2 3 4 0_ << 111111 s 5 6=") == ["adg", "ad", "jm"]
}

// Makes presses that have no space or punctuation, and returns where the word then starts. That
// only moves when spell follows a number in predictive mode.
fn word_start_after(edit user: Typist, presses: Str, start_before: Size) -> Size {
  var start = start_before
  for symbol in presses.chars {
    starts_spelling = symbol == 's' and user.editor.mode == :predictive
    _ = user.enter("{symbol}")
    text = user.editor.committed()
    if starts_spelling and text[start..].bytes.all(c => c.is_digit()) { start = text.size }
  }

  start
}

test "a word that I delete back to is mended whole, whatever came after it" (seed: u64) {
  var rng = random.new(seed), user = Typist.on_phone(options: Options { automatic_capitals: false })
  var start = word_start_after(edit user, some_presses(edit rng, "2346_+ms", 8) + "4 m", 0)
  word = user.editor.committed()

  // Any buttons, a space or punctuation, and then anything at all.
  _ = user.enter(some_presses(edit rng, "=sm+_", 3) + each("0_", "1_", "11111_", "111111_"))
  _ = user.enter(some_presses(edit rng, "01246=sm+_", 8) + "=")
  while user.editor.committed() != word { _ = user.enter("<") }

  start = word_start_after(edit user, "s 7777=", start)
  expect user.editor.committed() == word + "s"
  mended = word[start..] + "s"
  dictionary = user.editor.dictionary
  expect dictionary.matches(dictionary.layout.keys_of(mended)).has(mended)
}

test "punctuation ends spelling at once if I'm mending a word" {
  var user = Typist.on_phone()
  expect user.enter("4663 0_ < s 1_") == "Good."
  expect user.editor.mode == :predictive and user.learned().is_empty()
}

// Deleting a letter, and spelling another in its place.

test "a word that's mended in its middle is learned whole" {
  var user = Typist.on_phone("an outlat here")
  expect user.enter("LLLLLL < s 33=") == "an outle|t here" and user.editor.mode == :predictive
  _ = user.editor.finish()
  expect user.learned() == ["outlet"]
  _ = user.enter("688538")
  expect user.editor.alternatives() == ["Outlet"]
}

test "a word keeps the capitals that are there, and is learned without an automatic one" {
  var user = Typist.on_phone("Pump")
  expect user.enter("S s 2=") == "A|Pump" and user.learned() == ["APump"]
  expect user.enter("< R < s 5=") == "J|ump" and user.learned() == ["APump", "jump"]
}

test "a word is learned whole when I mend the letter after its hyphen" {
  var user = Typist.on_phone("e-nail")
  expect user.enter("LLL" + each("< s", "s <") + "6=") == "e-m|ail" and user.learned() == ["e-mail"]
}

test "a word is learned whole when I mend after its apostrophe, even if I try prediction first" {
  var user = Typist.on_phone("don'y")
  expect user.enter("< 8 s 8 0_") == "don't " and user.learned() == ["don't"]
}

test "with nothing deleted, spell after an apostrophe starts a new word" {
  var user = Typist.on_phone("l'")
  expect user.enter(each("", "2 <") + "s 2 6 444=") == "l'ami" and user.learned() == ["ami"]
}

test "a mend outlasts presses that leave the text, the cursor and the word alone" {
  since = each("_", "+", "-", "^^", "8 <", "R", "E")
  expect Typist.on_phone("don'y").learned_after("< {since} s 8=") == ["don't"]
}

test "a mend is over if another change, a move or the word's end comes before spell" {
  since = each("1_ <", "2H <", "< 11111", "LR", "SE", "=", "mm")
  expect Typist.on_phone("don'y").learned_after("< {since} s 8=") == ["t"]

  var user = Typist.on_phone("don'y")
  _ = user.enter("<")
  user.editor.open("l'")
  expect user.enter("s 8=") == "l't" and user.learned() == ["t"]
}

// Each is some taps, and what they enter.
const word_parts: List<(Text, Text)> = [
  ("9_", "w"),
  ("111111_ 9_", "-w"),
  ("11111_ 9_", "'w"),
  ("4H", "4"),
  ("111111_ 4H", "-4"),
]

test "whichever letter I replace, and whichever button I press first, my word stays whole" (
  seed: u64,
) {
  var rng = random.new(seed)
  var parts =
    [word_parts[0]] + List.filled_by(rng.below(5), _ => { word_parts[rng.below(word_parts.size)] })

  word = parts.map(part => part.1).join("")
  taps = "s" + parts.map(part => part.0).join("") + each("=", "0_ <", "0_ L", "m")
  buttons = each("s <", "< s", "< 8 s")
  for at, c in word.bytes {
    if c != 'w' { continue }
    var user = Typist.on_phone("a ")
    _ = user.enter(taps + "L".repeat(word.size - at - 1) + buttons + "8=")
    expect user.learned() == [word, word[..at] + "t" + word[at + 1..]]
  }
}

test "whatever came before, spell and deleting a letter do the same in either order" (seed: u64) {
  var rng = random.new(seed), user = Typist.on_phone("l'a 25b-c")
  symbols = "01122H3=<^smLLRE_"
  for _ in 0..20 {
    _ = user.enter(
      some_presses(edit rng, symbols, 6) + ["=", "L", "R", "111111 s 2 R"][rng.below(4)]
    )
    if not (user.editor.before_cursor().bytes.last() is some(c) and c.is_letter()) { continue }

    var other = copy user
    later = some_presses(edit rng, symbols, 6) + "="
    expect user.enter("s <" + later) == other.enter("< s" + later)
    expect user.learned() == other.learned()
  }
}

test "where two words touch, a mend belongs to the second" {
  var user = Typist.on_phone()
  expect user.enter("s 9999 666 777 5= s 2= L < s 55=") == "Zork|a"
  expect user.learned() == ["zorj", "ka"]
}
