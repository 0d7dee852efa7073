// Whether the digits in front of a word belong to it. digits.stet has the rule.
import numberpad { Dictionary, Layout, Options }
import random
import unicode
import ./typing { Typist, some_presses }

fn with_units() -> Typist { Typist.with_words([("good", 3), ("kg", 2), ("2nd", 1)]) }

// A number from before spell is a word of its own.

test "a unit that's spelled after a number is learned without it" {
  var user = Typist.on_phone()
  expect user.enter("1111111 00_ 54 s 55 4 0_") == "10kg "
  expect user.learned() == ["kg"]
  expect user.enter("1111111 54") == "10kg 1[kg]"
  expect user.editor.alternatives() == ["kg"]
}

test "spell carries on a word that has a letter, even after a digit" {
  var user = Typist.on_phone()
  expect user.enter("4663 1111111_ s 2 0_") == "Good1a "
  expect user.learned() == ["good1a"]
}

test "a mark between a number and its unit doesn't join them, even if it's deleted" {
  var user = Typist.on_phone()
  _ = user.enter("1111111 00_ s" + each("1_", "11111_", "111111_") + each("", "<") + "55 4 0_")
  expect user.learned() == ["kg"]
}

test "digits that I tap after spell stay in my word when I mend it" {
  var user = Typist.on_phone()
  expect user.enter("1111111 00_ s" + each("", "< ") + "3333 2_ < ^3=").ends_with("3D")
  expect user.learned() == ["3D"]
}

test "a number that's held before spell is no part of the word" {
  var user = Typist.on_phone()
  expect user.enter("1H 0H s 55 4 0_") == "10kg " and user.learned() == ["kg"]
  expect Typist.on_phone().learned_after("2H m 55 4 F") == ["kg"]
  expect Typist.on_phone().learned_after("m 2H 55 4 F") == ["2kg"]
}

test "a number that I delete back to is part of my word only if I don't press spell after it" {
  tapping = Typist.on_phone(options: Options { mode: :tapping })
  expect tapping.learned_after("m s 2222 0_ < s 3=") == ["d"]
  expect tapping.learned_after("2222 0_ < 3=") == ["2d"]
}

test "spell straight after a word's leading digits starts a new word" {
  var user = Typist.on_phone()
  expect user.enter("s 2H 3= L s 66=") == "2n|d" and user.learned() == ["2d", "nd"]

  user = Typist.on_phone()
  expect user.enter("s 2H 3H 66 3= LL < s 2H=") == "22|nd" and user.learned() == ["23nd", "2nd"]
}

test "a number from before spell stays out of my word if I move past it, unless I'm mending" {
  expect Typist.on_phone().learned_after(each("m 3333 4444 m", "1111111 00") + "S s E 55 4 F")
    == ["kg"]
  expect Typist.on_phone().learned_after("m 3333 4444 3 m S s E < 55 4 F") == ["34d", "34kg"]
  expect Typist.on_phone().learned_after("s 3333 4444 S E 55 4 F") == ["34kg"]

  var user = Typist.on_phone("10")
  expect user.enter("S s RRLL") == "|10" and user.editor.mode == :spelling
}

// Each of these adds to a number, and ends in predictive mode.
const number_parts: List<Text> = ["1111111_", "00_", "00_ 111111_", "m 2222 m", "s 3333 m"]

test "a number from before spell stays out however I get back to it, except by a mend" (seed: u64) {
  var rng = random.new(seed), user = Typist.on_phone()
  start = user.enter(each("", "4663 0_", "4663=")).size
  for _ in 0..=rng.below(3) { _ = user.enter(number_parts[rng.below(number_parts.size)]) }
  end = user.editor.committed().size

  // Each 3 was entered after spell, so it started a new word.
  word_start = user.editor.committed().find_last('3') else start

  // Something may follow the number, before spell and after it. It's deleted again, and so may
  // some of the number be.
  following = each("", "54", "0_", "1_", "=", "m 2 m")
  _ = user.enter(following + "s" + each("", "2_", "2222_ 111111_"))
  kept = end - rng.below(end - start)
  while user.editor.committed().size > kept { _ = user.enter("<") }

  // If a letter followed, this is a mend, which keeps the digits that were tapped in front of that.
  mended = if following == "m 2 m" { user.editor.committed()[min(word_start, kept)..] } else { "" }
  tapped = mended[(mended.bytes.find_last_where(c => c is not '2' | '3') else -1) + 1..]
  _ = user.enter("55 4 0_ {tapped}54")
  expect user.editor.alternatives() == ["{tapped}kg"]
}

// A digit is only learned in front of a word if it was tapped, and takes a press.

test "digits and letters that are tapped in one go are one word, if each digit takes a press" {
  var user = Typist.on_phone()
  (digits, text, word) = each(("2222 5555_", "25kg ", "25kg"), ("1111111 00_", "10kg ", "kg"))
  expect user.enter(each("s", "m") + digits + each("", "s") + "55 4 0_") == text
  expect user.learned() == [word]
}

test "spelling goes on after a held digit, which is part of the word" {
  var user = Typist.on_phone()
  expect user.enter("s 3H") == "3" and user.editor.mode == :spelling
  expect user.enter("^3 0_") == "3D " and user.learned() == ["3D"]
}

test "a number from predictive mode is left out of a unit that's tapped after a change of mode" {
  var user = Typist.with_words([])
  expect user.enter("1111111 00_ m 55 4 0_") == "10kg "
  expect user.learned() == ["kg"]
}

test "a number is left out of a predicted unit that's mended" {
  expect with_units().learned_after("1111111 54 " + each("+ 0_ < s", "m") + "7777=") == ["kgs"]
}

test "what's learned starts after the last digit that wasn't tapped, and any joiner after that" {
  expect with_units().learned_after("m 2222 m 00 m 3333_ ^3=") == ["3D"]
  expect with_units().learned_after("00_ 111111 m 2=") == ["a"]
  expect with_units().learned_after("m 3333 m 111111 m 2=") == ["3-a"]
}

test "a digit after the first letter stays, however it was entered" {
  expect with_units().learned_after("00 54 00_ m 2=") == ["kg0a"]
}

test "a digit in front of a predicted word is left out when I add to that word" {
  expect with_units().learned_after("263 m 7777=") == ["nds"]
}

test "a number in an opened text is left out of a word that I add to" {
  var user = Typist.on_phone("10kg")
  _ = user.enter("s 7777")
  user.editor.open("ok")
  expect user.enter("") == "ok" and user.learned() == ["kgs"]
}

test "a unit doesn't come back with the end of an old reading" {
  var user = Typist.on_phone()
  expect user.enter("m 1H 1 0H 55 4 0_") == "1.0kg " and user.learned() == ["kg"]
  expect user.enter("m 1H 54=") == "1.0kg 1kg"
}

test "one digit that takes no press keeps the whole number out of a word" {
  var user = Typist.on_phone()
  expect user.enter("s 1H 5H 55 4 0_ s 3H ^3=") == "15kg 3D"
  expect user.learned() == ["kg", "3D"]
}

// A word that's mended keeps just the digits that it would have been learned with.

test "a mended word keeps the digit that I spelled in front of it" {
  var user = Typist.on_phone()
  expect user.enter("s 2H 6 3 0_ < L" + each("s <", "< s") + "66=") == "2n|d"
  expect user.learned() == ["2md", "2nd"]
  _ = user.editor.finish()
  _ = user.enter("263")
  expect user.editor.alternatives() == ["2nd", "2md"]
}

test "a mended word is learned without the digits that an opened text has in front of it" {
  var user = Typist.on_phone("25jg")
  expect user.enter("L" + each("< s", "s <") + "55=") == "25k|g" and user.learned() == ["kg"]
}

test "a word keeps its spelled digits if I mend one of them, with or without a letter" {
  expect Typist.on_phone().learned_after("s 2H 3H 6 3= LR s <<< 2H 66 3=") == ["23md", "22nd"]
  expect Typist.on_phone().learned_after("s 2H 3H 66 3= L s L < 2H=") == ["23nd", "22nd"]
}

test "a number that was never in the word stays out of it when I mend it" {
  expect Typist.on_phone().learned_after("m 2H 5H m s 6 4 0_ <" + each("<< s", "s <<") + "55 4=")
    == ["mg", "kg"]
  expect Typist.on_phone().learned_after("m 2H 5H 0 6 m s << 55 4=") == ["m", "kg"]
}

test "a number in front of the word is left out, wherever I mend it" {
  expect Typist.on_phone("10kg").learned_after("L < s 6 F") == ["mg"]
  expect Typist.on_phone("10kg").learned_after("LLL s 2 F") == ["a0kg"]
  expect Typist.on_phone("ork").learned_after("S 00_ m 9999 F") == ["zork"]
  expect Typist.on_phone("10kg").learned_after("S s 3333_ E 7777 F") == ["kgs"]
  expect Typist.on_phone("d").learned_after("S s 3333_ 4444_ < E 7777 F") == ["3ds"]
}

// Each of these leaves the text and the cursor as they were.
const undone: List<Text> = ["9_ <", "9 <", "4H <", "111111_ <", "LR"]

test "however I mend a word, only its digits say whether they're learned with it" (seed: u64) {
  var rng = random.new(seed)
  number = "{rng.below(10)}" + some_presses(edit rng, "0123456789", 2)
  holds = number.char_list().map(digit => "{digit}H").join("")
  (text, presses, is_tapped) = each(
    ("", "s {holds} 6 3 0_ <", true),
    ("", "m {holds} 6 3 m", true),
    ("", "{holds} m 6 3 m", false),
    ("{number}md", "", false),
  )

  var user = Typist.on_phone(text)
  (deleting, taps) =
    each(("L s <", "66"), ("L < s", "66"), ("s L <", "66"), ("s <<", "66 3"), ("<< s", "66 3"))
  slips = List.filled_by(rng.below(3), _ => undone[rng.below(undone.size)]).join("")
  _ = user.enter(presses + deleting + slips + taps)
  expect user.editor.finish() == "{number}nd"

  is_kept = is_tapped and not number.contains("0") and not number.contains("1")
  expect user.learned().last() == if is_kept { "{number}nd" } else { "nd" }
}

// So a reading never gains a digit that the user didn't enter.

test "a stand-in shows a digit that takes a press as its key's first letter" {
  var user = Typist.on_phone()
  expect user.enter("m 2H 1 5H 55 4 0_ m 1H 54") == "2.5kg 1[jg]"
  expect user.learned() == ["5kg"] and user.editor.alternatives().is_empty()
}

test "a stand-in leaves out a digit that takes no press" {
  var user = Typist.with_words([("10kg", 1)])
  expect user.enter("1H 5") == "1[k]"
}

test "a stand-in shows no digit in any position, and takes a capital as usual" {
  (word, presses, shown) = each(("b10s2x", "272", "[Bsa]"), ("2nd", "26", "[An]"))
  var user = Typist.with_words([(word, 1)])
  expect user.enter(presses) == shown
}

test "a word that the program lists or teaches keeps any digits in front of it" {
  var dictionary = Dictionary.new(Layout.phone(), [("10kg", 1)])
  dictionary.learn("0kg")
  var user = Typist.new(dictionary)
  _ = user.enter("54")
  expect user.editor.alternatives() == ["10kg", "0kg"]
}

test "whatever I've spelled, each digit in front of a proposal is one that I pressed" (seed: u64) {
  // Only the digits of keys 2 and 3 take a press.
  layout = Layout.new([(0, " 0"), (1, "١-."), (2, "a2"), (3, "٣d")])
  var rng = random.new(seed), user = Typist.new(Dictionary.new(layout))
  readings = List.filled_by(10, _ => {
    number = List.filled_by(1 + rng.below(3), _ => "{rng.below(4)}H").join("")
    "0_s" + number + some_presses(edit rng, "122233H_+=<smLR", 8)
  })

  for symbol in readings.join("=23=32=").chars {
    _ = user.enter("{symbol}")
    pressed = user.editor.pressed()
    if pressed.is_empty() { continue }
    for word in user.editor.alternatives() + [user.editor.provisional()] {
      chars = word.char_list()
      front = chars[..chars.find_where(unicode.is_letter) else chars.size]
      for at, digit in front.filter(unicode.is_digit) {
        expect pressed.get(at) is some(key) and (key, digit) is (2, '2') | (3, '٣')
      }
    }
  }
}
