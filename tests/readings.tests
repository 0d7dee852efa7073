// A reading never gains a digit that the user didn't enter.
import numberpad { Dictionary, Editor, Layout }
import random
import unicode
import ./typing { Typist, some_presses }

test "a unit doesn't come back with the end of an old reading" {
  var user = Typist.on_phone()
  expect user.enter("m 1H 1 0H 55 4 0_") == "1.0kg " and user.learned() == ["kg"]
  expect user.enter("m 1H 54=") == "1.0kg 1kg"
}

test "one digit that takes no press keeps the whole number out of a word" {
  var user = Typist.on_phone()
  expect user.enter("s 1H 5H 55 4 0_ s 3H ^3=") == "15kg 3D"
  expect user.learned() == ["kg", "3D"]
}

test "a stand-in shows a digit that takes a press as its key's first letter" {
  var user = Typist.on_phone()
  expect user.enter("m 2H 1 5H 55 4 0_ m 1H 54") == "2.5kg 1[jg]"
  expect user.learned() == ["5kg"] and user.editor.alternatives().is_empty()
}

test "a stand-in leaves out a digit that takes no press" {
  var user = Typist.with_words([("10kg", 1)])
  expect user.enter("1H 5") == "1[k]"
}

test "a stand-in shows no digit in any position, and takes a capital as usual" {
  (word, presses, shown) = each(("b10s2x", "272", "[Bsa]"), ("2nd", "26", "[An]"))
  var user = Typist.with_words([(word, 1)])
  expect user.enter(presses) == shown
}

test "a word that the program lists or teaches keeps any digits in front of it" {
  var dictionary = Dictionary.new(Layout.phone(), [("10kg", 1)])
  dictionary.learn("0kg")
  var user = Typist.new(dictionary)
  _ = user.enter("54")
  expect user.editor.alternatives() == ["10kg", "0kg"]
}

test "whatever I've spelled, each digit in front of a proposal is one that I pressed" (seed: u64) {
  // Only the digits of keys 2 and 3 take a press.
  layout = Layout.new([(0, " 0"), (1, "١-."), (2, "a2"), (3, "٣d")])
  var rng = random.new(seed), user = Typist.new(Dictionary.new(layout))
  readings = List.filled_by(10, _ => {
    number = List.filled_by(1 + rng.below(3), _ => "{rng.below(4)}H").join("")
    "0_s" + number + some_presses(edit rng, "122233H_+=<smLR", 8)
  })

  for symbol in readings.join("=23=32=").chars {
    _ = user.enter("{symbol}")
    pressed = user.editor.pressed()
    if pressed.is_empty() { continue }
    for word in user.editor.alternatives() + [user.editor.provisional()] {
      chars = word.char_list()
      front = chars[..chars.find_where(unicode.is_letter) else chars.size]
      for at, digit in front.filter(unicode.is_digit) {
        expect pressed.get(at) is some(key) and (key, digit) is (2, '2') | (3, '٣')
      }
    }
  }
}
