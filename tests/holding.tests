// Holding a key for its digit.
import numberpad { Dictionary, Layout, NoSuchKey, Options }
import random
import ./typing { Typist, some_presses }

// Taps on keys that have no digit, two digits, and nothing but a digit.
fn odd_typist() -> Typist {
  layout = Layout.new([(1, "ab"), (2, "c78"), (3, "3")])
  Typist.new(Dictionary.new(layout), Options { mode: :tapping })
}

test "an address takes one press for each character" {
  var user = Typist.on_phone()
  expect user.enter("1H 9H 2H 1 1H 6H 8H 1 1H 0H 1 2H 5H") == "192.168.10.25"
  expect user.editor.deadline() is none and user.editor.mode == :predictive
  expect user.learned().is_empty()
}

test "a space stays when its own key is held straight after it" {
  expect Typist.on_phone().enter("7867 0 0H 7H") == "Pump 07"
}

test "a hold commits the match that I'd cycled to, with or without a tick" {
  var user = Typist.on_phone()
  _ = user.enter("4663+ 2")
  if each(false, true) { user.editor.tick(user.now + 250ms) }
  expect user.enter("H") == "Home2"
  expect user.editor.finish() == "Home2" and user.learned().is_empty()
}

test "a hold commits a stand-in, or a word that I've shifted, as it was shown" {
  expect Typist.on_phone().enter("786 7H") == "Pum7"
  expect Typist.on_phone().enter("4663+ ^ 2H") == "home2"
}

test "a hold commits the character that I'd tapped on the same key" {
  var user = Typist.on_phone()
  expect user.enter("m 22 2H") == "B2" and user.editor.mode == :tapping
  expect Typist.on_phone().enter("m 2222 2H") == "22"
  expect Typist.on_phone().enter("m 222 2H") == "C2"
}

test "what a hold replaces neither ends a word nor counts as a tapped letter" {
  expect Typist.on_phone().learned_after("s 22 1H 0H 2 F") == ["b10a"]
  expect Typist.on_phone().learned_after("4663 s 2H F").is_empty()
}

test "a space that a hold commits ends spelling before the digit" {
  var user = Typist.on_phone()
  expect user.enter("s 99 0 0H") == "X 0" and user.editor.mode == :predictive
  expect Typist.on_phone().learned_after("s 99 0 0H m 4 F") == ["x", "g"]
}

test "a held digit uses up shift, and a sentence's capital" {
  expect Typist.on_phone().enter(each("", "^") + "2H 4663") == "2[good]"
}

test "a held digit goes in at the cursor, and a second hold adds nothing" {
  var user = Typist.on_phone()
  user.editor.open("Pump 3 inlet")
  expect user.enter("LLLLLL < 4H") == "Pump 4| inlet" and user.editor.mode == :predictive
  expect user.enter("H") == "Pump 4| inlet" and user.editor.mode == :predictive
}

test "a hold of a key that wasn't pressed is a tick" {
  var user = Typist.on_phone()
  _ = user.enter("4663+")
  user.editor.hold(3, user.now + 200ms)
  expect user.enter("") == "[Home]"

  expect user.enter("1") == "Home[.]"
  user.editor.hold(3, user.now + 1s)
  expect user.enter("") == "Home."
}

test "a hold gives no digit if any other button has followed its press" {
  presses = each("", "m") + "46" + each("+", "-", "=", "<", "^", "s", "m", "L", "R", "S", "E")
  expect Typist.on_phone().enter(presses + "H") == Typist.on_phone().enter(presses)
}

test "a hold gives no digit if I've opened a text or finished since its press" {
  var user = Typist.on_phone()
  _ = user.enter("2")
  user.editor.open("ok")
  expect user.enter("H") == "ok"

  _ = user.enter("2")
  expect user.editor.finish() == "oka" and user.enter("H") == ""
}

test "a hold of a key that the layout lacks fails, and changes nothing" {
  var user = Typist.on_phone()
  (presses, shown) = each(("4663+", "[Home]"), ("m 2", "[A]"))
  _ = user.enter(presses)
  expect user.editor.hold(77, 1h) fails NoSuchKey { key: 77 }
  expect user.enter("") == shown
}

test "a key can still be held after a failure, or a hold of another key" {
  var user = Typist.on_phone()
  _ = user.enter("4663+ 2")
  expect user.editor.press(:key(77), user.now) fails NoSuchKey { key: 77 }
  expect user.editor.hold(77, user.now) fails NoSuchKey { key: 77 }
  user.editor.hold(3, user.now)
  expect user.enter("H") == "Home2"
}

test "a held key with no digit goes on waiting, and one with two gives the first" {
  dictionary = Dictionary.new(Layout.new([(1, "ab"), (2, "c78")]))
  var user = Typist.new(dictionary, Options { mode: :tapping })
  expect user.enter("1H") == "[A]" and user.editor.deadline() == 200ms + 1s
  expect user.enter("2H") == "A7"
}

test "a held key that has only its digit gives it once" {
  var user = odd_typist()
  expect user.enter("1 3H") == "A3"
  expect user.enter("3H 3_H") == "A333"
}

test "a character that has timed out stays, and the held digit follows it" {
  (delay, shown) = each((999ms, "B2"), (1s, "C2"))
  var user = Typist.on_phone()
  _ = user.enter("m 22 2")
  if each(false, true) { user.editor.tick(user.now + delay) }
  user.editor.hold(2, user.now + delay)
  expect user.enter("") == shown and user.enter("_H") == shown
}

test "a space that times out before its hold has ended its word" {
  var user = Typist.on_phone()
  expect user.enter("s 99 0_H") == "X 0" and user.editor.mode == :predictive
  expect user.learned() == ["x"]
}

test "a late hold doesn't give again a digit that has timed out" {
  var user = odd_typist()
  expect user.enter("22_H") == "7"
  expect user.enter("222_H") == "787"
}

test "a predicted letter is replaced however long the hold takes" {
  expect Typist.on_phone().enter("4663+ 2__H") == "Home2"
}

test "whatever came before, a held key keeps what I saw and adds one digit" (seed: u64) {
  var rng = random.new(seed), user = Typist.on_phone()
  for _ in 0..20 {
    _ = user.enter(some_presses(edit rng, "00112246634+-=<^smLRSE_", 6))
    seen = user.editor.before_cursor() + user.editor.provisional()
    after = user.editor.after_cursor()
    key = rng.below(5)

    _ = user.enter("{key}H" + some_presses(edit rng, "H_", 2))
    expect user.editor.before_cursor() == "{seen}{key}" and user.editor.after_cursor() == after
    expect user.editor.provisional() == "" and user.editor.deadline() is none
  }
}

test "no hold changes committed text, whatever the timeout" (seed: u64) {
  options = Options { timeout: each(1ms, 300ms, 500ms, 1s) }
  var user = Typist.with_words([], options), rng = random.new(seed)
  for symbol in some_presses(edit rng, "01222HHHH<^smL_", 60).chars {
    (before, after) = (user.editor.before_cursor(), user.editor.after_cursor())
    _ = user.enter("{symbol}")
    if symbol == 'H' {
      expect user.editor.before_cursor().starts_with(before) and user.editor.after_cursor() == after
    }
  }
}
