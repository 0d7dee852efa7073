// Which digits in front of a word are learned with it.
import numberpad { Dictionary, Editor, Layout }
import ./typing { Typist }

fn typist() -> Typist { Typist.with_words([("good", 3), ("kg", 2), ("2nd", 1)]) }

test "a number from predictive mode is left out of a unit that's tapped after a change of mode" {
  var user = Typist.with_words([])
  expect user.enter("1111111 00_ m 55 4 0_") == "10kg "
  expect user.learned() == ["kg"]
}

test "a number is left out of a predicted unit that's mended" {
  expect typist().learned_after("1111111 54 " + each("+ 0_ < s", "m") + "7777=") == ["kgs"]
}

test "what's learned starts after the last digit that wasn't tapped, and any joiner after that" {
  expect typist().learned_after("m 2222 m 00 m 3333_ ^3=") == ["3D"]
  expect typist().learned_after("00_ 111111 m 2=") == ["a"]
  expect typist().learned_after("m 3333 m 111111 m 2=") == ["3-a"]
}

test "a digit after the first letter stays, however it was entered" {
  expect typist().learned_after("00 54 00_ m 2=") == ["kg0a"]
}

test "a digit in front of a predicted word is left out when I add to that word" {
  expect typist().learned_after("263 m 7777=") == ["nds"]
}
