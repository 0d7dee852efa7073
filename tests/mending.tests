// What's learned when the cursor is somewhere other than the end of the text.
import numberpad { Dictionary, Layout, Options }
import random
import ./typing { Typist, some_presses }

test "a word that's mended in its middle is learned whole" {
  var user = Typist.on_phone("an outlat here")
  expect user.enter("LLLLLL < s 33=") == "an outle|t here" and user.editor.mode == :predictive
  _ = user.editor.finish()
  expect user.learned() == ["outlet"]
  _ = user.enter("688538")
  expect user.editor.alternatives() == ["Outlet"]
}

test "a move inside the word learns nothing yet, and spelling goes on" {
  var user = Typist.on_phone()
  expect user.enter("s 9999 6 777 55 LL") == "Zm|rk"
  expect user.enter("< 666 E") == "Zork"
  expect user.editor.mode == :spelling and user.learned().is_empty()
  _ = user.enter("0_")
  expect user.editor.mode == :predictive and user.learned() == ["zork"]
}

test "a move out of the word ends it, and spell in front of a word doesn't" {
  var user = Typist.on_phone()
  expect user.enter("843 0 s 9999 666 777 55 S") == "|The zork"
  expect user.editor.mode == :predictive and user.learned() == ["zork"]
  expect user.enter("RRRR s 2 88 99 0_") == "The aux |zork"
  _ = user.editor.finish()
  expect user.learned() == ["aux", "zork"]
}

test "a space inside a word ends only the part before it" {
  var user = Typist.on_phone()
  expect user.enter("s 9999 666 777 55 LL 0_") == "Zo |rk" and user.learned() == ["zo"]
  _ = user.editor.finish()
  expect user.learned() == ["zo", "rk"]
}

test "a word is learned whole and nothing else is, wherever the cursor is when it ends" (
  seed: u64,
) {
  var rng = random.new(seed), user = Typist.on_phone("an outlat-3b here")
  _ = user.enter("LLLLLLLLL <" + each("s", "m") + "33")
  var at = 5
  for step in some_presses(edit rng, "LLR", 20).chars {
    next = if step == 'L' { at - 1 } else { at + 1 }
    if not (0 <= next <= "outlet-3b".size) { continue }
    at = next
    _ = user.enter("{step}")
    expect user.editor.mode != :predictive and user.learned().is_empty()
  }

  _ = user.enter(each("=", "m", "S", "E", "L".repeat(at + 1), "R".repeat(10 - at), "F", "O"))
  expect user.learned() == ["outlet-3b"] and user.editor.mode != :spelling
}

test "however I edit a text by tapping, each word that it ends up with is known if it's mine" (
  seed: u64,
) {
  // Each key has one character, and the text has none of those letters, except as capitals.
  layout = Layout.new([(0, " "), (1, "-"), (2, "a"), (3, "b"), (4, "c"), (5, ".")])
  options = Options { mode: :tapping, automatic_capitals: false }
  var rng = random.new(seed), user = Typist.new(Dictionary.new(layout), options)
  user.editor.open("AB-C --BA. C-")
  _ = user.enter(some_presses(edit rng, "01112345LLLLLRRSE<<", 100))

  text = user.editor.finish()
  for part in text.replace(".", " ").replace("--", " ").words() {
    word: Text = part.trim_chars("-")
    expect user.learned().has(word) == (word != word.upper_ascii())
  }
}

test "no word of an opened text is learned unless I tap a letter of it" (seed: u64) {
  var rng = random.new(seed)

  // The first presses have no keys with letters, and the second never leave predictive mode.
  presses = some_presses(edit rng, each("LLLRRSE<=^sm_01", "LLLRRSE<=^+_012346"), 80)
  expect Typist.on_phone("Zork's 10kg out-let 3D.").learned_after(presses + "F").is_empty()
}

test "accept doesn't divide a word" {
  expect Typist.on_phone("outlat").learned_after("L < s 33= s 8= F") == ["outlet", "outlett"]
  expect Typist.on_phone("e-mail").learned_after("S R s 2= s 2= F") == ["ea-mail", "eaa-mail"]
}

test "two words that touch stay two as I move through them" {
  var user = Typist.on_phone()
  expect user.enter("s 99= s 999 LL E") == "Xy"
  expect user.editor.finish() == "Xy" and user.learned() == ["x", "y"]
  expect Typist.on_phone().learned_after("s 99= 111111 s 999 LLL RRR S E F") == ["x", "y"]
}

test "where two words meet, I'm in the second, from either side" {
  var user = Typist.on_phone()
  expect user.enter("s 99= s 999 L") == "X|y" and user.editor.mode == :spelling
  expect user.learned() == ["x"]
  expect user.enter("L s R") == "X|y" and user.editor.mode == :predictive
  expect Typist.on_phone().learned_after("s 99= s 999= L s 2 F") == ["x", "y", "ay"]
  expect Typist.on_phone().learned_after("s 99= s 999= LLR s 2 F") == ["y", "x", "ay"]
}

test "deleting letters where two words meet leaves them two, and deleting a space joins them" {
  expect Typist.on_phone().learned_after("s 99 2= s 999 L < S F") == ["xa", "y", "x"]
  expect Typist.on_phone().learned_after("s 99= 0 s 999 L < F") == ["x", "xy"]
}

test "moving back to the end of an accepted word goes back into it" {
  var user = Typist.on_phone()
  _ = user.enter("s 99= 0_ L s 999")
  expect user.editor.finish() == "Xy " and user.learned() == ["x", "xy"]
  expect Typist.on_phone().learned_after("s 99=" + each("LR", "SE", "111111 L") + "s 999 F")
    == ["x", "xy"]
  expect Typist.on_phone().learned_after("s 99= 111111 s 22= LL s 999 E F") == ["x", "xy", "b"]
}

test "a move that has nowhere to go leaves the word as it is" {
  expect Typist.on_phone().learned_after("s 99=" + each("R", "E") + "s 999 F") == ["x", "y"]
  expect Typist.on_phone().learned_after("s 99" + each("R", "E") + "999 F") == ["xy"]
}

test "an opening mark can become part of a word that I put in front of it" {
  expect Typist.on_phone("'tis").learned_after("SR s L s 99 F") == ["x'tis"]
}

test "an apostrophe or a hyphen joins the parts of a word, and a second one doesn't" {
  expect Typist.on_phone().learned_after("s 2 3 4 L 111111 F") == ["ad-g"]
  expect Typist.on_phone().learned_after("s 2 3 4 L 111111_ 111111 F") == ["ad", "g"]
  expect Typist.on_phone().learned_after("s 2 3 111111 4 LL 111111" + each("", "R", "0") + "F")
    == ["ad", "g"]
  expect Typist.on_phone().learned_after("s 2 3 111111 4 LL 111111 L F") == ["g", "ad"]
  expect Typist.on_phone().learned_after("s 22 111111 3 111111 4 LL < F") == ["b", "g"]
  expect Typist.on_phone().learned_after("s 2 111111 3 111111 4 LL < 5 F") == ["a-j-g"]
}

test "I'm in the rest of a divided word even if it starts with an apostrophe" {
  var user = Typist.on_phone()
  expect user.enter("s 3 666_66 11111 8 LL 0_ R") == "Don '|t" and user.learned() == ["don"]
  expect Typist.on_phone().learned_after("s 3 666_66 11111 8 LL 0 F") == ["don", "t"]
}

test "only the text before the cursor says whether punctuation ends spelling" {
  var user = Typist.on_phone("zork")
  expect user.enter("S s 1_") == ".|zork" and user.editor.mode == :spelling
  expect user.enter("R 1_") == ".z.|ork" and user.editor.mode == :predictive
}

test "only the text before the cursor says where spell starts a new word" {
  expect Typist.on_phone("ork").learned_after("S s 9999 F") == ["zork"]
  expect Typist.on_phone("l'au").learned_after("LL s 33 F") == ["eau"]
  expect Typist.on_phone().learned_after("s 3333_ 3= L s 2 F") == ["3d", "ad"]
  expect Typist.on_phone().learned_after("s 9 6 0_ LL < s 2 F") == ["wm", "am"]
  expect Typist.on_phone().learned_after("s 2 3 4 L 0_ s 5 F") == ["ad", "jg"]
}

test "a word keeps the capitals that are there, and is learned without an automatic one" {
  var user = Typist.on_phone("Pump")
  expect user.enter("S s 2=") == "A|Pump" and user.learned() == ["APump"]
  expect user.enter("< R < s 5=") == "J|ump" and user.learned() == ["APump", "jump"]
}

test "a move learns nothing when learning is off" {
  var user = Typist.on_phone("an outlat here", Options { learns_words: false })
  expect user.enter("LLLLLL < s 33 S") == "|an outlet here" and user.learned().is_empty()
}
