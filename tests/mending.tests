// What's learned when the cursor is somewhere other than the end of the text.
import numberpad { Dictionary, Editor, Layout, Options }
import random
import ./typing { Typist, some_presses }

fn opened(text: Str, options: Options = Options {}) -> Typist {
  words = [("the", 5), ("a", 4), ("good", 3), ("home", 2), ("pump", 1)]
  var editor = Editor.new(Dictionary.new(Layout.phone(), words), options)
  editor.open(text)
  Typist.new(editor)
}

fn learned(user: Typist) -> List<Text> { user.editor.dictionary.learned }

// Returns the words that are learned from these presses, and from finishing after them.
fn learned_in_all(text: Str, presses: Str) -> List<Text> {
  var user = opened(text)
  _ = user.enter(presses)
  _ = user.editor.finish()
  learned(user)
}

test "a word that's mended in its middle is learned whole" {
  var user = opened("an outlat here")
  expect user.enter("LLLLLL < s 33=") == "an outle|t here" and user.editor.mode == :predictive
  _ = user.editor.finish()
  expect learned(user) == ["outlet"]
  _ = user.enter("688538")
  expect user.editor.alternatives() == ["Outlet"]
}

test "a move inside the word learns nothing yet, and spelling goes on" {
  var user = opened("")
  expect user.enter("s 9999 6 777 55 LL") == "Zm|rk"
  expect user.enter("< 666 E") == "Zork"
  expect user.editor.mode == :spelling and learned(user).is_empty()
  _ = user.enter("0_")
  expect user.editor.mode == :predictive and learned(user) == ["zork"]
}

test "a move out of the word ends it, and spell in front of a word doesn't" {
  var user = opened("")
  expect user.enter("843 0 s 9999 666 777 55 S") == "|The zork"
  expect user.editor.mode == :predictive and learned(user) == ["zork"]
  expect user.enter("RRRR s 2 88 99 0_") == "The aux |zork"
  _ = user.editor.finish()
  expect learned(user) == ["aux", "zork"]
}

test "a space inside a word ends only the part before it" {
  var user = opened("")
  expect user.enter("s 9999 666 777 55 LL 0_") == "Zo |rk" and learned(user) == ["zo"]
  _ = user.editor.finish()
  expect learned(user) == ["zo", "rk"]
}

test "a word is learned whole and nothing else is, wherever the cursor is when it ends" (
  seed: u64,
) {
  var rng = random.new(seed), user = opened("an outlat-3b here")
  _ = user.enter("LLLLLLLLL <" + each("s", "m") + "33")
  var at = 5
  for step in some_presses(edit rng, "LLR", 20).chars {
    next = if step == 'L' { at - 1 } else { at + 1 }
    if not (0 <= next <= "outlet-3b".size) { continue }
    at = next
    _ = user.enter("{step}")
    expect user.editor.mode != :predictive and learned(user).is_empty()
  }

  match each("=", "m", "S", "E", "L".repeat(at + 1), "R".repeat(10 - at), "finish", "open") {
    "finish" => _ = user.editor.finish()
    "open" => user.editor.open("")
    presses => _ = user.enter(presses)
  }

  expect learned(user) == ["outlet-3b"] and user.editor.mode != :spelling
}

test "however I edit a text by tapping, each word that it ends up with is known if it's mine" (
  seed: u64,
) {
  // Each key has one character, and the text has none of those letters, except as capitals.
  layout = Layout.new([(0, " "), (1, "-"), (2, "a"), (3, "b"), (4, "c"), (5, ".")])
  options = Options { mode: :tapping, automatic_capitals: false }
  var rng = random.new(seed), user = Typist.new(Editor.new(Dictionary.new(layout), options))
  user.editor.open("AB-C --BA. C-")
  _ = user.enter(some_presses(edit rng, "01112345LLLLLRRSE<<", 100))

  text = user.editor.finish()
  for part in text.replace(".", " ").replace("--", " ").words() {
    word: Text = part.trim_chars("-")
    expect learned(user).has(word) == (word != word.upper_ascii())
  }
}

test "no word of an opened text is learned unless I tap a letter of it" (seed: u64) {
  var rng = random.new(seed)

  // The first presses have no keys with letters, and the second never leave predictive mode.
  presses = some_presses(edit rng, each("LLLRRSE<=^sm_01", "LLLRRSE<=^+_012346"), 80)
  expect learned_in_all("Zork's 10kg out-let 3D.", presses).is_empty()
}

test "accept doesn't divide a word" {
  expect learned_in_all("outlat", "L < s 33= s 8=") == ["outlet", "outlett"]
  expect learned_in_all("e-mail", "S R s 2= s 2=") == ["ea-mail", "eaa-mail"]
}

test "two words that touch stay two as I move through them" {
  var user = opened("")
  expect user.enter("s 99= s 999 LL E") == "Xy"
  expect user.editor.finish() == "Xy" and learned(user) == ["x", "y"]
  expect learned_in_all("", "s 99= 111111 s 999 LLL RRR S E") == ["x", "y"]
}

test "where two words meet, I'm in the second, from either side" {
  var user = opened("")
  expect user.enter("s 99= s 999 L") == "X|y" and user.editor.mode == :spelling
  expect learned(user) == ["x"]
  expect user.enter("L s R") == "X|y" and user.editor.mode == :predictive
  expect learned_in_all("", "s 99= s 999= L s 2") == ["x", "y", "ay"]
  expect learned_in_all("", "s 99= s 999= LLR s 2") == ["y", "x", "ay"]
}

test "deleting letters where two words meet leaves them two, and deleting a space joins them" {
  expect learned_in_all("", "s 99 2= s 999 L < S") == ["xa", "y", "x"]
  expect learned_in_all("", "s 99= 0 s 999 L <") == ["x", "xy"]
}

test "moving back to the end of an accepted word goes back into it" {
  var user = opened("")
  _ = user.enter("s 99= 0_ L s 999")
  expect user.editor.finish() == "Xy " and learned(user) == ["x", "xy"]
  expect learned_in_all("", "s 99=" + each("LR", "SE", "111111 L") + "s 999") == ["x", "xy"]
  expect learned_in_all("", "s 99= 111111 s 22= LL s 999 E") == ["x", "xy", "b"]
}

test "a move that has nowhere to go leaves the word as it is" {
  expect learned_in_all("", "s 99=" + each("R", "E") + "s 999") == ["x", "y"]
  expect learned_in_all("", "s 99" + each("R", "E") + "999") == ["xy"]
}

test "an opening mark can become part of a word that I put in front of it" {
  expect learned_in_all("'tis", "SR s L s 99") == ["x'tis"]
}

test "a number from before spell stays out of my word if I move past it, unless I'm mending" {
  expect learned_in_all("", each("m 3333 4444 m", "1111111 00") + "S s E 55 4") == ["kg"]
  expect learned_in_all("", "m 3333 4444 3 m S s E < 55 4") == ["34d", "34kg"]
  expect learned_in_all("", "s 3333 4444 S E 55 4") == ["34kg"]

  var user = opened("10")
  expect user.enter("S s RRLL") == "|10" and user.editor.mode == :spelling
}

test "an apostrophe or a hyphen joins the parts of a word, and a second one doesn't" {
  expect learned_in_all("", "s 2 3 4 L 111111") == ["ad-g"]
  expect learned_in_all("", "s 2 3 4 L 111111_ 111111") == ["ad", "g"]
  expect learned_in_all("", "s 2 3 111111 4 LL 111111" + each("", "R", "0")) == ["ad", "g"]
  expect learned_in_all("", "s 2 3 111111 4 LL 111111 L") == ["g", "ad"]
  expect learned_in_all("", "s 22 111111 3 111111 4 LL <") == ["b", "g"]
  expect learned_in_all("", "s 2 111111 3 111111 4 LL < 5") == ["a-j-g"]
}

test "I'm in the rest of a divided word even if it starts with an apostrophe" {
  var user = opened("")
  expect user.enter("s 3 666_66 11111 8 LL 0_ R") == "Don '|t" and learned(user) == ["don"]
  expect learned_in_all("", "s 3 666_66 11111 8 LL 0") == ["don", "t"]
}

test "only the text before the cursor says whether punctuation ends spelling" {
  var user = opened("zork")
  expect user.enter("S s 1_") == ".|zork" and user.editor.mode == :spelling
  expect user.enter("R 1_") == ".z.|ork" and user.editor.mode == :predictive
}

test "only the text before the cursor says where spell starts a new word" {
  expect learned_in_all("ork", "S s 9999") == ["zork"]
  expect learned_in_all("l'au", "LL s 33") == ["eau"]
  expect learned_in_all("", "s 3333_ 3= L s 2") == ["3d", "ad"]
  expect learned_in_all("", "s 9 6 0_ LL < s 2") == ["wm", "am"]
  expect learned_in_all("", "s 2 3 4 L 0_ s 5") == ["ad", "jg"]
}

test "a number in front of the word is left out, wherever I mend it" {
  expect learned_in_all("10kg", "L < s 6") == ["mg"]
  expect learned_in_all("10kg", "LLL s 2") == ["a0kg"]
  expect learned_in_all("ork", "S 00_ m 9999") == ["zork"]
  expect learned_in_all("10kg", "S s 3333_ E 7777") == ["kgs"]
  expect learned_in_all("d", "S s 3333_ 4444_ < E 7777") == ["3ds"]
}

test "a word keeps the capitals that are there, and is learned without an automatic one" {
  var user = opened("Pump")
  expect user.enter("S s 2=") == "A|Pump" and learned(user) == ["APump"]
  expect user.enter("< R < s 5=") == "J|ump" and learned(user) == ["APump", "jump"]
}

test "a move learns nothing when learning is off" {
  var user = opened("an outlat here", Options { learns_words: false })
  expect user.enter("LLLLLL < s 33 S") == "|an outlet here" and learned(user).is_empty()
}
