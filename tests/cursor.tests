// Moving the cursor, changing the text where it is, and which word it's in.
import numberpad { Button, Dictionary, Layout, Options }
import random
import ./typing { Typist, some_presses }

test "a number in a label is changed" {
  var user = Typist.on_phone("Pump 3 inlet")
  expect user.enter("LLLLLL < s 4444_") == "Pump 4| inlet"
  expect user.editor.finish() == "Pump 4 inlet" and user.learned().is_empty()
}

test "predicted words go in at the cursor, with the capitals that the text before it calls for" {
  var user = Typist.on_phone("Pump. good")
  expect user.enter("S L < 843") == "[The]|Pump. good"
  expect user.editor.committed() == "Pump. good"
  expect user.enter("0_ E R LLLL 4663+") == "The Pump. [Home]|good"
  expect user.editor.committed() == "The Pump. good"
  _ = user.enter("0")
  expect user.editor.finish() == "The Pump. Home good" and user.learned().is_empty()
}

test "left and right pass one character, as backspace counts them" {
  expect Typist.on_phone("ae\u{301}😀").enter("L") == "ae\u{301}|😀"
  expect Typist.on_phone("ae\u{301}😀").enter("LL") == "ae|\u{301}😀"
  expect Typist.on_phone("😀é").enter("SR") == "😀|é"
  expect Typist.on_phone("😀é").enter("L<") == "|é"
  expect Typist.on_phone().enter("LRSE<") == ""
}

test "a move commits what's provisional as it was shown, and then moves" {
  expect Typist.on_phone("a b").enter("LL 4663+ L") == "ahom|e b"
  expect Typist.on_phone("a b").enter("LL 4663+ R") == "ahome |b"
  expect Typist.on_phone("b").enter("S s 22 S") == "|Bb"
  expect Typist.on_phone("b").enter("S 9797 E") == "Wpwpb"
}

test "prediction matches only the keys that I pressed, and shift lasts over a move" {
  expect Typist.on_phone("gd").enter("L 2") == "g[a]|d"
  expect Typist.on_phone("a b").enter("^ L 2") == "a [A]|b"
}

type Key = Int where 0 <= it <= 9

test "a move keeps the text, and any other press changes it only at the cursor" (
  text: Text,
  presses: List<(Key, Button)>,
) {
  var editor = Typist.on_phone(text).editor
  for (key, other) in presses {
    button: Button = if other is :key(_) { :key(key) } else { other }
    (before, provisional, after) =
      (editor.before_cursor(), editor.provisional(), editor.after_cursor())
    editor.press(button, 0s)
    expect editor.committed() == editor.before_cursor() + editor.after_cursor()
    if button is :left | :right | :start | :end {
      expect editor.committed() == before + provisional + after and editor.provisional() == ""
    } else {
      kept = if button is :backspace {
        before.first_chars(max(before.char_count() - 1, 0))
      } else {
        before[..]
      }

      expect editor.before_cursor().starts_with(kept) and editor.after_cursor() == after
    }
  }

  whole = editor.before_cursor() + editor.provisional() + editor.after_cursor()
  expect editor.finish() == whole and editor.committed() == ""
}

// What's learned when the cursor is somewhere other than the end of the text.

test "a move inside the word learns nothing yet, and spelling goes on" {
  var user = Typist.on_phone()
  expect user.enter("s 9999 6 777 55 LL") == "Zm|rk"
  expect user.enter("< 666 E") == "Zork"
  expect user.editor.mode == :spelling and user.learned().is_empty()
  _ = user.enter("0_")
  expect user.editor.mode == :predictive and user.learned() == ["zork"]
}

test "a move out of the word ends it, and spell in front of a word doesn't" {
  var user = Typist.on_phone()
  expect user.enter("843 0 s 9999 666 777 55 S") == "|The zork"
  expect user.editor.mode == :predictive and user.learned() == ["zork"]
  expect user.enter("RRRR s 2 88 99 0_") == "The aux |zork"
  _ = user.editor.finish()
  expect user.learned() == ["aux", "zork"]
}

test "a space inside a word ends only the part before it" {
  var user = Typist.on_phone()
  expect user.enter("s 9999 666 777 55 LL 0_") == "Zo |rk" and user.learned() == ["zo"]
  _ = user.editor.finish()
  expect user.learned() == ["zo", "rk"]
}

test "a word is learned whole and nothing else is, wherever the cursor is when it ends" (
  seed: u64,
) {
  var rng = random.new(seed), user = Typist.on_phone("an outlat-3b here")
  _ = user.enter("LLLLLLLLL <" + each("s", "m") + "33")
  var at = 5
  for step in some_presses(edit rng, "LLR", 20).chars {
    next = if step == 'L' { at - 1 } else { at + 1 }
    if not (0 <= next <= "outlet-3b".size) { continue }
    at = next
    _ = user.enter("{step}")
    expect user.editor.mode != :predictive and user.learned().is_empty()
  }

  _ = user.enter(each("=", "m", "S", "E", "L".repeat(at + 1), "R".repeat(10 - at), "F", "O"))
  expect user.learned() == ["outlet-3b"] and user.editor.mode != :spelling
}

test "however I edit a text by tapping, each word that it ends up with is known if it's mine" (
  seed: u64,
) {
  // Each key has one character, and the text has none of those letters, except as capitals.
  layout = Layout.new([(0, " "), (1, "-"), (2, "a"), (3, "b"), (4, "c"), (5, ".")])
  options = Options { mode: :tapping, automatic_capitals: false }
  var rng = random.new(seed), user = Typist.new(Dictionary.new(layout), options)
  user.editor.open("AB-C --BA. C-")
  _ = user.enter(some_presses(edit rng, "01112345LLLLLRRSE<<", 100))

  text = user.editor.finish()
  for part in text.replace(".", " ").replace("--", " ").words() {
    word: Text = part.trim_chars("-")
    expect user.learned().has(word) == (word != word.upper_ascii())
  }
}

test "no word of an opened text is learned unless I tap a letter of it" (seed: u64) {
  var rng = random.new(seed)

  // The first presses have no keys with letters, and the second never leave predictive mode.
  presses = some_presses(edit rng, each("LLLRRSE<=^sm_01", "LLLRRSE<=^+_012346"), 80)
  expect Typist.on_phone("Zork's 10kg out-let 3D.").learned_after(presses + "F").is_empty()
}

test "accept doesn't divide a word" {
  expect Typist.on_phone("outlat").learned_after("L < s 33= s 8= F") == ["outlet", "outlett"]
  expect Typist.on_phone("e-mail").learned_after("S R s 2= s 2= F") == ["ea-mail", "eaa-mail"]
}

test "two words that touch stay two as I move through them" {
  var user = Typist.on_phone()
  expect user.enter("s 99= s 999 LL E") == "Xy"
  expect user.editor.finish() == "Xy" and user.learned() == ["x", "y"]
  expect Typist.on_phone().learned_after("s 99= 111111 s 999 LLL RRR S E F") == ["x", "y"]
}

test "where two words meet, I'm in the second, from either side" {
  var user = Typist.on_phone()
  expect user.enter("s 99= s 999 L") == "X|y" and user.editor.mode == :spelling
  expect user.learned() == ["x"]
  expect user.enter("L s R") == "X|y" and user.editor.mode == :predictive
  expect Typist.on_phone().learned_after("s 99= s 999= L s 2 F") == ["x", "y", "ay"]
  expect Typist.on_phone().learned_after("s 99= s 999= LLR s 2 F") == ["y", "x", "ay"]
}

test "deleting letters where two words meet leaves them two, and deleting a space joins them" {
  expect Typist.on_phone().learned_after("s 99 2= s 999 L < S F") == ["xa", "y", "x"]
  expect Typist.on_phone().learned_after("s 99= 0 s 999 L < F") == ["x", "xy"]
}

test "moving back to the end of an accepted word goes back into it" {
  var user = Typist.on_phone()
  _ = user.enter("s 99= 0_ L s 999")
  expect user.editor.finish() == "Xy " and user.learned() == ["x", "xy"]
  expect Typist.on_phone().learned_after("s 99=" + each("LR", "SE", "111111 L") + "s 999 F")
    == ["x", "xy"]
  expect Typist.on_phone().learned_after("s 99= 111111 s 22= LL s 999 E F") == ["x", "xy", "b"]
}

test "a move that has nowhere to go leaves the word as it is" {
  expect Typist.on_phone().learned_after("s 99=" + each("R", "E") + "s 999 F") == ["x", "y"]
  expect Typist.on_phone().learned_after("s 99" + each("R", "E") + "999 F") == ["xy"]
}

test "an opening mark can become part of a word that I put in front of it" {
  expect Typist.on_phone("'tis").learned_after("SR s L s 99 F") == ["x'tis"]
}

test "an apostrophe or a hyphen joins the parts of a word, and a second one doesn't" {
  expect Typist.on_phone().learned_after("s 2 3 4 L 111111 F") == ["ad-g"]
  expect Typist.on_phone().learned_after("s 2 3 4 L 111111_ 111111 F") == ["ad", "g"]
  expect Typist.on_phone().learned_after("s 2 3 111111 4 LL 111111" + each("", "R", "0") + "F")
    == ["ad", "g"]
  expect Typist.on_phone().learned_after("s 2 3 111111 4 LL 111111 L F") == ["g", "ad"]
  expect Typist.on_phone().learned_after("s 22 111111 3 111111 4 LL < F") == ["b", "g"]
  expect Typist.on_phone().learned_after("s 2 111111 3 111111 4 LL < 5 F") == ["a-j-g"]
}

test "I'm in the rest of a divided word even if it starts with an apostrophe" {
  var user = Typist.on_phone()
  expect user.enter("s 3 666_66 11111 8 LL 0_ R") == "Don '|t" and user.learned() == ["don"]
  expect Typist.on_phone().learned_after("s 3 666_66 11111 8 LL 0 F") == ["don", "t"]
}

test "only the text before the cursor says whether punctuation ends spelling" {
  var user = Typist.on_phone("zork")
  expect user.enter("S s 1_") == ".|zork" and user.editor.mode == :spelling
  expect user.enter("R 1_") == ".z.|ork" and user.editor.mode == :predictive
}

test "only the text before the cursor says where spell starts a new word" {
  expect Typist.on_phone("ork").learned_after("S s 9999 F") == ["zork"]
  expect Typist.on_phone("l'au").learned_after("LL s 33 F") == ["eau"]
  expect Typist.on_phone().learned_after("s 3333_ 3= L s 2 F") == ["3d", "ad"]
  expect Typist.on_phone().learned_after("s 9 6 0_ LL < s 2 F") == ["wm", "am"]
  expect Typist.on_phone().learned_after("s 2 3 4 L 0_ s 5 F") == ["ad", "jg"]
}

test "a move learns nothing when learning is off" {
  var user = Typist.on_phone("an outlat here", Options { learns_words: false })
  expect user.enter("LLLLLL < s 33 S") == "|an outlet here" and user.learned().is_empty()
}
