// Moving the cursor, and changing the text where it is.
import numberpad { Button }
import ./typing { Typist }

test "a number in a label is changed" {
  var user = Typist.on_phone("Pump 3 inlet")
  expect user.enter("LLLLLL < s 4444_") == "Pump 4| inlet"
  expect user.editor.finish() == "Pump 4 inlet" and user.learned().is_empty()
}

test "predicted words go in at the cursor, with the capitals that the text before it calls for" {
  var user = Typist.on_phone("Pump. good")
  expect user.enter("S L < 843") == "[The]|Pump. good"
  expect user.editor.committed() == "Pump. good"
  expect user.enter("0_ E R LLLL 4663+") == "The Pump. [Home]|good"
  expect user.editor.committed() == "The Pump. good"
  _ = user.enter("0")
  expect user.editor.finish() == "The Pump. Home good" and user.learned().is_empty()
}

test "left and right pass one character, as backspace counts them" {
  expect Typist.on_phone("ae\u{301}😀").enter("L") == "ae\u{301}|😀"
  expect Typist.on_phone("ae\u{301}😀").enter("LL") == "ae|\u{301}😀"
  expect Typist.on_phone("😀é").enter("SR") == "😀|é"
  expect Typist.on_phone("😀é").enter("L<") == "|é"
  expect Typist.on_phone().enter("LRSE<") == ""
}

test "a move commits what's provisional as it was shown, and then moves" {
  expect Typist.on_phone("a b").enter("LL 4663+ L") == "ahom|e b"
  expect Typist.on_phone("a b").enter("LL 4663+ R") == "ahome |b"
  expect Typist.on_phone("b").enter("S s 22 S") == "|Bb"
  expect Typist.on_phone("b").enter("S 9797 E") == "Wpwpb"
}

test "prediction matches only the keys that I pressed, and shift lasts over a move" {
  expect Typist.on_phone("gd").enter("L 2") == "g[a]|d"
  expect Typist.on_phone("a b").enter("^ L 2") == "a [A]|b"
}

type Key = Int where 0 <= it <= 9

test "a move keeps the text, and any other press changes it only at the cursor" (
  text: Text,
  presses: List<(Key, Button)>,
) {
  var editor = Typist.on_phone(text).editor
  for (key, other) in presses {
    button: Button = if other is :key(_) { :key(key) } else { other }
    (before, provisional, after) =
      (editor.before_cursor(), editor.provisional(), editor.after_cursor())
    editor.press(button, 0s)
    expect editor.committed() == editor.before_cursor() + editor.after_cursor()
    if button is :left | :right | :start | :end {
      expect editor.committed() == before + provisional + after and editor.provisional() == ""
    } else {
      kept = if button is :backspace {
        before.first_chars(max(before.char_count() - 1, 0))
      } else {
        before[..]
      }

      expect editor.before_cursor().starts_with(kept) and editor.after_cursor() == after
    }
  }

  whole = editor.before_cursor() + editor.provisional() + editor.after_cursor()
  expect editor.finish() == whole and editor.committed() == ""
}
