// Rules that take several presses to state. This file is only here for its proofs, and the
// package's users can't import it.
import ./numberpad { Editor, KeyCode }
import ./prediction { in_case }

// Presses next or previous once for each alternative, and returns the words that were shown. Each
// alternative is among them exactly once, and the user ends up where they began.
pub fn cycle(edit editor: Editor, is_forward: Bool, now: Duration) -> List<Text> {
  require editor.pressed().size > 0

  claim succeeds and result.all_distinct(word => word)
  claim succeeds and every word: Text { result.has(word) == (old editor).alternatives().has(word) }
  claim editor.provisional() == (old editor).provisional()

  words = editor.alternatives()
  start = editor.chosen() else return []
  var shown = List<Text>()
  for turn in 0..words.size {
    invariant editor.pressed().size > 0 and editor.alternatives() == words
    invariant editor.chosen() is some(at) and at == turned(start, turn, words.size, is_forward)
    invariant shown.size == turn
    invariant every i in 0..turn { shown[i] == words[turned(start, i, words.size, is_forward)] }

    shown.push(editor.provisional())
    editor.press(if is_forward { :next } else { :previous }, now)
  }

  prove every at in 0..words.size {
    shown[turns_to(at, start, words.size, is_forward)] == words[at]
  }

  shown
}

spec fn turned(start: Int, turns: Int, size: Int, is_forward: Bool) -> Int {
  wrapped(if is_forward { start + turns } else { start - turns }, size)
}

spec fn turns_to(at: Int, start: Int, size: Int, is_forward: Bool) -> Int {
  wrapped(if is_forward { at - start } else { start - at }, size)
}

spec fn wrapped(at: Int, size: Int) -> Int {
  if at < 0 { at + size } else if at >= size { at - size } else { at }
}

// Presses the keys of a word that's known, which includes every word that has been learned.
pub fn press_keys_of(edit editor: Editor, word: Str, now: Duration) {
  require editor.mode is :predictive and editor.pressed().is_empty() and editor.deadline() is none

  claim succeeds
  claim if (old editor).dictionary.knows(word) {
    editor.alternatives().has(in_case(word, false))
      or editor.alternatives().has(in_case(word, true))
  }

  keys = editor.dictionary.layout.keys_of(word)
  for at, key in keys {
    invariant editor.mode is :predictive and editor.deadline() is none
    invariant editor.pressed() == keys[..at]
    invariant identical(editor.dictionary, old editor.dictionary)

    editor.press(:key(key), now)
  }
}
