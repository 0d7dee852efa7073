// Rules that take several presses to state. This file is only here for its proofs, and the
// package's users can't import it.
part proofs/spelling

import unicode
import ./characters { is_joiner, is_letter, is_letter_or_digit }
import ./draft { word_ends_text }
import ./last_character { undoes_adding }
import ./numberpad { Button, Editor, KeyCode, Layout, Mode }
import ./prediction { in_case }
import ./record { Entered, has_letter }
import ./spelling { is_spelling_of }

// Presses next or previous once for each alternative, and returns the words that were shown. Each
// alternative is among them exactly once, and the user ends up where they began.
pub fn cycle(edit editor: Editor, is_forward: Bool, now: Duration) -> List<Text> {
  require editor.pressed().size > 0

  claim succeeds and result.all_distinct(word => word)
  claim succeeds and every word: Text { result.has(word) == (old editor).alternatives().has(word) }
  claim editor.provisional() == (old editor).provisional()

  words = editor.alternatives()
  start = editor.chosen() else return []
  var shown = List<Text>()
  for turn in 0..words.size {
    invariant editor.pressed().size > 0 and editor.alternatives() == words
    invariant editor.chosen() is some(at) and at == turned(start, turn, words.size, is_forward)
    invariant shown.size == turn
    invariant every i in 0..turn { shown[i] == words[turned(start, i, words.size, is_forward)] }

    shown.push(editor.provisional())
    editor.press(if is_forward { :next } else { :previous }, now)
  }

  prove every at in 0..words.size {
    shown[turns_to(at, start, words.size, is_forward)] == words[at]
  }

  shown
}

spec fn turned(start: Int, turns: Int, size: Int, is_forward: Bool) -> Int {
  wrapped(if is_forward { start + turns } else { start - turns }, size)
}

spec fn turns_to(at: Int, start: Int, size: Int, is_forward: Bool) -> Int {
  wrapped(if is_forward { at - start } else { start - at }, size)
}

spec fn wrapped(at: Int, size: Int) -> Int {
  if at < 0 { at + size } else if at >= size { at - size } else { at }
}

// Presses a word's keys, each at its own time. The word is offered if it's known, or if it has just
// been spelled and the space after it is still provisional.
pub fn press_keys_of(edit editor: Editor, word: Str, times: [Duration]) {
  require times.size == editor.dictionary.layout.keys_of(word).size
  proved require is_ready_for(editor, word, times)

  claim succeeds
  claim if (old editor).dictionary.knows(word) or is_about_to_learn(old editor, word) {
    offers(editor, word)
  }

  keys = editor.dictionary.layout.keys_of(word)
  for at, key in keys {
    invariant if at == 0 { identical(editor, old editor) } else { editor.mode is :predictive }
    invariant editor.pressed() == keys[..at]
    invariant identical(editor.dictionary.layout, old editor.dictionary.layout)
    invariant if (old editor).dictionary.knows(word)
        or (at > 0 and is_about_to_learn(old editor, word)) {
      editor.dictionary.knows(word)
    }

    editor.press(:key(key), times[at])
  }
}

// True if the word's first key would start a prediction. While spelling it does once the word has
// ended, unless the layout has the space on that very key, and this is another tap of it.
spec fn is_ready_for(editor: Editor, word: Str, times: [Duration]) -> Bool {
  match editor.mode {
    :predictive => editor.pressed().is_empty()
    :spelling => editor.tap_ends_spelling()
      and editor.dictionary.layout.keys_of(word).first() is some(key)
      and times.first() is some(now)
      and not editor.repeats(key, now)
    :tapping => false
  }
}

spec fn is_about_to_learn(editor: Editor, word: Str) -> Bool {
  editor.options.learns_words
    and editor.tap_ends_word()
    and is_spelling_of(word, editor.word_before(), editor.dictionary.layout)
    and editor.dictionary.layout.has_letters_of(word)
    and editor.dictionary.layout.keys_of(word).size > 0
}

spec fn offers(editor: Editor, word: Str) -> Bool {
  editor.alternatives().has(in_case(word, editor.is_capital()))
}

// At the very last Duration, a tap would time out as it's made.
pub type Time = Duration where it < 100_000_000h

// Presses spell, taps out a word, ends it, and presses its keys once each. The word is offered.
pub fn spell_and_predict(edit editor: Editor, word: Str, ending: Button, now: Time) {
  proved require editor.options.learns_words
    and (is_between_words(editor) or is_after_number(editor))
    and editor.draft.word_after_spec().is_empty()
  proved require can_be_tapped(editor.dictionary.layout, word)
  proved require is_ending(editor.dictionary.layout, editor.mode, ending)

  claim succeeds and offers(editor, word)

  prove editor.dictionary.layout.has_letters_of(word)
  editor.press(:spell, now)
  tap_word(edit editor, word, now)
  end_word(edit editor, word, ending, now)
  presses = editor.dictionary.layout.keys_of(word).size
  prove word.char_list().size > 0
    and editor.dictionary.layout.letter_key(word.char_list()[0]) is not none
  prove presses > 0
  press_keys_of(edit editor, word, List.filled(presses, now))
}

spec fn can_be_tapped(layout: Layout, word: Str) -> Bool {
  letters = word.char_list()
  letters.size > 0 and every c in letters { is_small_letter(c) and is_on_a_key(layout, c) }
}

// The last two hold for any letter, but only the tests can try all of Unicode.
spec fn is_small_letter(c: Char) -> Bool {
  is_letter(c) and not unicode.is_upper(c) and not is_joiner(c) and is_letter(unicode.title_char(c))
}

spec fn is_on_a_key(layout: Layout, c: Char) -> Bool {
  any key: KeyCode { layout.characters(key) is some(cycle) and cycle.has(c) }
}

// True if the key has no letters, and a tap of it gives a space or punctuation that ends a word.
spec fn is_space_key(layout: Layout, key: KeyCode) -> Bool {
  layout.first_letter(key) is none
    and layout.characters(key) is some(cycle)
    and [cycle[0], unicode.title_char(cycle[0])].all(
      c => not is_letter_or_digit(c) and not is_joiner(c)
    )
}

// True if the next letter would begin a word, and shift is off.
spec fn is_between_words(editor: Editor) -> Bool {
  not editor.is_shifted
    and (editor.tap_ends_word()
      or (editor.deadline() is none and editor.draft.word_before_spec().is_empty()))
}

// True if prediction is on, the word has no letter and hasn't just lost one, and shift is off.
spec fn is_after_number(editor: Editor) -> Bool {
  editor.mode is :predictive
    and editor.pressed().is_empty()
    and not has_letter(editor.word_before())
    and not editor.follows_deleted_letter()
    and not editor.is_shifted
}

// True if the button ends a word, and prediction follows it.
spec fn is_ending(layout: Layout, mode: Mode, button: Button) -> Bool {
  match button {
    :switch_mode => true
    :accept => mode is not :tapping
    :key(key) => mode is not :tapping and is_space_key(layout, key)
    else => false
  }
}

// Presses spell and backspace after a letter, in either order. The user is then tapping into the
// same word, without that letter.
pub fn delete_and_spell(
  edit editor: Editor,
  is_spell_first: Bool,
  first: Duration,
  second: Duration,
) {
  proved require editor.is_after_letter()

  spec word = (old editor).word_before()

  claim succeeds and editor.mode is not :predictive
  claim editor.word_before() == word[..word.size - 1]
  claim editor.draft.word_after_spec() == (old editor).draft.word_after_spec()

  if is_spell_first {
    proof word_ends_text(editor.draft)
    editor.press(:spell, first)
    prove editor.draft.word_before_spec() == (old editor).draft.word_before_spec()
    prove editor.is_after_letter()
    editor.press(:backspace, second)
  } else {
    editor.press(:backspace, first)
    prove editor.follows_deleted_letter()
    editor.press(:spell, second)
  }
}

// Presses a key, ticks any number of times, and holds the key. What the user saw before it went
// down is then committed, with the digit after it, and a second hold changes nothing.
pub fn press_and_hold(
  edit editor: Editor,
  key: KeyCode,
  pressed_at: Time,
  ticks: [Duration],
  held_at: Duration,
  held_again_at: Duration?,
) {
  // No digit has a capital, but only the tests can try all of Unicode.
  proved require editor.dictionary.layout.digit(key) is some(c) and unicode.title_char(c) == c
  proved require editor.predicts(key, pressed_at)
    or (held_at < pressed_at + editor.options.timeout
      and every now in ticks { now < pressed_at + editor.options.timeout })

  claim succeeds and editor.provisional() == "" and editor.deadline() is none
  claim editor.dictionary.layout.digit(key) is some(digit)
    and editor.before_cursor() == (old editor).shown_before_cursor() + "{digit}"
  claim editor.after_cursor() == (old editor).after_cursor()

  editor.press(:key(key), pressed_at)
  spec pressed = editor
  for now in ticks {
    invariant identical(editor, pressed)

    editor.tick(now)
  }

  // A key that has only its digit has committed it already.
  spec seen = (old editor).shown_before_cursor()
  spec digit = editor.dictionary.layout.digit(key) else '0'
  proof undoes_adding(seen, digit)
  prove editor.digit_to_give(key) == digit and not editor.is_due(held_at)
  prove if editor.is_provisional_at(held_at) {
    editor.without_press().shown_before_cursor() == seen
  } else {
    editor.shown_before_cursor() == seen + "{digit}"
  }

  editor.hold(key, held_at)
  if held_again_at is some(now) { editor.hold(key, now) }
}
