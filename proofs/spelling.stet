// The steps of `spell_and_predict`, each with what the next one needs to know.
part of proved

// Taps each letter, and leaves the last one provisional.
fn tap_word(edit editor: Editor, word: Str, now: Time) {
  proved require editor.mode is not :predictive
    and editor.deadline() is none
    and is_between_words(editor)
  proved require can_be_tapped(editor.dictionary.layout, word)

  claim succeeds
    and is_spelling_of(word, editor.word_before(), editor.dictionary.layout)
    and not editor.tap_ends_word()
  claim is_on_letter_key(editor, now)
  claim editor.mode == old editor.mode and editor.options == old editor.options
  claim editor.draft.word_after_spec() == (old editor).draft.word_after_spec()
  claim identical(editor.dictionary.layout, old editor.dictionary.layout)

  letters = word.char_list()
  for at, c in letters {
    invariant were_tapped(editor.word_before(), letters[..at])

    commit_letter(edit editor, now)
    tap_letter(edit editor, c, now)
  }

  proof small_letters_are_their_spelling(word, editor.word_before(), editor.dictionary.layout)
}

spec fn were_tapped(entered: [Entered], letters: [Char]) -> Bool {
  entered.size == letters.size and every at, each in entered {
    each.is_tapped() and each.meant == letters[at] and is_letter(each.shown)
  }
}

proof fn small_letters_are_their_spelling(word: Str, entered: [Entered], layout: Layout) {
  require entered.size > 0,
    were_tapped(entered, word.char_list()),
    every c in word.char_list() { is_small_letter(c) }

  claim is_spelling_of(word, entered, layout)

  prove entered.map(each => each.meant) == word.char_list()
}

// Presses next, so that the following letter can be on the same key.
fn commit_letter(edit editor: Editor, now: Time) {
  proved require editor.mode is not :predictive
    and not editor.is_shifted
    and not editor.tap_ends_word()

  claim succeeds and editor.deadline() is none and not editor.is_shifted
  claim editor.word_before() == (old editor).word_before() and editor.mode == old editor.mode
  claim editor.draft.word_after_spec() == (old editor).draft.word_after_spec()
  claim editor.options == old editor.options
    and identical(editor.dictionary.layout, old editor.dictionary.layout)

  editor.press(:next, now)
}

// Taps a letter's key until the letter comes up.
fn tap_letter(edit editor: Editor, c: Char, now: Time) {
  proved require editor.mode is not :predictive
    and editor.deadline() is none
    and not editor.is_shifted
  proved require is_small_letter(c) and is_on_a_key(editor.dictionary.layout, c)

  claim succeeds and not editor.is_shifted and not editor.tap_ends_word()
  claim is_on_letter_key(editor, now)
  claim editor.mode == old editor.mode and editor.options == old editor.options
  claim editor.draft.word_after_spec() == (old editor).draft.word_after_spec()
  claim identical(editor.dictionary.layout, old editor.dictionary.layout)
  claim editor.word_before().last() is some(last)
    and editor.word_before() == (old editor).word_before() + [last]
    and were_tapped([last], [c])

  layout = copy editor.dictionary.layout

  // Neither panic below can happen, so they leave no letter out of the proof.
  prove layout.letter_key(c) is some(found)
    and layout.characters(found) is some(characters)
    and characters.has(c)

  key = layout.letter_key(c) else panic("the letter is on a key")
  cycle = layout.characters(key) else panic("the layout has that key")
  position = cycle.find(c) else panic("the letter is on its key")
  prove position < cycle.size and cycle[position] == c
  prove editor.word_before() == editor.draft.word_before_spec()
    and not editor.tap_ends_word()
    and editor.pressed().is_empty()
  prove not editor.predicts(key, now) and not editor.repeats(key, now)
  editor.press(:key(key), now)
  prove editor.mode == old editor.mode
  prove not editor.is_shifted
  prove editor.draft.word_after_spec() == (old editor).draft.word_after_spec()
  prove if cycle.size > 1 { identical(editor.draft, old editor.draft) }
  spec entered = (old editor).record_of(c)
  prove were_tapped([entered], [c])
  if position == 0 {
    prove editor.word_before() == (old editor).word_before() + [entered]
    return
  }

  for taps in 0..position {
    invariant editor.repeats(key, now) and editor.chosen() == taps
    invariant identical(editor.draft, old editor.draft) and not editor.is_shifted
    invariant identical(editor.dictionary, old editor.dictionary)
    invariant editor.mode == old editor.mode and editor.options == old editor.options

    prove taps + 1 < cycle.size and (taps + 1) % cycle.size == taps + 1
    editor.press(:key(key), now)
  }

  prove editor.repeats(key, now) and editor.chosen() == position
  prove not editor.tap_ends_word()
  prove editor.word_before() == editor.draft.word_before_spec() + [editor.record_of(c)]
  prove were_tapped([editor.record_of(c)], [c])
}

// Presses the ending. The word is then known, unless a space after it is still provisional.
fn end_word(edit editor: Editor, word: Str, ending: Button, now: Time) {
  proved require editor.mode is not :predictive
    and editor.options.learns_words
    and not editor.tap_ends_word()
  proved require is_spelling_of(word, editor.word_before(), editor.dictionary.layout)
    and editor.draft.word_after_spec().is_empty()
    and editor.dictionary.layout.has_letters_of(word)
    and is_ending(editor.dictionary.layout, editor.mode, ending)
  proved require not (ending is :key(key) and editor.repeats(key, now))

  claim succeeds
    and editor.options == old editor.options
    and identical(editor.dictionary.layout, old editor.dictionary.layout)
  claim if ending is :key(key) and editor.deadline() is not none {
    editor.mode is :spelling
      and editor.repeats(key, now)
      and editor.tap_ends_word()
      and editor.word_before() == (old editor).word_before()
  } else {
    editor.mode is :predictive and editor.pressed().is_empty() and editor.dictionary.knows(word)
  }

  prove if ending is :key(key) and editor.dictionary.layout.characters(key) is some(cycle) {
    not editor.predicts(key, now) and editor.press_ends_word(ending, now) == (cycle.size == 1)
  }

  editor.press(ending, now)
  prove if ending is :key(_) and editor.deadline() is not none {
    editor.draft.word_before_spec() == (old editor).word_before()
  }
}

// True unless a key without letters is being tapped.
spec fn is_on_letter_key(editor: Editor, now: Duration) -> Bool {
  every key: KeyCode {
    if editor.repeats(key, now) { editor.dictionary.layout.first_letter(key) is not none }
  }
}
