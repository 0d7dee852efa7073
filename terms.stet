// The terms that the editor's claims use. None of this is built.
part of numberpad

// True if pressing the key now would go on to the tapped character's next one.
internal spec fn Editor.repeats(self, key: KeyCode, now: Duration) -> Bool {
  @pending is :tap(tap) and tap.key == key and now < tap.deadline
}

spec fn is_move(button: Button) -> Bool { button is :left | :right | :start | :end }

internal spec fn Editor.is_due(self, now: Duration) -> Bool {
  @deadline() is some(deadline) and now >= deadline
}

// True if something is provisional, and wouldn't have timed out by then.
internal spec fn Editor.is_provisional_at(self, now: Duration) -> Bool {
  @pending is not :nothing and not @is_due(now)
}

// All that the user sees before the cursor.
internal spec fn Editor.shown_before_cursor(self) -> [u8] { @before_cursor() + @provisional() }

// The key's digit, if nothing but ticks has followed its press.
internal spec fn Editor.digit_to_give(self, key: KeyCode) -> Char? {
  if @key_down == key { @dictionary.layout.digit(key) } else { none }
}

// The editor without what the latest press has made provisional.
internal spec fn Editor.without_press(self) -> Editor {
  Editor { ..self, pending: @displaced, displaced: :nothing }
}

// The editor without what a hold of this digit would replace.
spec fn Editor.kept_by_hold(self, digit: Char?, now: Duration) -> Editor {
  if digit is not none and @is_provisional_at(now) { @without_press() } else { self }
}

// True if the mode would be predictive by then, as it is once a timeout has ended spelling.
spec fn Editor.is_predictive_at(self, now: Duration) -> Bool {
  @mode is :predictive or (@mode is :spelling and @tap_ends_spelling() and @is_due(now))
}

// True if pressing the key now would be for a predicted word, and not a tap.
internal spec fn Editor.predicts(self, key: KeyCode, now: Duration) -> Bool {
  @dictionary.layout.first_letter(key) is not none
    and not @repeats(key, now)
    and (@mode is :predictive or (@mode is :spelling and @tap_ends_spelling()))
}

// True if pressing the key now would commit nothing.
spec fn Editor.commits_nothing(self, key: KeyCode, now: Duration) -> Bool {
  @repeats(key, now) or (@pending is :nothing and @lone_character(key) is none)
}

// The key's first character, if nothing is provisional and tapping it would add to the word.
spec fn Editor.taps_into_word(self, key: KeyCode) -> Char? {
  cycle = @dictionary.layout.characters(key) else return none
  if @pending is :nothing
      and @mode is not :predictive
      and @draft.is_continued_by(@in_case(cycle[0])) {
    cycle[0]
  } else {
    none
  }
}

// True if the key was tapped just once after this text, at this time.
spec fn Editor.has_tapped(self, key: KeyCode, before: [u8], now: Duration) -> Bool {
  cycle = @dictionary.layout.characters(key) else return false
  if cycle.size > 1 {
    @before_cursor() == before
      and @pending is :tap(tap)
      and tap.key == key
      and tap.chosen == 0
      and tap.deadline == now + @options.timeout
  } else {
    @pending is :nothing
      and (@before_cursor() == before + "{cycle[0]}"
        or @before_cursor() == before + "{unicode.title_char(cycle[0])}")
  }
}

// The part of the word that's before the cursor, with what's provisional, unless that ends it.
internal spec fn Editor.word_before(self) -> [Entered] {
  match @pending {
    :word(prediction) => @draft.word_before_with(prediction.word(), @meant_word(prediction))
    :tap(tap) if not @tap_ends_word() => @draft.word_before_spec() + [@record_of(tap.character())]
    :tap(_) | :nothing => @draft.word_before_spec()
  }
}

// What's left of that word once spell has dropped any prediction, or committed any tap.
spec fn Editor.word_left_for_spell(self) -> [Entered] {
  if @tap_ends_word() {
    []
  } else if @pending is :word(_) {
    @draft.word_before_spec()
  } else {
    @word_before()
  }
}

// As much of it as spell carries on, which is all or none, if this text is then before the cursor.
spec fn Editor.word_carried_on_by_spell(self, text: [u8]) -> [Entered] {
  word = @word_left_for_spell()
  if @follows_deleted_letter() { return word }
  if has_letter(word) and last_of(text) is some(last) and is_letter_or_digit(last) {
    word
  } else {
    []
  }
}

// True if nothing is provisional, and the word has a letter just before the cursor.
internal spec fn Editor.is_after_letter(self) -> Bool {
  @pending is :nothing and @draft.word_before_spec().last() is some(last) and is_letter(last.shown)
}

// True if spell would come straight after a deleted letter, with no tap to commit in between.
internal spec fn Editor.follows_deleted_letter(self) -> Bool {
  @digit_rule.mend is :letter_just_deleted and @pending is not :tap(_)
}

// The terms for endings say what does the ending, and then what it ends. A space or any punctuation
// ends the word before the cursor. That also ends spelling, unless it's a mark that opens a word.

// The tap is the character that's provisional.
internal spec fn Editor.tap_ends_word(self) -> Bool {
  @pending is :tap(tap) and not @draft.is_continued_by(@in_case(tap.character()))
}

internal spec fn Editor.tap_ends_spelling(self) -> Bool {
  @pending is :tap(tap)
    and @tap_ends_word()
    and (@in_case(tap.character()).is_space() or has_begun(@draft.word_before_spec()))
}

// True if the press would end the part of the word that's before the cursor, and leave any more.
internal spec fn Editor.press_ends_word(self, button: Button, now: Duration) -> Bool {
  match button {
    :accept | :switch_mode => @tap_ends_word()
    :key(key) => not @repeats(key, now) and (@tap_ends_word() or @lone_key_ends_word(key))
    :next | :previous | :shift | :left | :right | :start | :end => @tap_ends_word()
    :backspace => @tap_ends_word() and @is_due(now)
    :spell => @spell_ends_word()
  }
}

spec fn Editor.spell_ends_word(self) -> Bool {
  @tap_ends_word()
    or (@mode is :predictive
      and @pressed().is_empty()
      and not @follows_deleted_letter()
      and last_of(@shown_before_cursor()) is some(last)
      and not is_letter_or_digit(last))
}

// True if the press would end spelling, whether or not it starts again.
internal spec fn Editor.press_ends_spelling(self, button: Button, now: Duration) -> Bool {
  match button {
    :accept | :switch_mode => true
    :key(key) => not @repeats(key, now) and (@tap_ends_spelling() or @lone_key_ends_spelling(key))
    :next | :previous | :shift | :spell | :left | :right | :start | :end => @tap_ends_spelling()
    :backspace => @tap_ends_spelling() and @is_due(now)
  }
}

// A lone key has just one character, which it commits at once. That may get a capital, so these two
// are only true if the ending is sure either way.
spec fn Editor.lone_key_ends_word(self, key: KeyCode) -> Bool {
  before = @shown_before_cursor()
  @lone_character(key) is some(c)
    and not continues(before, c)
    and not continues(before, unicode.title_char(c))
}

spec fn Editor.lone_key_ends_spelling(self, key: KeyCode) -> Bool {
  @lone_key_ends_word(key)
    and @lone_character(key) is some(c)
    and (has_begun(@word_before()) or (c.is_space() and unicode.title_char(c).is_space()))
}

// True unless the key waits for more taps, or its character is sure to leave spelling going.
spec fn Editor.lone_key_may_end_spelling(self, key: KeyCode) -> Bool {
  @lone_character(key) is some(c)
    and (has_begun(@word_before()) or c.is_space() or unicode.title_char(c).is_space())
}

spec fn Editor.lone_character(self, key: KeyCode) -> Char? {
  if @dictionary.layout.characters(key) is some([c]) { c } else { none }
}

// True if the dictionary is as it was, unless the word that the user was in had a tapped letter,
// with or without what was provisional.
spec fn Editor.has_learned_only_if_tapped(self, earlier: Editor) -> Bool {
  has_tapped_letter(earlier.word_before())
    or has_tapped_letter(earlier.draft.word_before_spec())
    or has_tapped_letter(earlier.draft.word_after_spec())
    or identical(@dictionary, earlier.dictionary)
}

// True if no word has been forgotten since then, the keys are the same, and with learning off so is
// the whole dictionary.
spec fn Editor.keeps_words_of(self, earlier: Editor) -> Bool {
  (every word: Text {
    if earlier.dictionary.knows(word) { @dictionary.knows(word) }
  })
    and identical(@dictionary.layout, earlier.dictionary.layout)
    and (@options.learns_words or identical(@dictionary, earlier.dictionary))
}

// What a step claims so that the editor can keep all its rules about the dictionary.
spec fn Editor.has_learned_safely(self, earlier: Editor) -> Bool {
  @keeps_words_of(earlier) and @has_learned_only_if_tapped(earlier)
}

// The mode once the word has ended.
spec fn Editor.mode_after_word(self) -> Mode {
  if @mode is :spelling { :predictive } else { @mode }
}

// True if the dictionary knows the word's spelling. A word with no tapped letter has none, and one
// with a letter that's on no key can't be known.
internal spec fn Editor.has_learned(self, word: [Entered]) -> Bool {
  every spelling: Text {
    if is_spelling_of(spelling, word, @dictionary.layout)
        and @dictionary.layout.has_letters_of(spelling) {
      @dictionary.knows(spelling)
    }
  }
}

// The same for a word that has a part on either side of the cursor.
spec fn Editor.has_learned_whole(self, before: [Entered], after: [Entered]) -> Bool {
  if is_one_word_spec(before, after) {
    @has_learned(before + after)
  } else {
    @has_learned(before) and @has_learned(after)
  }
}

// The same for all of the word that the user was in. A tap that ends a word divides it.
spec fn Editor.has_learned_word_of(self, earlier: Editor) -> Bool {
  if earlier.tap_ends_word() {
    @has_learned(earlier.word_before()) and @has_learned(earlier.draft.word_after_spec())
  } else {
    @has_learned_whole(earlier.word_before(), earlier.draft.word_after_spec())
  }
}
