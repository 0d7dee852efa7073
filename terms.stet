// The terms that the editor's claims use. None of this is built.
part of numberpad

// True if pressing the key now would go on to the tapped character's next one.
internal spec fn Editor.repeats(self, key: KeyCode, now: Duration) -> Bool {
  @pending is :tap(tap) and tap.key == key and now < tap.deadline
}

spec fn is_move(button: Button) -> Bool { button is :left | :right | :start | :end }

internal spec fn Editor.is_due(self, now: Duration) -> Bool {
  @deadline() is some(deadline) and now >= deadline
}

// True if something is provisional, and wouldn't have timed out by then.
internal spec fn Editor.is_provisional_at(self, now: Duration) -> Bool {
  @pending is not :nothing and not @is_due(now)
}

// All that the user sees before the cursor.
internal spec fn Editor.shown_before_cursor(self) -> [u8] { @before_cursor() + @provisional() }

// The key's digit, if nothing but ticks has followed its press.
internal spec fn Editor.digit_to_give(self, key: KeyCode) -> Char? {
  if @key_down == key { @dictionary.layout.digit(key) } else { none }
}

// The editor without what the latest press has made provisional.
internal spec fn Editor.without_press(self) -> Editor {
  Editor { ..self, pending: @displaced, displaced: :nothing }
}

// True if what's provisional is a tapped character that ends the word before it, such as a space.
internal spec fn Editor.has_separator(self) -> Bool {
  @pending is :tap(tap) and not @draft.is_continued_by(@in_case(tap.character()))
}

// True if that separator also ends spelling. An opening mark doesn't.
internal spec fn Editor.has_ending(self) -> Bool {
  @pending is :tap(tap)
    and @has_separator()
    and (@in_case(tap.character()).is_space() or has_begun(@draft.word()))
}

// True if pressing the key now would be for a predicted word, and not a tap.
internal spec fn Editor.predicts(self, key: KeyCode, now: Duration) -> Bool {
  @dictionary.layout.first_letter(key) is not none
    and not @repeats(key, now)
    and (@mode is :predictive or (@mode is :spelling and @has_ending()))
}

// The key's first character, if nothing is provisional and tapping it would add to the word.
spec fn Editor.taps_into_word(self, key: KeyCode) -> Char? {
  cycle = @dictionary.layout.characters(key) else return none
  if @pending is :nothing
      and @mode is not :predictive
      and @draft.is_continued_by(@in_case(cycle[0])) {
    cycle[0]
  } else {
    none
  }
}

// True if the key was tapped just once after this text, at this time.
spec fn Editor.has_tapped(self, key: KeyCode, before: [u8], now: Duration) -> Bool {
  cycle = @dictionary.layout.characters(key) else return false
  if cycle.size > 1 {
    @before_cursor() == before
      and @pending is :tap(tap)
      and tap.key == key
      and tap.chosen == 0
      and tap.deadline == now + @options.timeout
  } else {
    @pending is :nothing
      and (@before_cursor() == before + "{cycle[0]}"
        or @before_cursor() == before + "{unicode.title_char(cycle[0])}")
  }
}

// The word up to the cursor, with what's provisional, unless that's a separator.
internal spec fn Editor.word(self) -> [Entered] {
  match @pending {
    :word(prediction) => @draft.word_with(prediction.word(), @meant_word(prediction))
    :tap(tap) if not @has_separator() => @draft.word() + [@entered(tap.character())]
    :tap(_) | :nothing => @draft.word()
  }
}

// What's left of that word once spell has dropped any prediction, or committed any tap.
spec fn Editor.word_before_spell(self) -> [Entered] {
  if @has_separator() { [] } else if @pending is :word(_) { @draft.word() } else { @word() }
}

// As much of it as spell carries on, which is all or none, if this text is then before the cursor.
spec fn Editor.word_after_spell(self, text: [u8]) -> [Entered] {
  word = @word_before_spell()
  if @follows_deleted_letter() { return word }
  if has_letter(word) and last_of(text) is some(last) and is_letter_or_digit(last) {
    word
  } else {
    []
  }
}

// True if nothing is provisional, and the word has a letter just before the cursor.
internal spec fn Editor.is_after_letter(self) -> Bool {
  @pending is :nothing and @draft.word().last() is some(last) and is_letter(last.shown)
}

// True if spell would come straight after a deleted letter, with no tap to commit in between.
internal spec fn Editor.follows_deleted_letter(self) -> Bool {
  @digit_rule.mend is :letter_just_deleted and @pending is not :tap(_)
}

// True if the press would end the part of the word that's before the cursor, and leave any more.
internal spec fn Editor.ends_word(self, button: Button, now: Duration) -> Bool {
  match button {
    :accept | :switch_mode => @has_separator()
    :key(key) => not @repeats(key, now) and (@has_separator() or @is_lone_separator(key))
    :next | :previous | :shift | :left | :right | :start | :end => @has_separator()
    :backspace => @has_separator() and @is_due(now)
    :spell => @is_ended_by_spell()
  }
}

spec fn Editor.is_ended_by_spell(self) -> Bool {
  @has_separator()
    or (@mode is :predictive
      and @pressed().is_empty()
      and not @follows_deleted_letter()
      and last_of(@before_cursor() + @provisional()) is some(last)
      and not is_letter_or_digit(last))
}

// True if the press would end spelling, whether or not it starts again.
internal spec fn Editor.ends_spelling(self, button: Button, now: Duration) -> Bool {
  match button {
    :accept | :switch_mode => true
    :key(key) => not @repeats(key, now) and (@has_ending() or @is_lone_ending(key))
    :next | :previous | :shift | :spell | :left | :right | :start | :end => @has_ending()
    :backspace => @has_ending() and @is_due(now)
  }
}

// True if the key's only character would end spelling, with or without a capital.
spec fn Editor.is_lone_ending(self, key: KeyCode) -> Bool {
  @is_lone_separator(key)
    and @lone_character(key) is some(c)
    and (has_begun(@word()) or (c.is_space() and unicode.title_char(c).is_space()))
}

// True unless the key waits for more taps, or its character is sure to leave spelling going.
spec fn Editor.may_be_lone_ending(self, key: KeyCode) -> Bool {
  @lone_character(key) is some(c)
    and (has_begun(@word()) or c.is_space() or unicode.title_char(c).is_space())
}

// True if the key's only character would end the word, with or without a capital.
spec fn Editor.is_lone_separator(self, key: KeyCode) -> Bool {
  before = @before_cursor() + @provisional()
  @lone_character(key) is some(c)
    and not continues(before, c)
    and not continues(before, unicode.title_char(c))
}

spec fn Editor.lone_character(self, key: KeyCode) -> Char? {
  if @dictionary.layout.characters(key) is some([c]) { c } else { none }
}

// True if the word that the user is in has a tapped letter, with or without what's provisional.
spec fn Editor.is_in_tapped_word(self) -> Bool {
  has_tapped_letter(@word())
    or has_tapped_letter(@draft.word())
    or has_tapped_letter(@draft.rest_of_word())
}

// True if no word has been forgotten since then, the keys are the same, and with learning off so is
// the whole dictionary.
spec fn Editor.keeps_words_of(self, earlier: Editor) -> Bool {
  (every word: Text {
    if earlier.dictionary.knows(word) { @dictionary.knows(word) }
  })
    and identical(@dictionary.layout, earlier.dictionary.layout)
    and (@options.learns_words or identical(@dictionary, earlier.dictionary))
}

// The mode once the word has ended.
spec fn Editor.mode_after_word(self) -> Mode {
  if @mode is :spelling { :predictive } else { @mode }
}

// True if the dictionary knows the word's spelling. A word with no tapped letter has none, and one
// with a letter that's on no key can't be known.
internal spec fn Editor.has_learned(self, word: [Entered]) -> Bool {
  every spelling: Text {
    if is_spelling(spelling, word, @dictionary.layout)
        and @dictionary.layout.has_letters_of(spelling) {
      @dictionary.knows(spelling)
    }
  }
}

// The same for a word that has a part on either side of the cursor.
spec fn Editor.has_learned_whole(self, before: [Entered], after: [Entered]) -> Bool {
  if is_one_word(before, after) {
    @has_learned(before + after)
  } else {
    @has_learned(before) and @has_learned(after)
  }
}

// The same for all of the word that the user was in. A provisional separator divides it.
spec fn Editor.has_learned_word_of(self, earlier: Editor) -> Bool {
  if earlier.has_separator() {
    @has_learned(earlier.word()) and @has_learned(earlier.draft.rest_of_word())
  } else {
    @has_learned_whole(earlier.word(), earlier.draft.rest_of_word())
  }
}
