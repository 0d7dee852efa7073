// The editor's steps that make something provisional, change it, take it back or commit it.
part of numberpad

fn Editor.press_key(edit self, key: KeyCode, now: Duration) {
  proved require not @is_due(now) and @displaced is :nothing

  claim if @options.learns_words and (old self).press_ends_word(:key(key), now) {
    @has_learned((old self).word_before())
  }

  claim @has_learned_safely(old self)

  @key_down = key
  deadline = now + @options.timeout
  if edit @pending is :tap(tap) and tap.key == key {
    @displaced = :tap(tap)
    tap.repeat(deadline)
    return
  }

  has_letters = @dictionary.layout.first_letter(key) is not none
  if has_letters and @pending is :word(prediction) {
    keys = prediction.keys + [key]
    earlier = replace(edit @pending, :nothing)
    @predict(keys)
    @displaced = earlier
    return
  }

  @commit()
  if has_letters and @mode is :predictive { @predict([key]) } else { @start_tap(key, deadline) }
}

fn Editor.start_tap(edit self, key: KeyCode, deadline: Duration) {
  proved require @displaced is :nothing
  proved require @mode is not :predictive or @dictionary.layout.first_letter(key) is none

  cycle = @dictionary.layout.characters(key) else panic("press has checked the key")
  @pending = :tap(Tap.new(key, cycle, deadline))

  // With nothing to cycle through, a second tap has to be a second character.
  if cycle.size == 1 { @commit() }
}

fn Editor.predict(edit self, take keys: List<KeyCode>) {
  proved require @mode is :predictive and keys.size > 0 and @displaced is :nothing

  @pending = :word(Prediction.new(@dictionary, keys, @is_capital()))
}

fn Editor.forget_key(edit self) { (@key_down, @displaced) = (none, :nothing) }

fn Editor.give_digit(edit self, digit: Char) {
  @key_down = none

  // A press always enters something, so with nothing provisional, that's the last character. It's
  // too late to take it back, and it may be the digit itself.
  if @pending is :nothing and @draft.ends_with(digit) { return }

  @pending = replace(edit @displaced, :nothing)
  @commit()
  @draft.add(Entered { shown: digit, meant: digit, source: @source() })
  @digit_rule.note_change(@mode is :spelling)
  @is_shifted = false
}

fn Editor.backspace(edit self) {
  proved require @displaced is :nothing

  match @pending {
    :nothing => @digit_rule.delete_last(edit @draft, @mode is :spelling)
    :word(prediction) if prediction.keys.size > 1 => {
      @predict(prediction.keys[..prediction.keys.size - 1])
    }
    :word(_) | :tap(_) => @pending = :nothing
  }
}

fn Editor.shift(edit self) {
  proved require @displaced is :nothing

  if @pending is :tap(_) { @commit() }
  gets_capital = not @is_capital()
  @is_shifted = not @is_shifted
  if edit @pending is :word(prediction) { prediction.set_capital(@dictionary, gets_capital) }
}

// Moves what's provisional into the text. A space or punctuation ends the word before it.
fn Editor.commit(edit self) {
  claim @pending is :nothing and @before_cursor() == (old self).shown_before_cursor()
  claim @keeps_words_of(old self)
  claim @draft.word_after_spec() == (old self).draft.word_after_spec()
    and @draft.after_spec() == (old self).draft.after_spec()
  claim (@digit_rule.mend is :letter_just_deleted)
    == (old @digit_rule.mend is :letter_just_deleted and old @pending is :nothing)
  claim has_tapped_letter((old self).word_before()) or identical(@dictionary, old @dictionary)
  claim if (old self).tap_ends_word() {
    @draft.word_before_spec().is_empty()
      and @mode
        == (if (old self).tap_ends_spelling() { (old self).mode_after_word() } else { old @mode })
      and (not @options.learns_words or @has_learned((old self).word_before()))
  } else {
    @draft.word_before_spec() == (old self).word_before()
      and @mode == old @mode
      and identical(@dictionary, old @dictionary)
  }

  @displaced = :nothing
  match replace(edit @pending, :nothing) {
    :nothing => return
    :word(prediction) => @draft.add_predicted(prediction.word(), @meant_word(prediction))
    :tap(tap) => {
      tapped = @record_of(tap.character())
      if @draft.is_ended_by(tapped.shown) { @end_word_before_cursor() }
      @draft.add(tapped)
    }
  }

  @digit_rule.note_change(@mode is :spelling)
  @is_shifted = false
}

fn Editor.in_case(self, c: Char) -> Char {
  if @is_capital() { unicode.title_char(c) } else { c }
}

fn Editor.source(self) -> Source {
  match @mode {
    :predictive => :predictive
    :tapping => :tapping
    :spelling => @digit_rule.source()
  }
}

// Returns the record that a tapped character would get if it were committed now.
internal fn Editor.record_of(self, c: Char) -> Entered {
  shown = @in_case(c)
  Entered { shown, meant: if @is_shifted { shown } else { c }, source: @source() }
}

// Returns the predicted word without any automatic capital. One that came from shift stays.
fn Editor.meant_word(self, prediction: Prediction) -> Text {
  is_automatic = @is_capital() and not @is_shifted
  if is_automatic { prediction.word_without_capital(@dictionary) } else { prediction.word() }
}
