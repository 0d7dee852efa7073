// What a press and a hold are proved to do. Each promise compares the editor after the call with
// the `earlier` one, in the words of terms.stet. None of this is built.
part of numberpad

// A move never changes the text, beyond committing what was shown. What's entered or deleted
// changes it only at the cursor.
spec fn Editor.has_edited_only_at_cursor(self, earlier: Editor, button: Button) -> Bool {
  if is_move(button) {
    @committed() == earlier.shown_before_cursor() + earlier.after_cursor() and @provisional() == ""
  } else {
    @after_cursor() == earlier.after_cursor()
      and @draft.word_after_spec() == earlier.draft.word_after_spec()
      and (button is :backspace or @before_cursor().starts_with(earlier.before_cursor()))
  }
}

// What's provisional is committed whole and as it was shown, or not at all, and nothing else is.
// Backspace deletes one character, and only if there's nothing provisional to take back.
spec fn Editor.has_committed_as_shown(
  self,
  earlier: Editor,
  button: Button,
  now: Duration,
) -> Bool {
  shown = earlier.shown_before_cursor()
  match button {
    :accept | :switch_mode => @before_cursor() == shown and @provisional() == ""
    :key(key) if earlier.repeats(key, now) => @before_cursor() == earlier.before_cursor()
    :key(key) if not earlier.predicts(key, now) => @has_tapped(key, shown, now)
    :backspace if earlier.pending is :nothing =>
      @before_cursor() == without_last(earlier.before_cursor())
    :backspace => @before_cursor() == earlier.before_cursor()
    :left => @before_cursor() == without_last(shown)
    :right if earlier.after_cursor() == "" => @before_cursor() == shown
    :right => @before_cursor() != shown and without_last(@before_cursor()) == shown
    :start => @before_cursor() == ""
    :end => @after_cursor() == ""
    _ if earlier.pressed().size > 0 => @before_cursor() == earlier.before_cursor()
    else => @before_cursor() == shown
  }
}

// Another tap in time goes on to the key's next character. The timeout, or any other button but
// backspace, commits the character as it was shown.
spec fn Editor.has_followed_taps(self, earlier: Editor, button: Button, now: Duration) -> Bool {
  :tap(tap) = earlier.pending else return true
  if button == :key(tap.key) and now < tap.deadline {
    @before_cursor() == earlier.before_cursor()
      and @deadline() == now + @options.timeout
      and @pending is :tap(next)
      and next.key == tap.key
      and next.chosen == (tap.chosen + 1) % tap.cycle.size
  } else {
    button is :backspace
      or is_move(button)
      or @before_cursor().starts_with(earlier.shown_before_cursor())
  }
}

// A key adds itself to the predicted word, and backspace takes off the last one.
spec fn Editor.has_followed_prediction(
  self,
  earlier: Editor,
  button: Button,
  now: Duration,
) -> Bool {
  @pressed() == match button {
    :key(key) if earlier.predicts(key, now) => earlier.pressed() + [key]
    :backspace => earlier.pressed()[..max(earlier.pressed().size - 1, 0)]
    :next | :previous | :shift => earlier.pressed()
    :key(_) | :accept | :spell | :switch_mode | :left | :right | :start | :end => []
  }
}

// A key that commits nothing, such as another tap, changes only what's provisional.
spec fn Editor.has_waited_for_commit(self, earlier: Editor, button: Button, now: Duration) -> Bool {
  if not (button is :key(key) and earlier.commits_nothing(key, now)) { return true }
  identical(@draft, earlier.draft)
    and identical(@dictionary, earlier.dictionary)
    and @digit_rule == earlier.digit_rule
    and @mode == earlier.mode
    and @is_shifted == earlier.is_shifted
}

// Spelling turns back into prediction when its word ends, which a timeout may have done already.
spec fn Editor.has_right_mode(self, earlier: Editor, button: Button, now: Duration) -> Bool {
  match button {
    :switch_mode => @mode == if earlier.is_predictive_at(now) { :tapping } else { :predictive }
    :spell => @mode == if earlier.mode is :tapping { :tapping } else { :spelling }
    _ if earlier.mode is not :spelling => @mode == earlier.mode
    _ if earlier.press_ends_spelling(button, now) => @mode is :predictive
    :left | :right | :start | :end => @mode is not :tapping
    :key(key) if earlier.lone_key_may_end_spelling(key) => @mode is not :tapping
    else => @mode is :spelling
  }
}

spec fn Editor.has_carried_on_word(self, earlier: Editor, button: Button, now: Duration) -> Bool {
  match button {
    // The first tap of a key adds to the word if it can, and learns nothing.
    :key(key) if earlier.taps_into_word(key) is some(c) => {
      @word_before() == earlier.word_before() + [earlier.record_of(c)]
        and not @tap_ends_word()
        and identical(@dictionary, earlier.dictionary)
        and @mode == earlier.mode
    }

    // Spell carries on a word that has a letter, or has just lost one. After a number or anything
    // else, it starts anew.
    :spell if earlier.is_predictive_at(now) =>
      @draft.word_before_spec() == earlier.word_carried_on_by_spell(@before_cursor())

    // Deleting a letter leaves the rest of its word going.
    :backspace if earlier.is_after_letter() => {
      word = earlier.draft.word_before_spec()
      @draft.word_before_spec() == word[..word.size - 1] and @follows_deleted_letter()
    }
    else => true
  }
}

// A word that was spelled is learned as it ends. A move either leaves the word going, or ends it
// and learns all of it.
spec fn Editor.has_learned_ended_word(
  self,
  earlier: Editor,
  button: Button,
  now: Duration,
) -> Bool {
  has_learned_part = not @options.learns_words or @has_learned(earlier.word_before())
  has_learned_all = not @options.learns_words or @has_learned_word_of(earlier)
  (has_learned_part or not earlier.press_ends_word(button, now)) and match button {
    :accept | :switch_mode => has_learned_all
    _ if is_move(button) and not earlier.tap_ends_word() => {
      is_still_going = @mode == earlier.mode and identical(@dictionary, earlier.dictionary)
      is_still_going or (@mode is not :spelling and has_learned_all)
    }
    else => true
  }
}

// Only a key that's just been pressed can be held, and that goes back to what was shown.
spec fn Editor.is_ready_for_hold(self, earlier: Editor, button: Button) -> Bool {
  :key(key) = button else return @key_down is none
  @key_down == key
    and (@pending is :nothing
      or @without_press().shown_before_cursor() == earlier.shown_before_cursor())
}

// A held digit follows what's kept, unless the press has committed that very digit. It counts as
// tapped in the mode that the user is in, and uses up shift.
spec fn Editor.has_given_digit(self, earlier: Editor, digit: Char?, now: Duration) -> Bool {
  kept = earlier.kept_by_hold(digit, now)
  is_added = earlier.is_provisional_at(now) or last_of(kept.shown_before_cursor()) != digit
  @pending is :nothing
    and if digit is some(c) and is_added {
      @before_cursor() == kept.shown_before_cursor() + "{c}"
        and not @is_shifted
        and @word_before()
          == (if kept.tap_ends_word() { [] } else { kept.word_before() })
            + [Entered { shown: c, meant: c, source: @source() }]
    } else {
      @before_cursor() == kept.shown_before_cursor()
    }
}

// Only a space or punctuation that a hold keeps can end spelling, or teach a word.
spec fn Editor.has_ended_only_by_kept_tap(self, kept: Editor) -> Bool {
  @mode == (if kept.tap_ends_spelling() { kept.mode_after_word() } else { kept.mode })
    and (not (@options.learns_words and kept.tap_ends_word()) or @has_learned(kept.word_before()))
    and ((kept.tap_ends_word() and has_tapped_letter(kept.word_before()))
      or identical(@dictionary, kept.dictionary))
}
