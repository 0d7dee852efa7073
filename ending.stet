// The editor's steps that can end a word, which is when it's learned.
part of numberpad

fn Editor.accept(edit self) {
  @commit_and_end_word()
  if not @draft.has_word_after() { @draft.break_word() }
}

fn Editor.spell(edit self) {
  proved require @displaced is :nothing

  claim @has_learned_safely(old self)
  claim if @options.learns_words and (old self).spell_ends_word() {
    @has_learned((old self).word_before())
  }

  claim if old @mode is :predictive {
    @draft.word_before_spec() == (old self).word_carried_on_by_spell(@before_cursor())
  }

  if @pending is :word(_) { @pending = :nothing } else { @commit() }
  if @mode is not :predictive { return }

  // Straight after a word, the user is mending it. After "l'" this is a new one, but not if the
  // "l'" is what's left in front of a deleted letter.
  if @digit_rule.mend is :not_mending and not @draft.ends_with_letter_or_digit() {
    @end_word_before_cursor()
    @draft.break_word()
  }

  @digit_rule.start_spelling(edit @draft)
  @mode = :spelling
}

fn Editor.switch_mode(edit self) {
  mode: Mode = if @mode is :predictive { :tapping } else { :predictive }
  @commit_and_end_word()
  @mode = mode
}

fn Editor.move(edit self, motion: Motion) {
  spec shown = (old self).shown_before_cursor()

  claim @pending is :nothing and @has_learned_safely(old self)
  claim @draft.has_moved(motion, shown, (old self).draft.after_spec())
  claim @mode == (old self).mode_after_word()
    or (@mode == old @mode and not (old self).tap_ends_spelling())
  claim if (old self).tap_ends_word() {
    not @options.learns_words or @has_learned((old self).word_before())
  } else {
    (@mode == old @mode and identical(@dictionary, old @dictionary))
      or (@mode is not :spelling and (not @options.learns_words or @has_learned_word_of(old self)))
  }

  @commit()
  if @draft.is_left_by(motion) { @end_word_on_both_sides() }
  @digit_rule.move(edit @draft, motion, @mode is :spelling)
}

fn Editor.commit_and_end_word(edit self) {
  claim @pending is :nothing and @before_cursor() == (old self).shown_before_cursor()
  claim @draft.after_spec() == (old self).draft.after_spec()
    and @draft.word_after_spec() == (old self).draft.word_after_spec()
  claim @has_learned_safely(old self) and @mode == (old self).mode_after_word()
  claim if @options.learns_words { @has_learned_word_of(old self) }

  @commit()
  @end_word_on_both_sides()
}

fn Editor.end_word_on_both_sides(edit self) {
  proved require @pending is :nothing

  claim @has_learned_safely(old self) and @mode == (old self).mode_after_word()
  claim if @options.learns_words {
    @has_learned_whole(@draft.word_before_spec(), @draft.word_after_spec())
  }

  before = @draft.word_before()
  after = @draft.word_after()
  if is_one_word(before, after) {
    @learn_and_stop_spelling(before + after)
  } else {
    @learn_and_stop_spelling(before)
    @learn_and_stop_spelling(after)
  }
}

// This leaves the user in the rest of the word.
fn Editor.end_word_before_cursor(edit self) {
  proved require @pending is :nothing

  claim @keeps_words_of(old self)
  claim if @options.learns_words { @has_learned(@draft.word_before_spec()) }

  @learn_and_stop_spelling(@draft.word_before())
}

// A word is only learned if it has a tapped letter.
fn Editor.learn_and_stop_spelling(edit self, word: [Entered]) {
  // A word that's learned during a prediction could be missing from its alternatives.
  proved require @pending is :nothing

  claim @keeps_words_of(old self) and @mode == (old self).mode_after_word()
  claim if @options.learns_words { @has_learned(word) }
  claim has_tapped_letter(word) or identical(@dictionary, old @dictionary)

  // An opened text can have letters that are on no key, and such a word could never be predicted.
  if @options.learns_words
      and spelling_of(word, @dictionary.layout) is some(spelling)
      and @dictionary.layout.has_letters_of(spelling) {
    @dictionary.learn(spelling) catch e { panic("a word from the keys can be predicted, but {e}") }
  }

  @digit_rule.note_end_of_word()
  if @mode is :spelling { @mode = :predictive }
}
