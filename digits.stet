// Whether the digits in front of a word belong to it.
//
// The 3 of "3D" does, but the 10 of "10kg" is a reading. If that were learned, the user would get
// an old reading back whenever they pressed the unit's keys. So a digit in front of a word is kept
// only if it was spelled as part of that word:
//
// 1. A number from before spell is a word of its own, unless the user is mending the word that it
//    began. `DigitRule` settles that as they type, by starting a new word after the number.
// 2. The digit has to have been tapped, and has to take a press when the word is predicted.
//    `without_reading` settles that as the word is learned.
import unicode
import ./characters { is_letter, is_letter_or_digit }
import ./draft { Draft, Motion }
import ./last_character { last_of }
import ./layout { Layout }
import ./record { Entered, Source }

// Deleting the m of "2md" leaves a 2 before the cursor. That's the start of a word that's being
// mended, and not a number.
pub type Mend =
  | not_mending
  | letter_just_deleted  // In any mode. Spell would carry on this word.
  | under_way            // Only while spelling. It lasts until the word ends, or is all deleted.

// What the first rule has to remember. The editor tells it of each thing that happens to the word.
pub type DigitRule {
  pub readonly mend: Mend = :not_mending,
  // How often spelling has started. Each spelled character records this as its source, which tells
  // the digits of this spell from those of an earlier one.
  spell_count: Size = 0,
}

pub fn DigitRule.new() -> DigitRule { DigitRule {} }

// Returns the source to record for a character that's spelled now.
pub fn DigitRule.source(self) -> Source { :spelling(@spell_count) }

// Only the text before the cursor counts here, so spell between the 2 and the d of "2d" starts a
// new word.
pub fn DigitRule.start_spelling(edit self, edit draft: Draft) {
  @leave_out_number(edit draft, none)
  @spell_count += 1
}

// Notes that the text or the cursor has changed, other than by a deletion.
pub fn DigitRule.note_change(edit self, is_spelling: Bool) {
  if @mend is :letter_just_deleted {
    @mend = if is_spelling { :under_way } else { :not_mending }
  }
}

pub fn DigitRule.note_end_of_word(edit self) { @mend = :not_mending }

// Deletes the character before the cursor, which can start a mend or uncover a number.
pub fn DigitRule.delete_last(edit self, edit draft: Draft, is_spelling: Bool) {
  claim if last_of(old draft.before) is some(c) { (@mend is :letter_just_deleted) == is_letter(c) }

  is_in_spelled_word = is_spelling and draft.word_before_has(each => is_letter_or_digit(each.shown))
  @mend = match draft.delete_last() {
    some(deleted) if is_letter(deleted) => :letter_just_deleted
    none if @mend is :letter_just_deleted => :letter_just_deleted
    // Deleting the 3 of "23|nd" is a mend too, since the word has a letter.
    _ if is_in_spelled_word and (@mend is not :not_mending or draft.has_letter_after()) =>
      :under_way
    else => :not_mending
  }

  if is_spelling { @leave_out_number(edit draft, @source()) }
}

// Moves the cursor, which can pass a number.
pub fn DigitRule.move(edit self, edit draft: Draft, motion: Motion, is_spelling: Bool) {
  if draft.can_move(motion) { @note_change(is_spelling) }
  draft.move(motion)

  // A move never divides a word that has a letter. A number that wasn't tapped needn't be divided
  // either, since the second rule leaves it out.
  if is_spelling
      and draft.word_before_has(each => each.is_tapped())
      and not draft.has_letter_after() {
    @leave_out_number(edit draft, @source())
  }
}

// The first rule. Starts a new word if all of this one before the cursor is a number from before
// spell. `spelled` is the source of what's been spelled since, or none as spelling starts.
fn DigitRule.leave_out_number(self, edit draft: Draft, spelled: Source?) {
  if @mend is not :not_mending { return }
  if not draft.word_before_has(each => is_letter(each.shown) or each.source == spelled) {
    draft.break_word()
  }
}

// The second rule. Returns the word without the digits in front that aren't to be learned with it.
pub fn without_reading(word: [Entered], layout: Layout) -> [Entered] {
  claim result == without_reading_spec(word, layout)

  first_letter = word.find_where(each => is_letter(each.shown)) else return word

  // Going back from the first letter, digits are kept as far as one that wasn't tapped.
  for at, each in reverse word[..first_letter] {
    if not unicode.is_digit(each.shown) { continue }
    if not each.is_tapped() { return word[at + 1..] }

    // This one would come back with the letters' keys alone, and add itself to the user's reading.
    // So the whole number is left out.
    if layout.letter_key(each.shown) is none { return word[first_letter..] }
  }

  word
}

pub spec fn without_reading_spec(word: [Entered], layout: Layout) -> [Entered] {
  without_unpressed_digits(without_untapped_digits(word), layout)
}

// The word from after the last digit that's in front of its first letter, and wasn't tapped.
spec fn without_untapped_digits(word: [Entered]) -> [Entered] {
  first = word.find_where(each => is_letter(each.shown)) else return word
  last = word[..first].find_last_where(
    each => unicode.is_digit(each.shown) and not each.is_tapped()
  ) else return word
  word[last + 1..]
}

// The word from its first letter on, if a digit in front of that takes no press.
spec fn without_unpressed_digits(word: [Entered], layout: Layout) -> [Entered] {
  first = word.find_where(each => is_letter(each.shown)) else return word
  are_pressed = every each in word[..first] {
    if unicode.is_digit(each.shown) { layout.letter_key(each.shown) is not none }
  }

  if are_pressed { word } else { word[first..] }
}
