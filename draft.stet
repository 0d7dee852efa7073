// The committed text and its cursor, and enough of how the text was entered to tell which words
// were spelled out.
part proofs/draft

import ./characters { is_joiner, is_letter, is_letter_or_digit }
import ./last_character { last_of, split_last, undoes_adding, without_last }
import ./record { Entered, has_begun, text_of, untapped }
import ./spelling { is_one_word }

pub type Motion = left | right | start | end

pub type Draft {
  // The text before the cursor.
  pub readonly before: Text = "",
  // The same text, character for character. It's kept whole, since the user can delete back into an
  // earlier word and mend it.
  behind: List<Entered> = [],
  // The characters after the cursor, last first, so that each step of the cursor is a pop and a
  // push.
  ahead: List<Entered> = [],
  // A break keeps two words apart that have nothing between them. If the user accepts "a" and goes
  // straight on to spell "b", the text is "ab", but it's "b" that's learned. Each break is given by
  // the number of characters before it.
  breaks: Set<Int> = Set(),
  // The same after the cursor, counted from the end of the text so that an edit doesn't shift them.
  breaks_ahead: Set<Int> = Set(),
}
  claim @before == text_of(@behind)
  claim every at in @breaks { at <= @behind.size }

pub fn Draft.new(text: Str = "") -> Draft {
  claim result.before == text and result.after_spec() == "" and result.word_after_spec().is_empty()

  Draft { before: text, behind: untapped(text, text, :opened) }
}

// Returns the text after the cursor.
pub fn Draft.after(self) -> Text {
  claim result == @after_spec()

  var text = ""
  for at, each in reverse @ahead {
    invariant text + text_from_end(@ahead[..at]) == @after_spec()

    text.push_char(each.shown)
  }

  text
}

pub spec fn Draft.after_spec(self) -> [u8] { text_from_end(@ahead) }

spec fn text_from_end(ahead: [Entered]) -> [u8] {
  opaque

  claim result.is_empty() == ahead.is_empty()

  first = ahead.last() else return []
  "{first.shown}" + text_from_end(ahead[..ahead.size - 1])
}

pub fn Draft.add_predicted(edit self, shown: Str, meant: Str) {
  claim @before == old @before + shown
    and @word_before_spec() == (old self).word_before_with(shown, meant)

  @before.add(shown)
  @behind.append(untapped(shown, meant, :predictive))
}

pub fn Draft.add(edit self, added: Entered) {
  claim @before == old @before + "{added.shown}"
  claim @word_before_spec()
    == if continues(old @before, added.shown) {
      (old self).word_before_spec() + [added]
    } else {
      []
    }

  proof ends_alike(@behind)
  @before.push_char(added.shown)
  @behind.push(added)
}

// Starts a new word at the cursor.
pub fn Draft.break_word(edit self) {
  claim @before == old @before and @word_before_spec().is_empty()

  // A break that isn't needed could divide a word that's later entered around it.
  if @word_before_has(_ => true) { @breaks.add(@behind.size) }
}

// Returns the character that was deleted, or none at the start of the text.
pub fn Draft.delete_last(edit self) -> Char? {
  claim @before == without_last(old @before) and result == last_of(old @before)
  claim if (old self).word_before_spec().last() is some(last) and is_letter(last.shown) {
    result == last.shown and @word_before_spec() + [last] == (old self).word_before_spec()
  }

  was_broken = @breaks.swap_remove(@behind.size)
  deleted = try @pop()
  if not is_letter_or_digit(deleted.shown) {
    // Deleting a space or punctuation goes back into the word before it, even if that was accepted.
    @breaks.swap_remove(@behind.size)
  } else if was_broken and @has_word_after() {
    // What's left of two words that touched is still two.
    @break_word()
  }

  deleted.shown
}

pub fn Draft.can_move(self, motion: Motion) -> Bool { @steps(motion) != 0 }

pub fn Draft.move(edit self, motion: Motion) {
  claim @has_moved(motion, old @before, (old self).after_spec())

  steps = @steps(motion)
  for done in 0..steps.abs() {
    invariant @before + @after_spec() == old @before + (old self).after_spec()
    invariant @behind.size == old @behind.size + (if steps < 0 { -done } else { done })
    invariant if done == 0 { @before == old @before }
    invariant if done == 1 and steps < 0 { @before == without_last(old @before) }
    invariant if done == 1 and steps > 0 {
      @before != old @before and without_last(@before) == old @before
    }

    if steps < 0 { @step_left() } else { @step_right() }
  }
}

// True if the text is still these two parts, and the cursor has made this motion from between them.
pub spec fn Draft.has_moved(self, motion: Motion, before: [u8], after: [u8]) -> Bool {
  @before + @after_spec() == before + after and match motion {
    :left => @before == without_last(before)
    :right if after.is_empty() => @before == before
    :right => @before != before and without_last(@before) == before
    :start => @before == ""
    :end => @after_spec() == ""
  }
}

// Says whether a motion would take the cursor out of its word.
pub fn Draft.is_left_by(self, motion: Motion) -> Bool {
  steps = @steps(motion)
  if steps == 0 { return false }
  before = @word_before()
  after = @word_after()
  if not is_one_word(before, after) { return true }

  // Where two words touch, the cursor is in the second, unless that starts with a joiner.
  if steps == -before.size { return is_joiner(before[0].shown) }
  if steps == after.size {
    return starts_with_letter_or_digit(@ahead[..@ahead.size - steps])
  }

  not (-before.size < steps < after.size)
}

// Returns how many characters a motion passes, which is negative for one to the left.
fn Draft.steps(self, motion: Motion) -> Int {
  match motion {
    :left => -min(1, @behind.size)
    :right => min(1, @ahead.size)
    :start => -@behind.size
    :end => @ahead.size
  }
}

// A step that leaves a break puts it in the set for the side that it's now on. One that lands on a
// break has to choose which of the two words the cursor is in, say for an accepted "a".
// - At "a|b" it's in the second, since a letter or a digit is the start of a word to edit.
// - At "a| b" or "a|-b" no word starts, so it's back in the "a", which the user can add to. The
//   break is then ahead, where it keeps the "-b" from becoming part of that word.
fn Draft.step_left(edit self) {
  claim @before + @after_spec() == old @before + (old self).after_spec()
  claim @before == without_last(old @before)
  claim @behind.size == old @behind.size - 1 and @ahead.size == old @ahead.size + 1

  @put_break_ahead()
  @ahead.push(@pop() else panic("a motion stops at the start"))
  if not starts_with_letter_or_digit(@ahead) { @put_break_ahead() }
}

fn Draft.step_right(edit self) {
  claim @before + @after_spec() == old @before + (old self).after_spec()
  claim @before != old @before and without_last(@before) == old @before
  claim @behind.size == old @behind.size + 1 and @ahead.size == old @ahead.size - 1

  @put_break_behind()
  @add(@ahead.pop() else panic("a motion stops at the end"))
  if starts_with_letter_or_digit(@ahead) { @put_break_behind() }
}

// If there's a break at the cursor, this leaves the cursor in the word before it.
fn Draft.put_break_ahead(edit self) {
  if @breaks.swap_remove(@behind.size) { @breaks_ahead.add(@ahead.size) }
}

// If there's a break at the cursor, this leaves the cursor in the word after it.
fn Draft.put_break_behind(edit self) {
  if @breaks_ahead.swap_remove(@ahead.size) { @breaks.add(@behind.size) }
}

fn Draft.pop(edit self) -> Entered? {
  proved require not @breaks.has(@behind.size)

  claim @before == without_last(old @before) and result == (old @behind).last()
  claim if result is some(last) {
    old @before == @before + "{last.shown}" and old @behind == @behind + [last]
  }

  (rest, _) = try split_last(@before)
  @before.truncate(rest.size)
  @behind.pop()
}

pub fn Draft.ends_with(self, c: Char) -> Bool {
  claim result == (last_of(@before) == c)

  @behind.last()?.shown == c
}

pub fn Draft.ends_with_letter_or_digit(self) -> Bool {
  claim result == (last_of(@before) is some(last) and is_letter_or_digit(last))

  ends_with_letter_or_digit(@behind)
}

// Says whether adding this character would leave the word unfinished.
pub fn Draft.is_continued_by(self, c: Char) -> Bool {
  claim result == continues(@before, c)

  is_in_word(@behind, c)
}

pub spec fn continues(before: [u8], c: Char) -> Bool { is_in_word_spec(last_of(before), c) }

// Says whether adding this character would end the word. White space always does, but other
// marks only once the word has a letter or a digit, since until then they may be opening it.
pub fn Draft.is_ended_by(self, c: Char) -> Bool {
  claim result == (not continues(@before, c) and (c.is_space() or has_begun(@word_before_spec())))

  not @is_continued_by(c)
    and (c.is_space() or @word_before_has(each => is_letter_or_digit(each.shown)))
}

// Says whether the word before the cursor has a character of this kind.
pub fn Draft.word_before_has(self, is_wanted: fn(Entered) -> Bool) -> Bool {
  claim result == @word_before_spec().any(each => is_wanted(each))

  for at, each in reverse @behind {
    invariant @word_before_spec().any(one => is_wanted(one))
      == last_word(@behind[..at], @breaks).any(one => is_wanted(one))

    if @breaks.has(at + 1) or not is_in_word(@behind[..at], each.shown) { break }
    if is_wanted(each) { return true }
  }

  false
}

// Says whether the word has a letter or a digit after the cursor.
pub fn Draft.has_word_after(self) -> Bool {
  @word_after().any(each => is_letter_or_digit(each.shown))
}

pub fn Draft.has_letter_after(self) -> Bool { @word_after().any(each => is_letter(each.shown)) }

// Returns the part of the word that's before the cursor. That's empty after a space, other
// punctuation or a break.
pub fn Draft.word_before(self) -> List<Entered> {
  claim result == @word_before_spec()

  for at, each in reverse @behind {
    invariant @word_before_spec() == last_word(@behind[..at], @breaks) + @behind[at..]

    if @breaks.has(at + 1) or not is_in_word(@behind[..at], each.shown) { return @behind[at + 1..] }
  }

  @behind
}

pub spec fn Draft.word_before_spec(self) -> [Entered] { last_word(@behind, @breaks) }

// What that word would be after these predicted letters.
pub spec fn Draft.word_before_with(self, shown: Str, meant: Str) -> [Entered] {
  last_word(@behind + untapped(shown, meant, :predictive), @breaks)
}

spec fn last_word(entered: [Entered], breaks: Set<Int>) -> [Entered] {
  opaque

  last = entered.last() else return []
  before = entered[..entered.size - 1]
  if breaks.has(entered.size) or not is_in_word_spec(before.last()?.shown, last.shown) { return [] }
  last_word(before, breaks) + [last]
}

// Returns the part of the word that's after the cursor. That can start with a joiner whatever comes
// before it, or a space that's put in front of the "'t" of "don't" would leave that in no word.
pub fn Draft.word_after(self) -> List<Entered> {
  claim result == @word_after_spec()

  var word = List<Entered>(), takes_joiner = true
  for at, each in reverse @ahead {
    invariant @word_after_spec() == word + first_word(@ahead[..at], @breaks_ahead, takes_joiner)

    if @breaks_ahead.has(at + 1) { break }
    if not (is_letter_or_digit(each.shown) or (takes_joiner and is_joiner(each.shown))) { break }
    word.push(each)
    takes_joiner = is_letter_or_digit(each.shown)
  }

  word
}

pub spec fn Draft.word_after_spec(self) -> [Entered] { first_word(@ahead, @breaks_ahead, true) }

spec fn first_word(ahead: [Entered], breaks: Set<Int>, takes_joiner: Bool) -> [Entered] {
  opaque

  first = ahead.last() else return []
  if breaks.has(ahead.size) { return [] }
  if not (is_letter_or_digit(first.shown) or (takes_joiner and is_joiner(first.shown))) {
    return []
  }

  [first] + first_word(ahead[..ahead.size - 1], breaks, is_letter_or_digit(first.shown))
}

// A joiner is only part of a word if it follows a letter or a digit.
fn is_in_word(before: [Entered], c: Char) -> Bool {
  claim result == is_in_word_spec(before.last()?.shown, c)

  is_letter_or_digit(c) or (is_joiner(c) and ends_with_letter_or_digit(before))
}

spec fn is_in_word_spec(previous: Char?, c: Char) -> Bool {
  is_letter_or_digit(c) or (is_joiner(c) and previous is some(last) and is_letter_or_digit(last))
}

fn ends_with_letter_or_digit(entered: [Entered]) -> Bool {
  entered.last() is some(last) and is_letter_or_digit(last.shown)
}

// What's ahead is kept last first, so it starts at the end of its list.
fn starts_with_letter_or_digit(ahead: [Entered]) -> Bool { ends_with_letter_or_digit(ahead) }
