// The committed text, and enough of how it was entered to tell which words were spelled out.
import ./characters { is_joiner, is_letter_or_digit }
import ./last_character { last_of, split_last, undoes_adding, without_last }
import ./spelling { Entered, has_begun, is_spelling, spelling_of }

pub type Draft {
  pub readonly text: Text = "",
  // The same text, character for character, without its automatic capitals. It's kept whole, since
  // the user can delete back into an earlier word and mend it.
  meant: Text = "",
  // The byte offsets in `text` of the characters that were tapped.
  tapped: Set<Int> = Set(),
  // The offsets where a new word starts even if nothing separates it from the one before.
  breaks: Set<Int> = Set(),
}
  claim every at in @breaks { @text.is_boundary(at) }

pub fn Draft.new() -> Draft { Draft {} }

pub fn Draft.add_predicted(edit self, shown: Str, meant: Str) {
  claim @text == old @text + shown and @word() == (old self).word_with(shown, meant)

  @text.add(shown)
  @meant.add(meant)
}

pub fn Draft.add_tapped(edit self, shown: Char, meant: Char) {
  claim @text == old @text + "{shown}"
  claim @word()
    == if continues(old @text, shown) {
      (old self).word() + [Entered { shown, meant, is_tapped: true }]
    } else {
      []
    }

  spec before = self
  proof undoes_adding(@text, shown)
  proof undoes_adding(@meant, meant)
  @tapped.add(@text.size)
  @text.push_char(shown)
  @meant.push_char(meant)
  proof later_taps_are_ignored(before.text, before.meant, before.tapped, @tapped, @breaks)
}

pub fn Draft.break_word(edit self) {
  claim @text == old @text and @word().is_empty()

  @breaks.add(@text.size)
}

pub fn Draft.delete_last(edit self) {
  claim @text == without_last(old @text)

  @breaks.swap_remove(@text.size)
  (before, deleted) = split_last(@text) else return
  @text.truncate(before.size)
  _ = @meant.pop()
  @tapped.swap_remove(@text.size)

  // Deleting a space or punctuation goes back into the word before it, even if that was accepted.
  if not is_letter_or_digit(deleted) { @breaks.swap_remove(@text.size) }
}

pub fn Draft.ends_with_letter_or_digit(self) -> Bool { ends_with_letter_or_digit(@text) }

// Says whether adding this character would leave the last word unfinished.
pub fn Draft.is_continued_by(self, c: Char) -> Bool { is_in_word(@text, c) }

// Says whether adding this character would end the last word. White space always does, but other
// marks only once the word has a letter or a digit, since until then they may be opening it.
pub fn Draft.is_ended_by(self, c: Char) -> Bool {
  claim result == (not continues(@text, c) and (c.is_space() or has_begun(@word())))

  not @is_continued_by(c) and (c.is_space() or @word_has(is_letter_or_digit))
}

// Says whether the word that the text ends with has a character of this kind.
pub fn Draft.word_has(self, is_wanted: fn(Char) -> Bool) -> Bool {
  claim result == @word().any(each => is_wanted(each.shown))

  var rest: Str = @text
  spec var meant_rest: [u8] = @meant
  while not @breaks.has(rest.size) {
    invariant @word().any(each => is_wanted(each.shown))
      == last_word(rest, meant_rest, @tapped, @breaks).any(each => is_wanted(each.shown))

    (before, c) = split_last(rest) else break
    if not is_in_word(before, c) { break }
    if is_wanted(c) { return true }
    rest = before
    spec meant_rest = without_last(meant_rest)
  }

  false
}

// Returns the word that the text ends with, if any of its letters were tapped.
pub fn Draft.spelled_word(self) -> Text? {
  claim every spelling: Text { (result == spelling) == is_spelling(spelling, @word()) }

  var rest: Str = @text, meant_rest: Str = @meant, backward = List<Entered>()
  while not @breaks.has(rest.size) {
    invariant @word() == last_word(rest, meant_rest, @tapped, @breaks) + backward.reversed()

    (before, c) = split_last(rest) else break
    if not is_in_word(before, c) { break }
    (meant_before, meant) = split_last(meant_rest) else panic("a capital replaces one character")
    backward.push(Entered { shown: c, meant, is_tapped: @tapped.has(before.size) })
    rest = before
    meant_rest = meant_before
  }

  spelling_of(backward.reversed())
}

// The word that the text ends with. It's empty after a space, other punctuation or a break.
pub spec fn Draft.word(self) -> [Entered] { last_word(@text, @meant, @tapped, @breaks) }

// What that word would be after these predicted letters.
pub spec fn Draft.word_with(self, shown: Str, meant: Str) -> [Entered] {
  last_word(@text + shown, @meant + meant, @tapped, @breaks)
}

spec fn last_word(text: [u8], meant: [u8], tapped: Set<Int>, breaks: Set<Int>) -> [Entered] {
  opaque

  decreases text.size

  c = last_of(text) else return []
  before = without_last(text)
  if breaks.has(text.size) or not continues(before, c) { return [] }
  last = Entered { shown: c, meant: last_of(meant) else c, is_tapped: tapped.has(before.size) }
  last_word(before, without_last(meant), tapped, breaks) + [last]
}

proof fn later_taps_are_ignored(
  text: [u8],
  meant: [u8],
  a: Set<Int>,
  b: Set<Int>,
  breaks: Set<Int>,
) {
  require every at in 0..text.size { a.has(at) == b.has(at) }
  decreases text.size

  claim last_word(text, meant, a, breaks) == last_word(text, meant, b, breaks)

  if text.size > 0 {
    later_taps_are_ignored(without_last(text), without_last(meant), a, b, breaks)
  }
}

// A joiner is only part of a word if it follows a letter or a digit.
pub spec fn continues(before: [u8], c: Char) -> Bool {
  is_letter_or_digit(c)
    or (is_joiner(c) and last_of(before) is some(last) and is_letter_or_digit(last))
}

fn is_in_word(before: Str, c: Char) -> Bool {
  claim result == continues(before, c)

  is_letter_or_digit(c) or (is_joiner(c) and ends_with_letter_or_digit(before))
}

fn ends_with_letter_or_digit(text: Str) -> Bool {
  split_last(text) is some((_, last)) and is_letter_or_digit(last)
}
