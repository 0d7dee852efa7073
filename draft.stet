// The committed text, and enough of how it was entered to tell which words were spelled out.
import ./characters { is_joiner, is_letter_or_digit }
import ./last_character { last_of, split_last, undoes_adding, without_last }
import ./spelling { Entered, is_spelling, spelling_of }

pub type Draft {
  pub readonly text: Text = "",
  // Each tapped character by its byte offset, as it was before any automatic capital. It's kept for
  // the whole text, since the user can delete back into an earlier word and mend it.
  tapped: Map<Int, Char> = Map(),
  // The offsets where a new word starts even if nothing separates it from the one before.
  breaks: Set<Int> = Set(),
}
  claim every at in @breaks { @text.is_boundary(at) }

pub fn Draft.new() -> Draft { Draft {} }

pub fn Draft.add_predicted(edit self, word: Str) {
  claim @text == old @text + word and @word() == (old self).word_with(word)

  @text.add(word)
}

pub fn Draft.add_tapped(edit self, shown: Char, meant: Char) {
  claim @text == old @text + "{shown}"
  claim @word()
    == if continues(old @text, shown) {
      (old self).word() + [Entered { shown, tapped: meant }]
    } else {
      []
    }

  spec before = self
  proof undoes_adding(@text, shown)
  @tapped[@text.size] = meant
  @text.push_char(shown)
  proof later_taps_are_ignored(before.text, before.tapped, @tapped, @breaks)
}

pub fn Draft.break_word(edit self) {
  claim @text == old @text and @word().is_empty()

  @breaks.add(@text.size)
}

pub fn Draft.delete_last(edit self) {
  claim @text == without_last(old @text)

  @breaks.swap_remove(@text.size)
  (before, deleted) = split_last(@text) else return
  @text.truncate(before.size)
  @tapped.swap_remove(@text.size)

  // Deleting a space or punctuation goes back into the word before it, even if that was accepted.
  if not is_letter_or_digit(deleted) { @breaks.swap_remove(@text.size) }
}

pub fn Draft.ends_with_letter_or_digit(self) -> Bool { ends_with_letter_or_digit(@text) }

// Says whether adding this character would leave the last word unfinished.
pub fn Draft.is_continued_by(self, c: Char) -> Bool { is_in_word(@text, c) }

// Returns the word that the text ends with, if any of its letters were tapped.
pub fn Draft.spelled_word(self) -> Text? {
  claim every spelling: Text { (result == spelling) == is_spelling(spelling, @word()) }

  var rest: Str = @text, backward = List<Entered>()
  while not @breaks.has(rest.size) {
    invariant @word() == last_word(rest, @tapped, @breaks) + backward.reversed()

    (before, c) = split_last(rest) else break
    if not is_in_word(before, c) { break }
    backward.push(Entered { shown: c, tapped: @tapped.get(before.size) })
    rest = before
  }

  spelling_of(backward.reversed())
}

// The word that the text ends with. It's empty after a space, other punctuation or a break.
pub spec fn Draft.word(self) -> [Entered] { last_word(@text, @tapped, @breaks) }

// What that word would be after these predicted letters.
pub spec fn Draft.word_with(self, letters: Str) -> [Entered] {
  last_word(@text + letters, @tapped, @breaks)
}

spec fn last_word(text: [u8], tapped: Map<Int, Char>, breaks: Set<Int>) -> [Entered] {
  opaque

  decreases text.size

  c = last_of(text) else return []
  before = without_last(text)
  if breaks.has(text.size) or not continues(before, c) { return [] }
  last_word(before, tapped, breaks) + [Entered { shown: c, tapped: tapped.get(before.size) }]
}

proof fn later_taps_are_ignored(
  text: [u8],
  a: Map<Int, Char>,
  b: Map<Int, Char>,
  breaks: Set<Int>,
) {
  require every at in 0..text.size { a.get(at) == b.get(at) }
  decreases text.size

  claim last_word(text, a, breaks) == last_word(text, b, breaks)

  if text.size > 0 { later_taps_are_ignored(without_last(text), a, b, breaks) }
}

// A joiner is only part of a word if it follows a letter or a digit.
pub spec fn continues(before: [u8], c: Char) -> Bool {
  is_letter_or_digit(c)
    or (is_joiner(c) and last_of(before) is some(last) and is_letter_or_digit(last))
}

fn is_in_word(before: Str, c: Char) -> Bool {
  claim result == continues(before, c)

  is_letter_or_digit(c) or (is_joiner(c) and ends_with_letter_or_digit(before))
}

fn ends_with_letter_or_digit(text: Str) -> Bool {
  split_last(text) is some((_, last)) and is_letter_or_digit(last)
}
