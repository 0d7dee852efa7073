// The committed text, and enough of how it was entered to tell which words were spelled out.
import unicode
import ./characters { is_joiner, is_letter, is_letter_or_digit }
import ./last_character { split_last, without_last }

pub type Draft {
  pub readonly text: Text = "",
  // Each tapped character by its byte offset, as it was before any automatic capital. It's kept for
  // the whole text, since the user can delete back into an earlier word and mend it.
  tapped: Map<Int, Char> = Map(),
  // The offsets where a new word starts even if nothing separates it from the one before.
  breaks: Set<Int> = Set(),
}

pub fn Draft.new() -> Draft { Draft {} }

pub fn Draft.add_predicted(edit self, word: Str) { @text.add(word) }

pub fn Draft.add_tapped(edit self, shown: Char, meant: Char) {
  @tapped[@text.size] = meant
  @text.push_char(shown)
}

pub fn Draft.break_word(edit self) { @breaks.add(@text.size) }

pub fn Draft.delete_last(edit self) {
  claim @text == without_last(old @text)

  @breaks.swap_remove(@text.size)
  (before, _) = split_last(@text) else return
  @text.truncate(before.size)
  @tapped.swap_remove(@text.size)
}

pub fn Draft.ends_with_letter_or_digit(self) -> Bool { ends_with_letter_or_digit(@text) }

// Says whether adding this character would leave the last word unfinished.
pub fn Draft.is_continued_by(self, c: Char) -> Bool { is_in_word(@text, c) }

// Returns the word that the text ends with, if any of its letters were tapped.
pub fn Draft.spelled_word(self) -> Text? {
  start = @word_start()
  var meant = "", has_tapped_letter = false
  for (offset, c) in unicode.char_indices(@text[start..]) {
    tapped = @tapped.get(start + offset)
    meant.push_char(tapped else c)
    if tapped is not none and is_letter(c) { has_tapped_letter = true }
  }

  if not has_tapped_letter { return none }

  // An automatic capital isn't part of a spelling, unless the user added others, as in "NASA".
  spelling: Str = if meant.char_list().any(unicode.is_upper) { @text[start..] } else { meant }
  unicode.trim_where(spelling, is_joiner)
}

fn Draft.word_start(self) -> Size {
  var rest: Str = @text
  while not @breaks.has(rest.size) {
    var before = rest
    c = before.next_back() else break
    if not is_in_word(before, c) { break }
    rest = before
  }

  rest.size
}

fn is_in_word(before: Str, c: Char) -> Bool {
  is_letter_or_digit(c) or (is_joiner(c) and ends_with_letter_or_digit(before))
}

fn ends_with_letter_or_digit(text: Str) -> Bool {
  var rest = text
  rest.next_back() is some(last) and is_letter_or_digit(last)
}
