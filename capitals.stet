// Where a capital belongs, and how a word takes one.
import unicode
import ./characters { is_letter_or_digit }

// Says whether what comes after this text would be the first word of a sentence. A full stop needs
// a space after it, so that "3.5" and "example.com" carry on.
pub fn starts_sentence(before: Str) -> Bool {
  var rest = before, has_space = false
  while rest.next_back() is some(c) {
    if is_letter_or_digit(c) or c is ',' | ';' | ':' { return false }
    if c == '\n' or (has_space and ends_sentence(c)) { return true }
    if c.is_space() { has_space = true }
  }

  true
}

fn ends_sentence(c: Char) -> Bool { c is '.' | '?' | '!' }

// A word that has capitals of its own, such as "iPhone", keeps its spelling.
pub fn capitalized(word: Str) -> Text {
  var letters = word.char_list()
  if not letters.any(unicode.is_upper) and letters.find_where(is_letter_or_digit) is some(first) {
    letters[first] = unicode.title_char(letters[first])
  }

  Text.from_chars(letters)
}
