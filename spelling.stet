// Which word the user spelled, given how each of its characters was entered.
import unicode
import ./characters { is_joiner, is_letter }
import ./digits { without_reading, without_reading_spec }
import ./layout { Layout }
import ./record { Entered, has_tapped_letter }

// Says whether the parts on either side of the cursor make one word. Two joiners in a row divide
// it.
pub fn is_one_word(before: [Entered], after: [Entered]) -> Bool {
  claim result == is_one_word_spec(before, after)

  not (before.last() is some(last)
    and is_joiner(last.shown)
    and after.first() is some(first)
    and is_joiner(first.shown))
}

pub spec fn is_one_word_spec(before: [Entered], after: [Entered]) -> Bool {
  before.is_empty()
    or after.is_empty()
    or not is_joiner(before[before.size - 1].shown)
    or not is_joiner(after[0].shown)
}

// Returns the spelling to learn, or none if no letter of the word was tapped.
pub fn spelling_of(word: [Entered], layout: Layout) -> Text? {
  claim every spelling: Text {
    (result == spelling) == is_spelling_of(spelling, word, layout)
  }

  claim (result is not none) == has_tapped_letter(word)
  claim if result is some(spelling) { spelling.char_list().any(is_letter) }

  if not word.any(each => each.is_tapped() and is_letter(each.shown)) { return none }

  kept = without_reading(word, layout)

  // An automatic capital isn't part of a spelling, unless the user added others, as in "NASA".
  meant = kept.map(each => each.meant)
  chars = if meant.any(unicode.is_upper) { kept.map(each => each.shown) } else { meant }
  spelling = without_outer_joiners(chars)
  if not spelling.any(is_letter) { panic("a letter is still one without its capital") }
  from_chars(spelling)
}

// True if this is the spelling to learn from the word.
pub spec fn is_spelling_of(spelling: Str, word: [Entered], layout: Layout) -> Bool {
  opaque

  kept = without_reading_spec(word, layout)
  shown = kept.map(each => each.shown)
  meant = kept.map(each => each.meant)
  has_tapped_letter(word)
    and spelling.char_list()
      == without_outer_joiners_spec(if meant.any(unicode.is_upper) { shown } else { meant })
}

fn without_outer_joiners(chars: [Char]) -> [Char] {
  claim result == without_outer_joiners_spec(chars)

  first = chars.find_where(c => not is_joiner(c)) else return []
  last = chars.find_last_where(c => not is_joiner(c)) else return []
  chars[first..last + 1]
}

spec fn without_outer_joiners_spec(chars: [Char]) -> [Char] {
  first = chars.find_where(c => not is_joiner(c)) else return []
  last = chars.find_last_where(c => not is_joiner(c)) else return []
  chars[first..last + 1]
}

fn from_chars(chars: [Char]) -> Text {
  claim every text: Text { (text == result) == (text.char_list() == chars) }

  text = Text.from_chars(chars)
  prove every other: Text {
    if other.char_list() == chars { other == text }
  } by {
    utf8_back(other, text)
  }

  text
}
