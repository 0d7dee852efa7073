// The editor's claims are stated with these functions, so a slip here would change both sides.

test "letters of any script count, and so do the marks that they're written with" {
  // The last three are an accent, a Thai vowel that takes no room, and a Devanagari one that does.
  c = each('a', 'Z', 'ß', 'Ж', 'ǅ', 'ก', '中', '\u{301}', '\u{e35}', '\u{93e}')
  expect is_letter(c) and is_letter_or_digit(c)
}

test "every combining mark is a letter, but for the two that follow an emoji" {
  all = List.filled_by(0x11_0000, code => code).filter_map(code => Char.of(u32(code)))
  marks = all.filter(c => unicode.category(c) is :nonspacing_mark | :spacing_mark)
  expect marks.filter(c => not is_letter(c)) == ['\u{fe0e}', '\u{fe0f}']
}

test "a digit of any script can be in a word, but isn't a letter" {
  c = each('0', '9', '٣', '७')
  expect is_letter_or_digit(c) and not is_letter(c)
}

test "no digit has a capital" {
  all = List.filled_by(0x11_0000, code => code).filter_map(code => Char.of(u32(code)))
  for c in all.filter(unicode.is_digit) { expect unicode.title_char(c) == c }
}

test "spaces, punctuation and symbols are neither letters nor digits" {
  expect not is_letter_or_digit(each(' ', '\n', '\u{a0}', '.', '\'', '’', '-', '_', '²', '€', '😀'))
}

test "white space is never part of a word, with or without a capital" {
  all = List.filled_by(0x1_0000, code => code).filter_map(code => Char.of(u32(code)))
  for c in all.filter(c => c.is_space()) {
    expect not is_letter_or_digit(c) and not is_joiner(c) and unicode.title_char(c) == c
  }
}

test "only the two apostrophes and the hyphen join the parts of a word" {
  all = List.filled_by(0x1_0000, code => code).filter_map(code => Char.of(u32(code)))
  expect all.filter(is_joiner) == ['\'', '-', '’']
}

test "a letter's cases are the same without case, and different letters aren't" {
  (a, b) = each(('a', 'A'), ('ς', 'Σ'), ('ς', 'σ'), ('ǆ', 'ǅ'), ('ı', 'I'), ('İ', 'i'))
  expect caseless(a) == caseless(b)
  expect caseless('e') != caseless('é')
}
