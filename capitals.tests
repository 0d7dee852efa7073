import ./characters { caseless, is_letter }

test "a sentence starts the text, a line, or after a stop and a space" {
  before = each("", "  ", "\"", "Hi. ", "Hi?!  ", "Hi\n", "\"Hi.\" ", "Hi. (", "Hola. ¿", "3. ")
  expect starts_sentence(before)
}

test "no sentence starts after a word, a comma, or a stop with no space" {
  expect not starts_sentence(
    each("Hi", "Hi ", "Hi, ", "3.", "example.", "etc., ", "Hi .", "Hi. 5 ")
  )
}

test "each stop ends a sentence by itself, before any kind of space" {
  expect starts_sentence("Hi" + each(".", "?", "!") + each(" ", "\t", "\u{a0}"))
}

test "in ASCII, only a stop or a new line ends a sentence" {
  c = Char(u8(each(0..128)))
  expect starts_sentence("Hi{c} ") == (c is '.' | '?' | '!' | '\n')
}

test "a comma, a semicolon or a colon carries the sentence on after a stop" {
  c = Char(u8(each(0..128)))
  is_word = c is 'a'..='z' | 'A'..='Z' | '0'..='9'
  expect starts_sentence("etc.{c} ") == not (is_word or c is ',' | ';' | ':')
}

expect capitalized("élan") == "Élan"
expect capitalized("'tis") == "'Tis"
expect capitalized("2nd") == "2nd"
expect capitalized("iPhone") == "iPhone"
expect capitalized("мГц") == "мГц"
expect capitalized("") == ""

test "a capital is on the same key, is still a letter, and is its own capital" {
  // Unicode has cases only in its first two planes.
  for code in 0..0x2_0000 {
    c = Char.of(u32(code)) else continue
    expect caseless(unicode.title_char(c)) == caseless(c)
    expect is_letter(unicode.title_char(c)) == is_letter(c)
    expect capitalized(capitalized("{c}a")) == capitalized("{c}a")
  }
}
