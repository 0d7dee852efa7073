import ./characters { caseless, is_letter }

test "a sentence starts the text, a line, or after a stop and a space" {
  before = each("", "  ", "\"", "Hi. ", "Hi?!  ", "Hi\n", "\"Hi.\" ", "Hi. (", "Hola. ¿", "3. ")
  expect starts_sentence(before)
}

test "nothing else starts one" {
  expect not starts_sentence(
    each("Hi", "Hi ", "Hi, ", "3.", "example.", "etc., ", "Hi .", "Hi. 5 ")
  )
}

expect capitalized("élan") == "Élan"
expect capitalized("'tis") == "'Tis"
expect capitalized("2nd") == "2nd"
expect capitalized("iPhone") == "iPhone"
expect capitalized("") == ""

test "a capital is on the same key, is still a letter, and is its own capital" {
  // Unicode has cases only in its first two planes.
  for code in 0..0x2_0000 {
    c = Char.of(u32(code)) else continue
    expect caseless(unicode.title_char(c)) == caseless(c)
    expect is_letter(unicode.title_char(c)) == is_letter(c)
    expect capitalized(capitalized("{c}a")) == capitalized("{c}a")
  }
}
