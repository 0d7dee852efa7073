test "a phone has the usual keys" {
  phone = Layout.phone()
  usual = [" 0", ".,?!'-1", "abc2", "def3", "ghi4", "jkl5", "mno6", "pqrs7", "tuv8", "wxyz9"]
  for key, characters in usual {
    expect phone.characters(key) is some(cycle) and cycle == characters.char_list()
  }
}

test "each of a phone's keys has its own digit" {
  key = each(0..=9)
  expect Layout.phone().digit(key) is some(digit) and "{digit}" == "{key}"
}

test "a key's digit is the first among its characters, in any script" {
  layout = Layout.new([(1, "ab"), (2, "c87"), (3, "²٣3")])
  expect layout.digit(2) == '8' and layout.digit(3) == '٣'
  expect layout.digit(each(1, 77)) is none
}

test "a word takes one press for each letter, whatever its case" {
  phone = Layout.phone()
  expect phone.keys_of("hello") == [4, 3, 5, 5, 6]
  expect phone.keys_of("HeLLo") == [4, 3, 5, 5, 6]
  expect phone.keys_of("mp3") == [6, 7, 3]
}

test "what isn't on a key with letters takes no press" {
  phone = Layout.phone()
  expect phone.keys_of("don't") == [3, 6, 6, 8]
  expect phone.keys_of("AT&T") == [2, 8, 8]
  expect phone.keys_of("pump1") == [7, 8, 6, 7]
}

test "keys can have any codes, and Greek, Cyrillic or Turkish letters" {
  layout = Layout.new([(-7, "αβσς"), (4000, "ЖЯ"), (3, "iı")])
  expect layout.keys_of("Σαςжİı") == [-7, -7, -7, 4000, 3, 3]
  expect layout.characters(4000) is some(cycle) and cycle == ['Ж', 'Я']
  expect layout.characters(5) is none
}

test "a key may have both cases of a letter" {
  expect Layout.new([(1, "abAB")]).keys_of("aB") == [1, 1]
}

test "a layout that's unclear is refused" {
  expect Layout.new([(1, "")]) fails :empty_key(1)
  expect Layout.new([(1, "a"), (1, "b")]) fails :repeated_key(1)
  expect Layout.new([(1, "aba")]) fails :repeated_character('a')
  expect Layout.new([(1, "ab"), (2, "cB")]) fails :repeated_character('B')
  expect Layout.new([(1, "."), (2, "a.")]) fails :repeated_character('.')
}

test "a refusal names the key or the character" {
  expect "{LayoutError.empty_key(1)}" == "key 1 has no characters"
  expect "{LayoutError.repeated_key(1)}" == "key 1 is listed twice"
  expect "{LayoutError.repeated_character('a')}" == "'a' is assigned twice"
}
