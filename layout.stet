// Which characters are on which key.
import unicode
import ./characters { caseless, is_letter }

// The caller's own number for a key, such as the digit on it or a remote control's code.
pub type KeyCode = Int

// A key's characters, in the order that tapping goes through them.
pub type Cycle = List<Char> where it.size > 0

pub type LayoutError = empty_key(KeyCode) | repeated_key(KeyCode) | repeated_character(Char)

LayoutError is Shown {
  fn text(self) -> Text {
    match self {
      :empty_key(key) => "key {key} has no characters"
      :repeated_key(key) => "key {key} is listed twice"
      :repeated_character(c) => "'{c}' is assigned twice"
    }
  }
}

pub type Layout {
  cycles: Map<KeyCode, Cycle>,
  // The key of each caseless character, but only for the keys that have letters.
  letter_keys: Map<Char, KeyCode>,
}
  claim every c, key in @letter_keys { is_on(@cycles, key, c) }
  claim are_predicted(@cycles, @letter_keys)

// True if the key has letters, and has this character in some case.
spec fn is_on(cycles: Map<KeyCode, Cycle>, key: KeyCode, c: Char) -> Bool {
  cycles.get(key) is some(cycle) and has_caseless(cycle, c) and cycle.any(is_letter)
}

// True if each character of a key with letters is predicted by the key that it's tapped on.
spec fn are_predicted(cycles: Map<KeyCode, Cycle>, letter_keys: Map<Char, KeyCode>) -> Bool {
  every key, cycle in cycles {
    if cycle.any(is_letter) {
      every c in cycle { letter_keys.get(caseless(c)) == key }
    }
  }
}

spec fn has_caseless(cycle: [Char], c: Char) -> Bool {
  any each in cycle { caseless(each) == c }
}

// Takes each key's code and its characters, as in `[(2, "abc"), (3, "def")]`.
pub fn Layout.new(keys: [(KeyCode, Str)]) -> Layout fails LayoutError {
  // The layout has just the keys that it was given, each with its characters in their order.
  claim if succeeds {
    every (key, characters) in keys {
      result.characters(key) is some(cycle) and cycle == characters.char_list()
    }
  }

  claim if succeeds {
    every key: KeyCode {
      if result.characters(key) is not none { keys.any(given => given.0 == key) }
    }
  }

  var cycles = Map<KeyCode, Cycle>(), letter_keys = Map<Char, KeyCode>()
  var owners = Map<Char, KeyCode>()
  for done, (key, characters) in keys {
    invariant every (given, listed) in keys[..done] {
      cycles.get(given) is some(cycle) and cycle == listed.char_list()
    }

    invariant every known, _ in cycles { keys[..done].any(given => given.0 == known) }
    invariant every c, owner in letter_keys { owners.get(c) == owner and is_on(cycles, owner, c) }
    invariant are_predicted(cycles, letter_keys)

    if cycles.has(key) { fail :repeated_key(key) }
    cycle = Cycle.of(characters.char_list()) else fail :empty_key(key)
    has_letters = cycle.any(is_letter)
    for at, c in cycle {
      invariant every each, owner in letter_keys {
        owners.get(each) == owner
          and (is_on(cycles, owner, each)
            or (owner == key and has_letters and has_caseless(cycle, each)))
      }

      invariant are_predicted(cycles, letter_keys)
      invariant if has_letters {
        every each in cycle[..at] { letter_keys.get(caseless(each)) == key }
      }

      // A letter on two keys would give a word two sets of keys, even if their cases differed.
      is_on_another_key = owners.put(caseless(c), key) is some(owner) and owner != key
      if is_on_another_key or cycle[..at].has(c) { fail :repeated_character(c) }
      if has_letters { letter_keys[caseless(c)] = key }
    }

    cycles[key] = cycle
  }

  Layout { cycles, letter_keys }
}

// A telephone's keys, with punctuation on 1 and the space on 0.
pub fn Layout.phone() -> Layout {
  Layout.new([
    (1, ".,?!'-1"),
    (2, "abc2"),
    (3, "def3"),
    (4, "ghi4"),
    (5, "jkl5"),
    (6, "mno6"),
    (7, "pqrs7"),
    (8, "tuv8"),
    (9, "wxyz9"),
    (0, " 0"),
  ]) catch _ {
    panic("the phone's layout is valid")
  }
}

// Returns none if the layout has no such key.
pub fn Layout.characters(self, key: KeyCode) -> read Cycle? { @cycles.get(key) }

// Returns none for a key that has no letters, such as the space or the punctuation.
pub fn Layout.first_letter(self, key: KeyCode) -> Char? {
  claim (result is not none) == (@characters(key) is some(cycle) and cycle.any(is_letter))
  claim if result is some(letter) { is_letter(letter) and @letter_key(letter) == key }

  cycle = try @cycles.get(key)
  try cycle.first_where(is_letter)
}

// Returns the first digit among a key's characters, or none if it has no digit.
internal fn Layout.digit(self, key: KeyCode) -> Char? {
  claim (result is not none) == (@characters(key) is some(cycle) and cycle.any(unicode.is_digit))
  claim if @characters(key) is some(cycle) {
    every at, c in cycle {
      if unicode.is_digit(c) and not cycle[..at].any(unicode.is_digit) { result == c }
    }
  }

  cycle = try @cycles.get(key)
  try cycle.first_where(unicode.is_digit)
}

// Returns the key that predicts a character in either case, or none if no key with letters has it.
pub fn Layout.letter_key(self, c: Char) -> KeyCode? {
  claim every key: KeyCode { (result == key) == is_on(@cycles, key, caseless(c)) }

  try @letter_keys.get(caseless(c))
}

// Says whether each letter of a word is on a key, in either case.
internal fn Layout.has_letters_of(self, word: Str) -> Bool {
  claim result == every c in word.char_list() { not is_letter(c) or @letter_key(c) is not none }

  word.char_list().all(c => not is_letter(c) or @letter_key(c) is not none)
}

// Returns the presses that predict a word. A character that isn't on a key with letters takes no
// press, so on a phone "don't" is 3668.
pub fn Layout.keys_of(self, word: Str) -> List<KeyCode> {
  claim every key in result { @first_letter(key) is not none }
  claim every c in word.char_list() {
    if @letter_key(c) is some(key) { result.has(key) }
  }

  // There's one press for each character that's on a key with letters, in the word's order.
  spec pressed = word.char_list().filter(c => @letter_key(c) is not none)

  claim result.size == pressed.size
  claim every at, c in pressed { @letter_key(c) == result[at] }

  word.char_list().filter_map(c => @letter_key(c))
}
