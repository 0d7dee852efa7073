// A word that's being entered with one press for each letter.
import unicode
import ./capitals { capitalized }
import ./dictionary { Dictionary }
import ./layout { KeyCode, Layout }

// The words that match the keys, and the one that the user has cycled to.
pub type Choice { pub readonly words: List<Text>, pub readonly chosen: Size }
  where chosen < words.size

// With no match, the user still sees a letter for each press.
pub type Proposal = choice(Choice) | stand_in(Text)

pub type Prediction { pub readonly keys: List<KeyCode>, pub readonly proposal: Proposal }

// True if the alternatives are just the known words that have the keys, and none is there twice.
pub spec fn Prediction.offers_matches(self, dictionary: Dictionary, is_capital: Bool) -> Bool {
  are_matches(@alternatives(), dictionary, @keys, is_capital)
}

pub spec fn are_matches(
  words: [Text],
  dictionary: Dictionary,
  keys: [KeyCode],
  is_capital: Bool,
) -> Bool {
  words.all_distinct(word => word)
    and (every shown in words {
      any word: Text {
        dictionary.is_match(word, keys) and shown == in_case(word, is_capital)
      }
    })
    and every word: Text {
      if dictionary.is_match(word, keys) { words.has(in_case(word, is_capital)) }
    }
}

// Each key has to be one that has letters.
pub fn Prediction.new(
  dictionary: Dictionary,
  take keys: List<KeyCode>,
  is_capital: Bool,
) -> Prediction {
  claim result.keys == old keys and result.offers_matches(dictionary, is_capital)

  words = matches_in_case(dictionary, keys, is_capital)
  proposal: Proposal = if words.is_empty() {
    :stand_in(in_case(stand_in(dictionary, keys), is_capital))
  } else {
    :choice(Choice { words, chosen: 0 })
  }

  Prediction { keys, proposal }
}

pub fn Prediction.word(self) -> Text {
  match @proposal {
    :choice(choice) => choice.words[choice.chosen]
    :stand_in(letters) => letters
  }
}

pub fn Prediction.alternatives(self) -> List<Text> {
  match @proposal {
    :choice(choice) => choice.words
    :stand_in(_) => []
  }
}

pub fn Prediction.next(edit self) {
  if edit @proposal is :choice(choice) { choice.chosen = (choice.chosen + 1) % choice.words.size }
}

pub fn Prediction.previous(edit self) {
  if edit @proposal is :choice(choice) {
    choice.chosen = (choice.chosen - 1).floor_mod(choice.words.size)
  }
}

// Proposes the words again with or without a capital, and stays on the one that was chosen.
pub fn Prediction.set_capital(edit self, dictionary: Dictionary, is_capital: Bool) {
  claim @keys == old @keys and @offers_matches(dictionary, is_capital)

  wanted = capitalized(@word())
  self = Prediction.new(dictionary, @keys, is_capital)
  if edit @proposal is :choice(choice) {
    // If both "May" and "may" are known, taking the capital away has to give the second.
    small = choice.words.find_where(word => word != wanted and capitalized(word) == wanted)
    found = small else choice.words.find(wanted)
    choice.chosen = found else panic("the same words match in either case")
  }
}

// Returns the word as it would be in the middle of a sentence. A name keeps its own capital.
pub fn Prediction.word_without_capital(self, dictionary: Dictionary) -> Text {
  var small = copy self
  small.set_capital(dictionary, false)
  small.word()
}

fn matches_in_case(dictionary: Dictionary, keys: [KeyCode], is_capital: Bool) -> List<Text> {
  claim are_matches(result, dictionary, keys, is_capital)

  // With a capital, "polish" and "Polish" look the same, and cycling mustn't show that twice.
  Set.of(dictionary.matches(keys).map(word => in_case(word, is_capital))).keys()
}

pub fn in_case(word: Str, is_capital: Bool) -> Text {
  if is_capital { capitalized(word) } else { word }
}

// Follows the likeliest longer word for as many keys as any word fits, and then takes the first
// letter of each key. It never has a digit, which could become part of a number before it.
fn stand_in(dictionary: Dictionary, keys: [KeyCode]) -> Text {
  covered = dictionary.longest_fit(keys)
  var letters = ""
  if covered > 0 {
    word = dictionary.completion(keys[..covered]) else panic("a word begins with these keys")
    letters = start_of(dictionary.layout, word, covered)
  }

  for key in keys[covered..] { letters.push_char(letter_for(dictionary.layout, key)) }
  letters
}

// Returns as much of a word as its first presses enter, with a letter for each digit that takes a
// press, and nothing for any other.
fn start_of(layout: Layout, word: Str, presses: Size) -> Text {
  var start = "", left = presses
  for c in word.chars {
    if left == 0 { break }
    key = layout.letter_key(c)
    if key is not none { left -= 1 }
    if not unicode.is_digit(c) {
      start.push_char(c)
    } else if key is some(pressed) {
      start.push_char(letter_for(layout, pressed))
    }
  }

  start
}

fn letter_for(layout: Layout, key: KeyCode) -> Char {
  layout.first_letter(key) else panic("key {key} has no letters")
}
