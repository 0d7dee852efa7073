// The words that can be predicted, filed under their keys.
import sorted { SortedMap }
import unicode
import ./characters { is_emoji_selector, is_joiner, is_letter }
import ./layout { KeyCode, Layout }

pub type WordError = no_letters(Text) | has_space(Text) | no_key(word: Text, letter: Char)

WordError is Shown {
  fn text(self) -> Text {
    match self {
      :no_letters(word) => "\"{word}\" has no letters"
      :has_space(word) => "\"{word}\" has a space in it"
      :no_key(word, letter) => "\"{word}\" has '{letter}', which isn't on any key"
    }
  }
}

// Only a word of the list has a weight.
data Entry { word: Text, weight: Int? }

// A learned word is lighter than any of the list's, so that a typo never displaces one.
fn Entry.outweighs(self, other: Entry) -> Bool {
  weight = @weight else return false
  other_weight = other.weight else return true
  weight > other_weight
}

// Of two equally heavy words, the list keeps the older first, but a learned word gives way.
fn Entry.goes_before(self, older: Entry) -> Bool { older.weight is none or @outweighs(older) }

pub type Dictionary {
  pub readonly layout: Layout,
  // The words that share their keys, in the order of `matches`. The map is sorted so that the
  // words that begin with the same keys are neighbors.
  groups: SortedMap<List<KeyCode>, List<Entry>>,
  // The words that `learn` has added, each once, latest last. To keep them and their ranking, save
  // these and learn them again in this order.
  pub readonly learned: List<Text> = [],
}
  claim @groups.is_valid()
  claim every group in @groups.entries() { is_group(@layout, group.key, group.value) }
  claim @learned.all_distinct(word => word)
  claim every word in @learned { @knows(word) }

spec fn is_group(layout: Layout, keys: [KeyCode], group: [Entry]) -> Bool {
  keys.size > 0 and group.size > 0 and every entry in group { layout.keys_of(entry.word) == keys }
}

spec fn has_word(group: [Entry], word: Str) -> Bool {
  any entry in group { entry.word == word }
}

spec fn has_listed(group: [Entry], word: Str) -> Bool {
  any entry in group { entry.word == word and entry.weight is not none }
}

spec fn first_learned(group: [Entry]) -> Text? {
  at = group.find_where(entry => entry.weight is none) else return none
  group[at].word
}

// True if the word is filed under its own keys.
pub spec fn Dictionary.knows(self, word: Str) -> Bool {
  @groups.value_of(@layout.keys_of(word)) is some(group) and has_word(group, word)
}

// True if it's a word of the list, whether or not it was learned first.
spec fn Dictionary.lists(self, word: Str) -> Bool {
  @groups.value_of(@layout.keys_of(word)) is some(group) and has_listed(group, word)
}

// True if only words of the list come before it, among those that have its keys.
spec fn Dictionary.is_first_learned(self, word: Str) -> Bool {
  @groups.value_of(@layout.keys_of(word)) is some(group) and first_learned(group) == word
}

// True if the word is now the latest, and no other has been added, lost or moved in `learned`.
spec fn Dictionary.has_made_latest(self, word: Str, earlier: Dictionary) -> Bool {
  @is_first_learned(word)
    and @learned == earlier.learned.filter(other => other != word) + [word]
    and every other: Text {
      @knows(other) == (earlier.knows(other) or other == word)
        and @lists(other) == earlier.lists(other)
    }
}

pub spec fn Dictionary.is_match(self, word: Str, keys: [KeyCode]) -> Bool {
  @knows(word) and @layout.keys_of(word) == keys
}

// Takes each word and its weight, such as how often it's used. Heavier words are offered first.
pub fn Dictionary.new(take layout: Layout, words: [(Str, Int)] = []) -> Dictionary fails WordError {
  claim succeeds == every (word, _) in words { is_predictable(old layout, word) }
  claim if succeeds {
    identical(result.layout, old layout)
      and every word: Text { result.knows(word) == words.any(given => given.0 == word) }
  }

  var dictionary = Dictionary { layout, groups: SortedMap.new() }
  for (word, weight) in words { dictionary.add(word, weight) }
  dictionary
}

// Adds a word after any that are as heavy. A word that's added twice keeps the greater weight.
pub fn Dictionary.add(edit self, word: Str, weight: Int) fails WordError {
  claim succeeds == is_predictable(@layout, word)
  claim every other: Text {
    @knows(other) == ((old self).knows(other) or (succeeds and other == word))
  }

  claim every other: Text {
    @lists(other) == ((old self).lists(other) or (succeeds and other == word))
  }

  if refusal(@layout, word) is some(reason) { fail reason }
  @file(Entry { word, weight })
}

// Makes a word the first of the learned ones that have its keys, unless it's a word of the list.
pub fn Dictionary.learn(edit self, word: Str) fails WordError {
  spec is_skipped = is_stray_selector(word)
  spec is_taught = succeeds and not is_skipped and not (old self).lists(word)

  claim succeeds == (is_skipped or (old self).knows(word) or is_predictable(@layout, word))
  claim if is_taught { @has_made_latest(word, old self) } else { identical(self, old self) }

  if not is_stray_selector(word) { @make_latest(word) }
}

// Earlier versions took an emoji's selector for a letter, and could learn it as a word with no
// other. The words that they saved still have to load.
fn is_stray_selector(word: Str) -> Bool {
  word.chars.all(c => is_emoji_selector(c) or unicode.is_digit(c) or is_joiner(c))
    and word.chars.any(is_emoji_selector)
}

// Does the work of `learn`, and never passes over a word.
internal fn Dictionary.make_latest(edit self, word: Str) fails WordError {
  spec is_new = not (old self).knows(word)
  spec is_taught = succeeds and not (old self).lists(word)

  claim succeeds == (not is_new or is_predictable(@layout, word))
  claim if is_taught { @has_made_latest(word, old self) } else { identical(self, old self) }

  if @groups.get(@layout.keys_of(word)) is some(group) and group.any(entry => entry.word == word) {
    if group.any(entry => entry.word == word and entry.weight is not none) { return }
    @learned.retain(other => other != word)
  } else if refusal(@layout, word) is some(reason) {
    fail reason
  }

  @file(Entry { word, weight: none })
  @learned.push(word)
}

fn Dictionary.file(edit self, entry: Entry) {
  proved require @layout.keys_of(entry.word).size > 0

  claim every word: Text {
    @knows(word) == ((old self).knows(word) or word == entry.word)
  }

  claim every word: Text {
    @lists(word) == ((old self).lists(word) or (word == entry.word and entry.weight is not none))
  }

  claim @lists(entry.word) or @is_first_learned(entry.word)

  insert_by_rank(edit @groups.get_or_insert(@layout.keys_of(entry.word), []), entry)
}

// Returns the words that have exactly these keys: the list's, heaviest first, and then the
// learned ones, latest first.
pub fn Dictionary.matches(self, keys: [KeyCode]) -> List<Text> {
  claim every word: Text { result.has(word) == @is_match(word, keys) }

  group = @groups.get(keys) else return []
  group.map(entry => entry.word)
}

// Returns the heaviest word whose keys begin with these.
pub fn Dictionary.completion(self, keys: [KeyCode]) -> Text? {
  var best: read Entry? = none
  for (group_keys, group) in @groups.iter().at_least(keys).pairs() {
    if group_keys.first_items(keys.size) != keys { break }
    heaviest = group.first() else panic("a group is made for its first word")
    if best is some(entry) and not heaviest.outweighs(entry) { continue }
    best = heaviest
  }

  best?.word
}

// Returns the most of these keys, from the first on, that any word begins with.
internal fn Dictionary.longest_fit(self, keys: [KeyCode]) -> Size {
  claim result <= keys.size

  // In sorted order, the words that share the most with them are the nearest on either side.
  var above = @groups.iter().at_least(keys), below = @groups.iter().less_than(keys).descending()
  max(
    if above.next() is some(group) { shared_start(keys, group.key) } else { 0 },
    if below.next() is some(group) { shared_start(keys, group.key) } else { 0 },
  )
}

fn shared_start(a: [KeyCode], b: [KeyCode]) -> Size {
  var count = 0
  while count < a.size and count < b.size and a[count] == b[count] { count += 1 }
  count
}

spec fn is_predictable(layout: Layout, word: Str) -> Bool {
  chars = word.char_list()
  chars.any(is_letter) and every c in chars {
    not c.is_space() and (not is_letter(c) or layout.letter_key(c) is not none)
  }
}

fn refusal(layout: Layout, word: Str) -> WordError? {
  claim (result is none) == is_predictable(layout, word)
  claim if result is none { layout.keys_of(word).size > 0 }

  letters = word.char_list().filter(is_letter)
  if letters.is_empty() { return :no_letters(word) }

  // This is usually a line of a word list that wasn't split, and would be typed into the text.
  if word.char_list().any(c => c.is_space()) { return :has_space(word) }

  // Without its press, the letter would make the word match the wrong keys.
  if letters.first_where(c => layout.letter_key(c) is none) is some(letter) {
    return :no_key(word, letter)
  }

  none
}

// A word that's there already only moves if the new entry goes before its old one.
fn insert_by_rank(edit group: List<Entry>, added: Entry) {
  claim group.size > 0
  claim every word: Text {
    has_word(group, word) == (word == added.word or has_word(old group, word))
  }

  claim every word: Text {
    has_listed(group, word)
      == ((word == added.word and added.weight is not none) or has_listed(old group, word))
  }

  claim if not has_listed(group, added.word) { first_learned(group) == added.word }

  if group.find_where(entry => entry.word == added.word) is some(known) {
    if not added.goes_before(group[known]) { return }
    group.remove(known)
  }

  at = group.find_where(entry => added.goes_before(entry)) else group.size
  group.insert(at, added)
}
