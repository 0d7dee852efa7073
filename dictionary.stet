// The words that can be predicted, filed under their keys.
import sorted { SortedMap }
import unicode
import ./characters { is_emoji_selector, is_joiner, is_letter }
import ./group { Entry, Group, Place }
import ./layout { KeyCode, Layout }

pub type WordError = no_letters(Text) | has_space(Text) | no_key(word: Text, letter: Char)

WordError is Shown {
  fn text(self) -> Text {
    match self {
      :no_letters(word) => "\"{word}\" has no letters"
      :has_space(word) => "\"{word}\" has a space in it"
      :no_key(word, letter) => "\"{word}\" has '{letter}', which isn't on any key"
    }
  }
}

pub type Dictionary {
  pub readonly layout: Layout,
  // The map is sorted so that the words that begin with the same keys are neighbors.
  groups: SortedMap<List<KeyCode>, Group>,
  // The words that `learn` has added, each once, latest last. To keep them and their ranking, save
  // these and learn them again in this order. A word that `add` has since put in the list is
  // offered by its weight, but keeps its place here, in case the next list is without it.
  pub readonly learned: List<Text> = [],
}
  claim @groups.is_valid()
  claim every filed in @groups.entries() { is_group(@layout, filed.key, filed.value) }
  claim @learned.all_distinct(word => word)
  claim every word in @learned { @knows(word) }

spec fn is_group(layout: Layout, keys: [KeyCode], group: Group) -> Bool {
  keys.size > 0 and group.entries.size > 0 and every word: Text {
    if group.has(word) {
      layout.keys_of(word) == keys and is_predictable(layout, word)
    }
  }
}

// True if the word is filed under its own keys.
pub spec fn Dictionary.knows(self, word: Str) -> Bool {
  @groups.value_of(@layout.keys_of(word)) is some(group) and group.has(word)
}

// True if it's a word of the list, whether or not it was learned first.
spec fn Dictionary.lists(self, word: Str) -> Bool {
  @groups.value_of(@layout.keys_of(word)) is some(group) and group.lists(word)
}

// True if only words of the list come before it, among those that have its keys.
spec fn Dictionary.is_first_learned(self, word: Str) -> Bool {
  @groups.value_of(@layout.keys_of(word)) is some(group) and group.first_learned() == word
}

// True if the word is now the latest, and no other has been added, lost or moved in `learned`.
spec fn Dictionary.has_made_latest(self, word: Str, earlier: Dictionary) -> Bool {
  @is_first_learned(word)
    and @learned == earlier.learned.filter(other => other != word) + [word]
    and every other: Text {
      @knows(other) == (earlier.knows(other) or other == word)
        and @lists(other) == earlier.lists(other)
    }
}

pub spec fn Dictionary.is_match(self, word: Str, keys: [KeyCode]) -> Bool {
  @knows(word) and @layout.keys_of(word) == keys
}

// Takes each word and its weight, such as how often it's used. Heavier words are offered first.
pub fn Dictionary.new(take layout: Layout, words: [(Str, Int)] = []) -> Dictionary fails WordError {
  claim succeeds == every (word, _) in words { is_predictable(old layout, word) }
  claim if succeeds {
    identical(result.layout, old layout)
      and every word: Text { result.knows(word) == words.any(given => given.0 == word) }
  }

  var dictionary = Dictionary { layout, groups: SortedMap.new() }
  for (word, weight) in words { dictionary.add(word, weight) }
  dictionary
}

// Adds a word after any that are as heavy. A word that's added twice keeps the greater weight.
pub fn Dictionary.add(edit self, word: Str, weight: Int) fails WordError {
  claim succeeds == is_predictable(@layout, word)
  claim every other: Text {
    @knows(other) == ((old self).knows(other) or (succeeds and other == word))
  }

  claim every other: Text {
    @lists(other) == ((old self).lists(other) or (succeeds and other == word))
  }

  if refusal(@layout, word) is some(reason) { fail reason }
  prove @groups.is_valid()
  @groups.get_or_insert(@layout.keys_of(word), Group.new()).add_listed(word, weight)
}

// Makes a word the first of the learned ones that have its keys, unless it's a word of the list.
pub fn Dictionary.learn(edit self, word: Str) fails WordError {
  spec is_skipped = not has_letters(word) and is_stray_selector(word)
  spec is_taught = succeeds and not is_skipped and not (old self).lists(word)

  claim succeeds == (is_skipped or is_predictable(@layout, word))
  claim if is_taught { @has_made_latest(word, old self) } else { identical(self, old self) }

  keys = @layout.keys_of(word)
  place: Place = if @groups.get(keys) is some(group) { group.place_of(word) } else { :unknown }
  match place {
    :listed => return
    :learned(_) => @learned.retain(other => other != word)
    :unknown => if refusal(@layout, word) is some(reason) {
      if reason is :no_letters(_) and is_stray_selector(word) { return }
      fail reason
    }
  }

  prove @groups.is_valid()
  @groups.get_or_insert(keys, Group.new()).add_learned(word, place)
  @learned.push(word)
}

// Earlier versions took an emoji's selector for a letter, and could learn it as a word with no
// other. The words that they saved still have to load, so `learn` passes over these.
fn is_stray_selector(word: Str) -> Bool {
  word.chars.all(c => is_emoji_selector(c) or unicode.is_digit(c) or is_joiner(c))
    and word.chars.any(is_emoji_selector)
}

// Returns the words that have exactly these keys: the list's, heaviest first, and then the
// learned ones, latest first.
pub fn Dictionary.matches(self, keys: [KeyCode]) -> List<Text> {
  claim every word: Text { result.has(word) == @is_match(word, keys) }

  group = @groups.get(keys) else return []
  group.entries.map(entry => entry.word)
}

// Returns the heaviest word of the list whose keys begin with these, or a learned word if the list
// has none. Learned words tie, as equally heavy ones do. A tie goes to the word whose keys sort
// first by their codes, and among those with the same keys, to the one that `matches` gives first.
pub fn Dictionary.completion(self, keys: [KeyCode]) -> Text? {
  var best: read Entry? = none
  for (group_keys, group) in @groups.iter().at_least(keys).pairs() {
    if group_keys.first_items(keys.size) != keys { break }
    first = group.entries.first() else panic("a group is made for its first word")
    if best is some(entry) and not first.rank.is_above(entry.rank) { continue }
    best = first
  }

  best?.word
}

// Returns the most of these keys, from the first on, that any word begins with.
internal fn Dictionary.longest_fit(self, keys: [KeyCode]) -> Size {
  claim result <= keys.size

  // In sorted order, the words that share the most with them are the nearest on either side.
  var above = @groups.iter().at_least(keys), below = @groups.iter().less_than(keys).descending()
  max(
    if above.next() is some(group) { shared_start(keys, group.key) } else { 0 },
    if below.next() is some(group) { shared_start(keys, group.key) } else { 0 },
  )
}

fn shared_start(a: [KeyCode], b: [KeyCode]) -> Size {
  var count = 0
  while count < a.size and count < b.size and a[count] == b[count] { count += 1 }
  count
}

spec fn has_letters(word: Str) -> Bool { word.char_list().any(is_letter) }

spec fn is_predictable(layout: Layout, word: Str) -> Bool {
  has_letters(word) and every c in word.char_list() {
    not c.is_space() and (not is_letter(c) or layout.letter_key(c) is not none)
  }
}

fn refusal(layout: Layout, word: Str) -> WordError? {
  claim (result is none) == is_predictable(layout, word)
  claim (result is some(:no_letters(_))) == not has_letters(word)
  claim if result is none { layout.keys_of(word).size > 0 }

  letters = word.char_list().filter(is_letter)
  if letters.is_empty() { return :no_letters(word) }

  // This is usually a line of a word list that wasn't split, and would be typed into the text.
  if word.char_list().any(c => c.is_space()) { return :has_space(word) }

  // Without its press, the letter would make the word match the wrong keys.
  if letters.first_where(c => layout.letter_key(c) is none) is some(letter) {
    return :no_key(word, letter)
  }

  none
}
