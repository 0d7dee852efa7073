// The words that share their keys, in the order that they're offered.

pub type Rank = listed(weight: Int) | learned

// Every word of the list is above any learned one, so that a typo never displaces it.
pub fn Rank.is_above(self, other: Rank) -> Bool {
  match (self, other) {
    (:listed(weight), :listed(other_weight)) => weight > other_weight
    (:listed(_), :learned) => true
    (:learned, _) => false
  }
}

pub data Entry { word: Text, rank: Rank }

// The list's words come first, heaviest first, and then the learned ones, latest first.
pub type Group { pub readonly entries: List<Entry> = [] }
  claim @entries.all_distinct(entry => entry.word)

pub type Place = listed | learned(at: Size) | unknown

pub fn Group.new() -> Group { Group {} }

pub spec fn Group.has(self, word: Str) -> Bool {
  any entry in @entries { entry.word == word }
}

pub spec fn Group.lists(self, word: Str) -> Bool {
  any entry in @entries { entry.word == word and entry.rank is :listed(_) }
}

pub spec fn Group.first_learned(self) -> Text? {
  at = @entries.find_where(entry => entry.rank is :learned) else return none
  @entries[at].word
}

pub fn Group.place_of(self, word: Str) -> Place {
  claim (result is :listed) == @lists(word) and (result is not :unknown) == @has(word)
  claim if result is :learned(at) { at < @entries.size and @entries[at].word == word }

  at = @entries.find_where(entry => entry.word == word) else return :unknown
  if @entries[at].rank is :learned { :learned(at) } else { :listed }
}

// Adds a word after any that are as heavy. One that's here already only moves if its rank rises.
pub fn Group.add_listed(edit self, word: Str, weight: Int) {
  claim @entries.size > 0
  claim every other: Text { @has(other) == ((old self).has(other) or other == word) }
  claim every other: Text { @lists(other) == ((old self).lists(other) or other == word) }

  rank = Rank.listed(weight)
  if @entries.find_where(entry => entry.word == word) is some(known) {
    if not rank.is_above(@entries[known].rank) { return }
    @entries.remove(known)
  }

  at = @entries.find_where(entry => rank.is_above(entry.rank)) else @entries.size
  @entries.insert(at, Entry { word, rank })
}

// Makes a word the first of the learned ones. It takes the word's place, to save looking again.
pub fn Group.add_learned(edit self, word: Str, place: Place) {
  proved require not @lists(word) and (place is :learned(_)) == @has(word)
  proved require if place is :learned(at) { at < @entries.size and @entries[at].word == word }

  claim @entries.size > 0 and @first_learned() == word
  claim every other: Text { @has(other) == ((old self).has(other) or other == word) }
  claim every other: Text { @lists(other) == (old self).lists(other) }

  if place is :learned(known) { @entries.remove(known) }
  at = @entries.find_where(entry => entry.rank is :learned) else @entries.size
  @entries.insert(at, Entry { word, rank: :learned })
}
