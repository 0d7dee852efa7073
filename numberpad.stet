// Text entry on a few keys, by repeated tapping or by prediction from a word list.
//
// The package reads no clock. Each time is a Duration since any start that the caller likes, such
// as when the device was switched on.
//
// This file has all that a caller can use. The steps behind the buttons are in entering.stet and
// ending.stet.

pub module

part ending, entering, promises, terms

// A device has to keep taking input, so no press may trip an index or a sum.
must only panic explicitly

import unicode
import ./capitals { starts_sentence }
import ./characters { is_letter, is_letter_or_digit }
import ./dictionary
import ./digits { DigitRule }
import ./draft { Draft, Motion, continues }
import ./last_character { last_of, undoes_adding, without_last }
import ./layout
import ./prediction { Prediction, are_matches }
import ./record { Entered, Source, has_begun, has_letter, has_tapped_letter }
import ./spelling { is_one_word, is_one_word_spec, is_spelling_of, spelling_of }
import ./tap { Tap }

pub type KeyCode = layout.KeyCode
pub type Cycle = layout.Cycle
pub type Layout = layout.Layout
pub type LayoutError = layout.LayoutError
pub type Dictionary = dictionary.Dictionary
pub type WordError = dictionary.WordError

pub type Button =
  | key(KeyCode)  // One of the layout's keys.
  | next          // Shows the next word that matches. After a tap, it commits the character.
  | previous      // The same, in the other direction.
  | accept        // Commits what's provisional, and ends the word.
  | backspace     // Takes back a provisional letter, or else deletes one before the cursor.
  | shift         // Gives or refuses a capital to the predicted word, or else to what comes next.
  | spell         // Drops the predicted word, so that it can be tapped instead.
  | switch_mode   // Commits what's provisional, and changes between prediction and tapping.
  | left          // Commits what's provisional, and moves the cursor back by one character.
  | right         // The same, forward by one.
  | start         // The same, to the start of the text.
  | end           // The same, to its end.

// A key without letters is tapped in any mode. Spelling is tapping until the word ends, and then
// turns back into prediction. A mark that comes before any letter or digit doesn't end it.
pub type Mode = predictive | tapping | spelling

pub type Timeout = Duration where it > 0s

pub data Options {
  // The mode to start in.
  mode: Mode = :predictive,
  // How long after its last tap a character is committed.
  timeout: Timeout = 1s,
  // Whether a sentence begins with a capital, with no need for shift.
  automatic_capitals: Bool = true,
  // Turn this off for a password, or it would be learned and offered like any other word.
  learns_words: Bool = true,
}

pub data NoSuchKey { key: KeyCode }

NoSuchKey is Shown {
  fn text(self) -> Text { "the layout has no key {@key}" }
}

// What has been entered but not yet committed.
type Pending = nothing | tap(Tap) | word(Prediction)

// One text field, with its cursor.
pub type Editor {
  pub readonly dictionary: Dictionary,
  pub readonly mode: Mode,
  internal readonly options: Options,
  internal readonly draft: Draft = Draft.new(),
  pending: Pending = :nothing,
  internal readonly is_shifted: Bool = false,
  internal readonly digit_rule: DigitRule = DigitRule.new(),
  // The key of the latest press, until it's held or anything but a tick follows.
  key_down: KeyCode? = none,
  // What was provisional until that press changed it, for a hold to go back to.
  displaced: Pending = :nothing,
}
  claim if @pending is :word(prediction) {
    prediction.offers_matches(@dictionary, is_capital(@options, @draft.before, @is_shifted))
  }
  claim if @pending is :word(prediction) { @mode is :predictive and prediction.keys.size > 0 }
  claim if @pending is :tap(tap) {
    @dictionary.layout.characters(tap.key) is some(cycle)
      and cycle == tap.cycle
      and not (@mode is :predictive and cycle.any(is_letter))
  }
  // What a hold would go back to can still be provisional.
  claim if @displaced is :word(prediction) {
    @pending is :word(_)
      and prediction.keys.size > 0
      and prediction.offers_matches(@dictionary, is_capital(@options, @draft.before, @is_shifted))
  }
  claim if @displaced is :tap(earlier) {
    @pending is :tap(tap) and tap.key == earlier.key and tap.cycle == earlier.cycle
  }
  // A mend never outlasts the spelling that it's part of.
  claim if @digit_rule.mend is :under_way { @mode is :spelling }
  // No word is ever forgotten.
  claim every pub method {
    every word: Text {
      if (old self).dictionary.knows(word) { @dictionary.knows(word) }
    }
  }
  // Nothing is learned from a word that has no tapped letter.
  claim every pub method { @has_learned_only_if_tapped(old self) }
  // With learning off, as for a password, nothing that's entered gets into the dictionary.
  claim every pub method {
    @options == old @options
      and identical(@dictionary.layout, old @dictionary.layout)
      and (@options.learns_words or identical(@dictionary, old @dictionary))
  }

pub fn Editor.new(take dictionary: Dictionary, options: Options = Options {}) -> Editor {
  claim identical(result.dictionary, old dictionary) and result.options == options
  claim result.mode == options.mode and result.committed() == "" and result.provisional() == ""

  Editor { dictionary, mode: options.mode, options }
}

// Returns the whole text, on both sides of the cursor.
pub fn Editor.committed(self) -> Text { @before_cursor() + @after_cursor() }

pub fn Editor.before_cursor(self) -> Text { @draft.before }

pub fn Editor.after_cursor(self) -> Text { @draft.after() }

// Returns the word or character that would be committed now, to be shown at the cursor.
pub fn Editor.provisional(self) -> Text {
  match @pending {
    :nothing => ""
    :tap(tap) => "{@in_case(tap.character())}"
    :word(prediction) => prediction.word()
  }
}

// Returns all that the user can cycle through, in order, including the provisional one. If
// something is provisional and this is empty, no word matches the keys.
pub fn Editor.alternatives(self) -> List<Text> {
  claim if @pressed().size > 0 { are_matches(result, @dictionary, @pressed(), @is_capital()) }

  match @pending {
    :nothing => []
    :tap(tap) => tap.cycle.map(c => "{@in_case(c)}")
    :word(prediction) => prediction.alternatives()
  }
}

// Returns the position of the provisional word or character among the alternatives.
pub fn Editor.chosen(self) -> Size? {
  claim (result is none) == @alternatives().is_empty()
  claim if result is some(at) {
    at < @alternatives().size and @alternatives()[at] == @provisional()
  }

  match @pending {
    :nothing => none
    :tap(tap) => tap.chosen
    :word(prediction) => if prediction.proposal is :choice(choice) { choice.chosen } else { none }
  }
}

// Returns the keys of the word that's being predicted, or an empty list if there isn't one.
pub fn Editor.pressed(self) -> List<KeyCode> {
  if @pending is :word(prediction) { prediction.keys } else { [] }
}

// Says whether what's provisional gets a capital, or with nothing provisional, what comes next.
pub fn Editor.is_capital(self) -> Bool { is_capital(@options, @draft.before, @is_shifted) }

fn is_capital(options: Options, before: Str, is_shifted: Bool) -> Bool {
  is_automatic = options.automatic_capitals and starts_sentence(before)
  is_automatic != is_shifted
}

// Returns when to call `tick`, or none if nothing is waiting for a timeout.
pub fn Editor.deadline(self) -> Duration? {
  if @pending is :tap(tap) { tap.deadline } else { none }
}

// Commits a tapped character whose time is up. `press` and `hold` do this too, so ticks only keep
// the display up to date.
pub fn Editor.tick(edit self, now: Duration) {
  claim @key_down == old @key_down
  claim @after_cursor() == (old self).after_cursor()
  claim if (old self).deadline() is some(deadline) and now >= deadline {
    @before_cursor() == (old self).shown_before_cursor() and @provisional() == ""
  } else {
    identical(self, old self)
  }

  claim if @options.learns_words and (old self).tap_ends_word() and @deadline() is none {
    @has_learned((old self).word_before())
  }

  claim @mode == if (old self).is_predictive_at(now) { :predictive } else { old @mode }

  if @deadline() is some(deadline) and now >= deadline { @commit() }
}

// Handles a press. One that fails changes nothing.
pub fn Editor.press(edit self, button: Button, now: Duration) fails NoSuchKey {
  claim fails == (button is :key(key) and @dictionary.layout.characters(key) is none)
  claim if fails { identical(self, old self) }

  // Only shift turns shift on.
  claim button is :shift or old @is_shifted or not @is_shifted

  // promises.stet spells these out.
  claim @has_edited_only_at_cursor(old self, button)
  claim if succeeds { @has_committed_as_shown(old self, button, now) }
  claim if succeeds { @has_followed_taps(old self, button, now) }
  claim if succeeds { @has_followed_prediction(old self, button, now) }
  claim if succeeds { @has_waited_for_commit(old self, button, now) }
  claim if succeeds { @has_right_mode(old self, button, now) }
  claim if succeeds { @has_carried_on_word(old self, button, now) }
  claim if succeeds { @has_learned_ended_word(old self, button, now) }
  claim if succeeds { @is_ready_for_hold(old self, button) }

  if button is :key(key) and @dictionary.layout.characters(key) is none { fail NoSuchKey { key } }

  // A late backspace finds the tapped character committed, and deletes just that.
  proof if @pending is :tap(tap) { undoes_adding(@before_cursor(), @in_case(tap.character())) }

  @tick(now)
  @forget_key()
  match button {
    :key(key) => @press_key(key, now)
    :next => if edit @pending is :word(prediction) { prediction.next() } else { @commit() }
    :previous => if edit @pending is :word(prediction) { prediction.previous() } else { @commit() }
    :accept => @accept()
    :backspace => @backspace()
    :shift => @shift()
    :spell => @spell()
    :switch_mode => @switch_mode()
    :left => @move(:left)
    :right => @move(:right)
    :start => @move(:start)
    :end => @move(:end)
  }
}

// Handles a key that has stayed down since its press, by committing its digit in place of what the
// press entered. Send it before the timeout, since a character that's been committed stays. It's
// only a tick if the key has no digit, or if anything but ticks has followed its press.
pub fn Editor.hold(edit self, key: KeyCode, now: Duration) fails NoSuchKey {
  claim fails == (@dictionary.layout.characters(key) is none)
  claim if fails { identical(self, old self) }

  // However late it comes, a hold never changes text that's already committed.
  claim @after_cursor() == (old self).after_cursor()
    and @before_cursor().starts_with((old self).before_cursor())

  // With no digit to give, it's a tick. A digit is never given a second time.
  spec digit = (old self).digit_to_give(key)
  spec commits = digit is not none or (old self).is_due(now)

  claim commits or identical(self, old self)
  claim @key_down == if digit is none { old @key_down } else { none }

  // promises.stet spells these out.
  claim if succeeds and commits { @has_given_digit(old self, digit, now) }
  claim if succeeds and commits {
    @has_ended_only_by_kept_tap((old self).kept_by_hold(digit, now))
  }

  if @dictionary.layout.characters(key) is none { fail NoSuchKey { key } }

  @tick(now)
  if @key_down == key and @dictionary.layout.digit(key) is some(digit) { @give_digit(digit) }
}

// Accepts what's provisional, and returns the whole text. The editor is then empty, and keeps the
// words that it has learned.
pub fn Editor.finish(edit self) -> Text {
  claim result == (old self).shown_before_cursor() + (old self).after_cursor()
  claim @committed() == "" and @provisional() == ""
  claim @key_down is none
  claim if @options.learns_words { @has_learned_word_of(old self) }

  @forget_key()
  @accept()
  @is_shifted = false
  text = @committed()
  @draft = Draft.new()
  text
}

// Ends the old text as `finish` does, and puts this one in the field exactly as it's given, with
// the cursor at its end.
pub fn Editor.open(edit self, text: Str) {
  claim @before_cursor() == text and @after_cursor() == "" and @provisional() == ""
  claim @key_down is none
  claim if @options.learns_words { @has_learned_word_of(old self) }

  _ = @finish()
  @draft = Draft.new(text)
}
