// Helpers that let a test write its presses as text.
import numberpad { Button, Dictionary, Editor, KeyCode, Layout, Options }
import random

pub type Typist { pub editor: Editor, pub readonly now: Duration = 0s, last_key: KeyCode = 0 }

pub fn Typist.new(take dictionary: Dictionary, options: Options = Options {}) -> Typist {
  Typist { editor: Editor.new(dictionary, options) }
}

// Starts with a phone's keys and these words.
pub fn Typist.with_words(words: [(Str, Int)], options: Options = Options {}) -> Typist {
  Typist.new(Dictionary.new(Layout.phone(), words), options)
}

// Starts with a phone's keys, five common words, and this text in the field.
pub fn Typist.on_phone(text: Str = "", options: Options = Options {}) -> Typist {
  words = [("the", 5), ("a", 4), ("good", 3), ("home", 2), ("pump", 1)]
  var user = Typist.with_words(words, options)
  user.editor.open(text)
  user
}

pub fn Typist.learned(self) -> List<Text> { @editor.dictionary.learned }

// Returns the words that would then have been learned. This ends no word that the presses don't.
pub fn Typist.learned_after(take self, presses: Str) -> List<Text> {
  _ = @enter(presses)
  @learned()
}

// Makes the presses 200 ms apart, and returns the screen. What's provisional is in brackets, and a
// bar shows the cursor, unless it's at the end.
//
// A digit is a key, and `button_for` has the other buttons. `H` holds the last key after 500 ms, or
// key 0 if there's been none. `_` waits for two seconds, `F` finishes, and `O` opens an empty text.
// Spaces are only there for the reader.
pub fn Typist.enter(edit self, presses: Str) -> Text {
  for symbol in presses.replace(" ", "").chars { @send(symbol) }

  provisional = @editor.provisional()
  after = @editor.after_cursor()
  @editor.before_cursor()
    + (if provisional.is_empty() { "" } else { "[{provisional}]" })
    + (if after.is_empty() { "" } else { "|{after}" })
}

fn Typist.send(edit self, symbol: Char) {
  match symbol {
    '_' => {
      @now += 2s
      @editor.tick(@now)
    }
    'H' => {
      @now += 500ms
      @editor.hold(@last_key, @now)
    }
    'F' => _ = @editor.finish()
    'O' => @editor.open("")
    else => {
      @now += 200ms
      button = button_for(symbol)
      if button is :key(key) { @last_key = key }
      @editor.press(button, @now)
    }
  }
}

// Each key's code is its position.
pub fn layout_of(keys: [Text]) -> Layout {
  var assigned = List<(KeyCode, Str)>()
  for key, characters in keys { assigned.push((key, characters)) }
  Layout.new(assigned)
}

// Returns up to `most` presses, each one of these symbols.
pub fn some_presses(edit rng: random.Rng, symbols: Str, most: Size) -> Text {
  choices = symbols.char_list()
  Text.from_chars(List.filled_by(rng.below(most + 1), _ => choices[rng.below(choices.size)]))
}

fn button_for(symbol: Char) -> Button {
  match symbol {
    '+' => :next
    '-' => :previous
    'm' => :switch_mode
    '^' => :shift
    's' => :spell
    '=' => :accept
    '<' => :backspace
    'L' => :left
    'R' => :right
    'S' => :start
    'E' => :end
    else => :key(symbol.to_digit(10) else panic("no button is written as {symbol}"))
  }
}
