// Helpers that let a test write its presses as text.
import numberpad { Button, Dictionary, Editor, KeyCode, Layout }
import random

pub type Typist {
  pub editor: Editor,
  pub readonly now: Duration = 0s,
  pace: Duration,
  last_key: KeyCode? = none,
}

pub fn Typist.new(take editor: Editor, pace: Duration = 100ms) -> Typist { Typist { editor, pace } }

// Starts with a phone's keys, five common words, and this text in the field.
pub fn Typist.on_phone(text: Str = "") -> Typist {
  words = [("the", 5), ("a", 4), ("good", 3), ("home", 2), ("pump", 1)]
  var editor = Editor.new(Dictionary.new(Layout.phone(), words))
  editor.open(text)
  Typist.new(editor, 200ms)
}

pub fn Typist.learned(self) -> List<Text> { @editor.dictionary.learned }

// Makes the presses, and returns the screen, with what's provisional in brackets. A digit is a key,
// `H` sends a hold of the last key after 500 ms, `_` waits for two seconds, and spaces are only
// there for the reader. A bar shows the cursor, unless it's at the end.
pub fn Typist.enter(edit self, presses: Str) -> Text {
  for symbol in presses.replace(" ", "").chars { @send(symbol) }

  provisional = @editor.provisional()
  after = @editor.after_cursor()
  @editor.before_cursor()
    + (if provisional.is_empty() { "" } else { "[{provisional}]" })
    + (if after.is_empty() { "" } else { "|{after}" })
}

fn Typist.send(edit self, symbol: Char) {
  match symbol {
    '_' => {
      @now += 2s
      @editor.tick(@now)
    }
    'H' => {
      @now += 500ms
      @editor.hold(@last_key else panic("no key has been pressed"), @now)
    }
    else => {
      @now += @pace
      button = button_for(symbol)
      if button is :key(key) { @last_key = key }
      @editor.press(button, @now)
    }
  }
}

// Returns up to `most` presses, each one of these symbols.
pub fn some_presses(edit rng: random.Rng, symbols: Str, most: Size) -> Text {
  choices = symbols.char_list()
  Text.from_chars(List.filled_by(rng.below(most + 1), _ => choices[rng.below(choices.size)]))
}

fn button_for(symbol: Char) -> Button {
  match symbol {
    '+' => :next
    '-' => :previous
    'm' => :switch_mode
    '^' => :shift
    's' => :spell
    '=' => :accept
    '<' => :backspace
    'L' => :left
    'R' => :right
    'S' => :start
    'E' => :end
    else => :key(symbol.to_digit(10) else panic("no button is written as {symbol}"))
  }
}
