// Helpers that let a test write its presses as text.
import numberpad { Button, Editor }
import random

pub type Typist { pub editor: Editor, now: Duration = 0s }

pub fn Typist.new(take editor: Editor) -> Typist { Typist { editor } }

// Makes the presses 100 ms apart, and returns the screen, with what's provisional in brackets. A
// digit is a key, `_` waits for two seconds, and spaces are only there for the reader. A bar
// shows the cursor, unless it's at the end.
pub fn Typist.enter(edit self, presses: Str) -> Text {
  for symbol in presses.replace(" ", "").chars {
    @now += if symbol == '_' { 2s } else { 100ms }
    if symbol == '_' { @editor.tick(@now) } else { @editor.press(button_for(symbol), @now) }
  }

  provisional = @editor.provisional()
  after = @editor.after_cursor()
  @editor.before_cursor()
    + (if provisional.is_empty() { "" } else { "[{provisional}]" })
    + (if after.is_empty() { "" } else { "|{after}" })
}

// Returns up to `most` presses, each one of these symbols.
pub fn some_presses(edit rng: random.Rng, symbols: Str, most: Size) -> Text {
  choices = symbols.char_list()
  Text.from_chars(List.filled_by(rng.below(most + 1), _ => choices[rng.below(choices.size)]))
}

fn button_for(symbol: Char) -> Button {
  match symbol {
    '+' => :next
    '-' => :previous
    'm' => :switch_mode
    '^' => :shift
    's' => :spell
    '=' => :accept
    '<' => :backspace
    'L' => :left
    'R' => :right
    'S' => :start
    'E' => :end
    else => :key(symbol.to_digit(10) else panic("no button is written as {symbol}"))
  }
}
