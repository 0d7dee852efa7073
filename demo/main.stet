// Enters text on a telephone's keys. Each argument is a run of presses, or "open:" and a text to
// open, and the screen is printed after it. With no arguments, it plays an example.
import numberpad { Button, Dictionary, Editor, KeyCode, Layout }

const help =
  "0-9 keys, + next, - previous, = accept, b backspace, c shift, s spell, m mode, _ wait, "
    + "l left, r right, h start, e end, d hold the last key for its digit, "
    + "and open:TEXT as an argument of its own"

const example: List<Text> = [
  "4663",
  "0 6676",
  "464",
  "1 0",
  "4",
  "0 26",
  "0 4663",
  "+",
  "11 0",
  "963",
  "s",
  "c9999 666 33",
  "1111 0",
  "963",
  "=",
  "0 1d 0d 1 5d",
  "open:An outlat here",
  "llllll",
  "b s33",
  "=",
  "h",
  "open:",
  "688538",
]

const words: List<(Text, Int)> = [
  ("the", 100),
  ("I", 90),
  ("to", 80),
  ("you", 70),
  ("in", 60),
  ("is", 60),
  ("am", 40),
  ("an", 30),
  ("go", 30),
  ("good", 25),
  ("home", 20),
  ("don't", 20),
  ("gone", 10),
  ("morning", 10),
  ("hello", 10),
  ("world", 5),
  ("hood", 1),
]

fn button_for(symbol: Char) -> Button? {
  match symbol {
    '+' => :next
    '-' => :previous
    '=' => :accept
    'b' => :backspace
    'c' => :shift
    's' => :spell
    'm' => :switch_mode
    'l' => :left
    'r' => :right
    'h' => :start
    'e' => :end
    else => :key(try symbol.to_digit(10))
  }
}

// A bar shows the cursor, and what's provisional is in brackets before it.
fn screen(editor: Editor) -> Text {
  (before, provisional, after) =
    (editor.before_cursor(), editor.provisional(), editor.after_cursor())
  if provisional.is_empty() { return "{before}|{after}" }
  alternatives = editor.alternatives()
  hint = if alternatives.is_empty() { "no match yet" } else { alternatives.join("|") }
  "{before}[{provisional}]|{after}  ({hint})"
}

fn main() -> u8 {
  var dictionary = Dictionary.new(Layout.phone())
  for (word, weight) in words { dictionary.add(word, weight) }
  var editor = Editor.new(dictionary), now = 0s
  var last_key: KeyCode? = none

  args = Env.args().map(arg => "{arg}")
  runs = if args.is_empty() { example } else { args }
  for presses in runs {
    if presses.strip_prefix("open:") is some(text) {
      editor.open(text)
      Console.print("{"open".pad_end(14)} {screen(editor)}")
      continue
    }

    for symbol in presses.replace(" ", "").chars {
      now += if symbol == '_' { 2s } else { 200ms }
      if symbol == '_' {
        editor.tick(now)
      } else if symbol == 'd' {
        key = last_key else {
          Log.line("d holds the last key, so press one first, as in 2d")
          return 2
        }

        editor.hold(key, now)
      } else if button_for(symbol) is some(button) {
        if button is :key(key) { last_key = key }
        editor.press(button, now)
      } else {
        Log.line("{symbol} isn't a press. They are: {help}")
        return 2
      }
    }

    Console.print("{presses.pad_end(14)} {screen(editor)}")
  }

  Console.print("learned: {editor.dictionary.learned.join(", ")}")
  0
}
