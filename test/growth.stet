// Checks that the time for a press or a hold grows no faster than what the editor has in it. It
// compares two sizes, so the speed of the machine doesn't matter.
import numberpad { Button, Dictionary, Editor, Layout }

const small = 500
const factor = 16

// Work that grows with the square of the size would take 256 times as long.
const allowed_factor = 50

// Shorter times than this are mostly noise.
const shortest = 20us

// Each thing in an editor that can grow.
type Load =
  | prediction
  | prediction_past_a_word
  | tapped_word
  | number
  | spelling_after_number
  | marks
  | spaces
  | text
  | matches
  | opened_word
  | touching_words

// A hold is timed together with its press.
type Action = press(Button) | hold(Int)

const buttons: List<Button> = [
  :key(0),
  :key(1),
  :key(2),
  :key(4),
  :next,
  :previous,
  :accept,
  :backspace,
  :shift,
  :spell,
  :switch_mode,
  :left,
  :right,
  :start,
  :end,
]

fn loaded(load: Load, size: Size, is_at_start: Bool) -> Editor {
  layout = Layout.new([(0, " "), (1, "a"), (2, "bcdefghijk2"), (3, "7"), (4, "(")])
  var dictionary = Dictionary.new(layout, [("ab", 1)])
  if load is :prediction_past_a_word { dictionary.learn("c".repeat(size / 2)) }
  if load is :matches {
    // Half of these have four presses of key 2, and half have five.
    for number in 0..size {
      digits = (number / 2).zero_pad(4 + number % 2)
      dictionary.add(Text.from_chars(digits.char_list().map(c => Char(u8(Int(c) + 50)))), 0)
    }
  }

  keys: List<Int> = match load {
    :prediction | :prediction_past_a_word => List.filled(size, 2)
    :tapped_word => List.filled(size, 1)
    :number | :spelling_after_number => List.filled(size, 3)
    :marks => List.filled(size, 4)
    :spaces => List.filled(size, 0)
    :text => List.filled_by(size, at => at % 3)
    :matches => [2, 2, 2, 2]
    :opened_word | :touching_words => []
  }

  var editor = Editor.new(dictionary)
  if load is :opened_word { editor.open("c".repeat(size)) }
  if load is :touching_words {
    for _ in 0..size {
      for button in [Button.spell, :key(1), :accept] { editor.press(button, 0s) }
    }
  }

  if load is :tapped_word | :marks { editor.press(:spell, 0s) }
  for key in keys { editor.press(:key(key), 0s) }
  if load is :spelling_after_number { editor.press(:spell, 0s) }
  if is_at_start { editor.press(:start, 0s) }
  editor
}

// Takes the best of several tries, since the machine may be busy.
fn time_for(editor: Editor, action: Action) -> Duration {
  var best = 1h
  for _ in 0..15 {
    var pressed = copy editor
    start = Clock.monotonic()
    match action {
      :press(button) => pressed.press(button, 0s)
      :hold(key) => {
        pressed.press(:key(key), 0s)
        pressed.hold(key, 0s)
      }
    }

    best = min(best, Clock.monotonic() - start)
  }

  max(best, shortest)
}

fn main() -> u8 {
  actions = buttons.map(button => Action.press(button)) + [Action.hold(2), :hold(3)]
  var status: u8 = 0
  for load in Load.all {
    for is_at_start in [false, true] {
      light = loaded(load, small, is_at_start)
      heavy = loaded(load, small * factor, is_at_start)
      place = if is_at_start { "start" } else { "end" }
      for action in actions {
        before = time_for(light, action)
        after = time_for(heavy, action)
        if after > before * allowed_factor {
          Console.print(
            "{load}, {action} at the {place}: {before}, but {after} at {factor} times the size"
          )
          status = 1
        }
      }
    }
  }

  status
}
