// Checks that the time for a press grows no faster than what the editor holds. It compares two
// sizes, so the speed of the machine doesn't matter.
import numberpad { Button, Dictionary, Editor, Layout }

const small = 500
const factor = 16

// Work that grows with the square of the size would take 256 times as long.
const allowed_factor = 50

// Shorter times than this are mostly noise.
const shortest = 20us

// Something has been leaning on a key.
fn long_prediction(size: Size) -> Editor {
  var editor = Editor.new(Dictionary.new(Layout.phone(), [("cab", 1)]))
  for _ in 0..size { editor.press(:key(2), 0s) }
  editor
}

// Takes the best of several tries, since the machine may be busy.
fn time_for(editor: Editor, button: Button) -> Duration {
  var best = 1h
  for _ in 0..15 {
    var pressed = copy editor
    start = Clock.monotonic()
    pressed.press(button, 0s)
    best = min(best, Clock.monotonic() - start)
  }

  max(best, shortest)
}

fn main() -> u8 {
  before = time_for(long_prediction(small), :key(2))
  after = time_for(long_prediction(small * factor), :key(2))
  Console.print("a press took {before}, and {after} at {factor} times the size")
  if after > before * allowed_factor { 1 } else { 0 }
}
