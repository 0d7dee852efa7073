// Draws layouts and word lists from awkward characters, to try the assumptions that would panic.
import numberpad { Button, Dictionary, Editor, Layout, Options }
import random
import unicode
import ./typing { layout_of }

// These have odd capitals or none, are marks, or have cases but aren't letters.
const awkward =
  "aAßẞǆǅǄiıİIσςΣµμΜ\u{212a}kſs\u{345}\u{301}\u{fe0f}ᾳᾼⓐⒶⅰⅠაᲐŉǰ'’-.!, \n07٣😀\u{200c}中ª"

const other_buttons: List<Button> = [
  :next,
  :previous,
  :accept,
  :backspace,
  :shift,
  :spell,
  :switch_mode,
  :left,
  :right,
  :start,
  :end,
]

const key_count = 4

fn some_text(edit rng: random.Rng, size: Size) -> Text {
  chars = awkward.char_list()
  Text.from_chars(List.filled_by(size, _ => chars[rng.below(chars.size)]))
}

fn some_layout(edit rng: random.Rng) -> Layout {
  loop {
    keys = List.filled_by(key_count, _ => some_text(edit rng, 1 + rng.below(4)))
    return layout_of(keys) catch :repeated_character(_) { continue }
  }
}

fn some_dictionary(edit rng: random.Rng) -> Dictionary {
  var dictionary = Dictionary.new(some_layout(edit rng))

  // Most of these have a letter that's on no key, and are refused.
  for at in 0..200 {
    dictionary.add(some_text(edit rng, 1 + at % 3), rng.below(3)) catch _ {}
  }

  dictionary
}

fn take_some_step(edit rng: random.Rng, edit editor: Editor, edit now: Duration) {
  now += if rng.below(8) == 0 { 2s } else { 1ms }
  other = other_buttons[rng.below(other_buttons.size)]
  editor.press(if rng.below(3) > 0 { :key(rng.below(key_count)) } else { other }, now)
  if rng.below(2) == 0 { editor.hold(rng.below(key_count), now) }
  if rng.below(40) == 0 { _ = editor.finish() }
  if rng.below(40) == 0 { editor.open(some_text(edit rng, rng.below(8))) }
}

test "on any layout, proposals have their keys, and learned words survive a restart" (
  seed: u64,
  options: Options,
) {
  var rng = random.new(seed), dictionary = some_dictionary(edit rng)
  var editor = Editor.new(dictionary, options), now = 0s
  for _ in 0..200 {
    take_some_step(edit rng, edit editor, edit now)
    if editor.pressed().is_empty() { continue }
    for word in editor.alternatives() + [editor.provisional()] {
      expect dictionary.layout.keys_of(word) == editor.pressed()
    }
  }

  for word in editor.dictionary.learned { dictionary.learn(word) }
  for word in editor.dictionary.learned {
    keys = dictionary.layout.keys_of(word)
    expect dictionary.matches(keys) == editor.dictionary.matches(keys)
  }
}

test "on any layout, a stand-in never shows a digit" (seed: u64) {
  var rng = random.new(seed), editor = Editor.new(some_dictionary(edit rng)), now = 0s
  for _ in 0..200 {
    take_some_step(edit rng, edit editor, edit now)
    if editor.alternatives().is_empty() {
      expect not editor.provisional().char_list().any(unicode.is_digit)
    }
  }
}
