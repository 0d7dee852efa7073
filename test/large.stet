// Loads half a million words, enters a long text from them, edits a far longer one, holds keys for
// a million digits, learns all the words, and prints how long each part took.
import numberpad { Button, Dictionary, Editor, Layout, Options }
import random

fn made_up_words(count: Size) -> List<Text> {
  var rng = random.new(1)
  List.filled_by(count, _ => {
    Text.from_chars(List.filled_by(3 + rng.below(8), _ => Char(u8('a' + rng.below(26)))))
  })
}

fn enter(edit editor: Editor, word: Str) {
  for key in editor.dictionary.layout.keys_of(word) { editor.press(:key(key), 0s) }
  position = editor.alternatives().find_where(each => each == word) else panic("{word} is missing")
  for _ in 0..position { editor.press(:next, 0s) }
  editor.press(:key(0), 0s)
}

fn exercise(name: Str, take layout: Layout, words: [Text]) {
  start = Clock.monotonic()
  var dictionary = Dictionary.new(layout)
  for index, word in words { dictionary.add(word, index % 1000) }
  loaded = Clock.monotonic()

  var editor = Editor.new(dictionary, Options { automatic_capitals: false })
  sample = words[..200]
  for word in sample { enter(edit editor, word) }
  if editor.finish() != sample.join(" ") + " " { panic("the text came out wrong") }
  entered = Clock.monotonic()

  // Something is leaning on a key.
  for _ in 0..1000 { editor.press(:key(2), 0s) }
  if editor.provisional().size != 1000 { panic("a press was lost") }

  Console.print("{name}: {words.size} words loaded in {loaded - start}")
  Console.print("  {sample.size} entered in {entered - loaded}")
  Console.print("  a word of 1000 presses in {Clock.monotonic() - entered}")
}

// Opens the words as one text, walks through all of it, and mends the first word.
fn edit_all(words: [Text]) {
  text = words.join(" ")
  start = Clock.monotonic()
  var editor = Editor.new(Dictionary.new(Layout.phone()))
  editor.open(text)
  opened = Clock.monotonic()

  for _ in 0..text.size - 1 { editor.press(:left, 0s) }
  walked = Clock.monotonic()

  for button in [Button.spell, :key(2), :end, :start] { editor.press(button, 0s) }
  if editor.finish() != "{text[..1]}a{text[1..]}" { panic("the edit came out wrong") }
  if editor.dictionary.learned != ["{text[..1]}a{words[0][1..]}"] {
    panic("the wrong words were learned")
  }

  Console.print("a text of {text.size} characters opened in {opened - start}")
  Console.print("  walked through in {walked - opened}")
  Console.print("  mended, crossed twice and finished in {Clock.monotonic() - walked}")
}

fn hold_digits(count: Size) {
  start = Clock.monotonic()
  var editor = Editor.new(Dictionary.new(Layout.phone()))
  editor.press(:spell, 0s)
  for at in 0..count {
    editor.press(:key(at % 10), 0s)
    editor.hold(at % 10, 0s)
  }

  if editor.finish() != "0123456789".repeat(count / 10) { panic("the number came out wrong") }
  Console.print("{count} digits held in {Clock.monotonic() - start}")
}

// Teaches all the words, and then the oldest ones again.
fn learn_all(words: [Text]) {
  start = Clock.monotonic()
  var dictionary = Dictionary.new(Layout.phone())
  for word in words { dictionary.learn(word) }
  taught = Clock.monotonic()

  oldest = words[..200]
  for word in oldest { dictionary.learn(word) }
  if dictionary.learned != words[oldest.size..] + oldest {
    panic("the words to save came out wrong")
  }

  Console.print("{words.size} words learned in {taught - start}")
  Console.print("  {oldest.size} learned again in {Clock.monotonic() - taught}")
}

fn main() {
  words = made_up_words(500_000)
  exercise("a phone", Layout.phone(), words)
  three_keys = Layout.new([(0, " "), (1, "abcdefghi"), (2, "jklmnopqr"), (3, "stuvwxyz")])
  exercise("three keys", three_keys, words[..100_000])
  edit_all(words)
  hold_digits(1_000_000)
  learn_all(Set.of(words).keys())
}
