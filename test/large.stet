// Loads half a million words, enters a long text from them, and prints how long each part took.
import numberpad { Dictionary, Editor, Layout, Options }
import random

fn made_up_words(count: Size) -> List<Text> {
  var rng = random.new(1)
  List.filled_by(count, _ => {
    Text.from_chars(List.filled_by(3 + rng.below(8), _ => Char(u8('a' + rng.below(26)))))
  })
}

fn enter(edit editor: Editor, word: Str) {
  for key in editor.dictionary.layout.keys_of(word) { editor.press(:key(key), 0s) }
  position = editor.alternatives().find_where(each => each == word) else panic("{word} is missing")
  for _ in 0..position { editor.press(:next, 0s) }
  editor.press(:key(0), 0s)
}

fn exercise(name: Str, take layout: Layout, words: [Text]) {
  start = Clock.monotonic()
  var dictionary = Dictionary.new(layout)
  for index, word in words { dictionary.add(word, index % 1000) }
  loaded = Clock.monotonic()

  var editor = Editor.new(dictionary, Options { automatic_capitals: false })
  sample = words[..200]
  for word in sample { enter(edit editor, word) }
  if editor.finish() != sample.join(" ") + " " { panic("the text came out wrong") }
  entered = Clock.monotonic()

  // Something is leaning on a key.
  for _ in 0..1000 { editor.press(:key(2), 0s) }
  if editor.provisional().size != 1000 { panic("a press was lost") }

  Console.print("{name}: {words.size} words loaded in {loaded - start}")
  Console.print("  {sample.size} entered in {entered - loaded}")
  Console.print("  a word of 1000 presses in {Clock.monotonic() - entered}")
}

fn main() {
  words = made_up_words(500_000)
  exercise("a phone", Layout.phone(), words)
  three_keys = Layout.new([(0, " "), (1, "abcdefghi"), (2, "jklmnopqr"), (3, "stuvwxyz")])
  exercise("three keys", three_keys, words[..100_000])
}
