# numberpad
Text entry for a device with a few keys, such as a remote control or a handheld meter. You assign letters to keys, supply a weighted word list and send timed presses. The user either taps a key until its letter comes up, or presses once for each letter and picks from the words that match. Sentences get capitals, and a word that's spelled out is predicted from then on.

Add it to your project with `stet add PATH/TO/THIS/FOLDER local/numberpad`.

```stet
import local/numberpad { Dictionary, Editor, Layout }

fn main() {
  dictionary = Dictionary.new(Layout.phone(), [("good", 90), ("home", 70), ("gone", 50)])
  var editor = Editor.new(dictionary)

  // Each time is a Duration since any start that you like, such as power-on.
  for at, key in [4, 6, 6, 3] { editor.press(:key(key), 200ms * at) }
  Console.print(editor.alternatives().join(" "))  // Good Home Gone
  editor.press(:next, 1s)
  Console.print(editor.provisional())  // Home

  editor.press(:key(1), 2s)  // This commits the word, and taps a full stop.
  editor.tick(3s)            // The timeout commits that.
  Console.print(editor.committed())  // Home.
}
```

demo/main.stet lets you try it. `stet run demo/main.stet` plays an example, and `stet run demo/main.stet -- 4663 + 0 s 99996663 0 963` takes your own presses.

## Setting up
- **Keys.** `Layout.phone()` has letters on 2 to 9, punctuation on 1 and the space on 0. For your own, use any codes and any alphabet: `Layout.new([(10, "abcdefghijklm"), (11, "nopqrstuvwxyz"), (12, " .")])`. Each Unicode code point is one tap, and nothing is normalized, so write the layout and the words in the same form.
- **Words.** Heavier words are offered first. A word is refused if it has a space, no letters, or a letter that's on no key. To skip such words in a long list, call `dictionary.add(word, weight)` for each and catch the failure. A character that isn't on a key with letters takes no press, so "don't" is 3668.
- **Options.** `Editor.new(dictionary, Options { … })` sets the starting `mode`, the `timeout` (1s), `automatic_capitals` and `learns_words`. **Turn `learns_words` off for a password.**

## Presses
Map your device's buttons to these, and pass them to `editor.press(button, now)`. You don't need them all.

| Button | While predicting a word | Otherwise |
|-|-|-|
| `:key(code)` | Adds a letter. A key without letters commits the word, and is tapped. | Taps the key, or in predictive mode starts a word if the key has letters. |
| `:next`, `:previous` | Cycles through the matches. | Commits the tapped character without waiting. |
| `:accept` | Commits the word. | Commits the tapped character, and ends the word. |
| `:backspace` | Takes back the last press. | Drops the tapped character, or else deletes the last one. |
| `:shift` | Gives or refuses the word a capital. | Does that for the next letter or word. |
| `:spell` | Drops the word, and taps until the next word ends. | In predictive mode, taps until the next word ends. |
| `:switch_mode` | Commits the word, and changes to tapping. | Ends the word, and changes between tapping and prediction. |

After each press, draw `committed()` and then `provisional()`. `alternatives()` is what the user can cycle through, and `chosen()` is where they are in it. If `pressed()` has keys but there are no alternatives, no word matches yet, which is the time to offer `:spell`. `mode` and `is_capital()` suit a status line. If `deadline()` returns a time, call `tick` then.

`finish()` returns the text and empties the editor. To keep the learned words over a restart, save `editor.dictionary.learned`, and pass each to `dictionary.learn`.

With half a million words on a phone's keys, loading takes under two seconds on a server's core, and a press takes well under a millisecond on average.

## What's proved
- The alternatives for a predicted word are exactly the dictionary's words that have its keys, with or without a capital. None is there twice, and the provisional word is one of them if there are any.
- Pressing next, or previous, once for each of those shows every one exactly once, and ends where it began.
- A tapped character is committed as it was shown, by its timeout or by any other button but backspace. Another tap of its key in time commits nothing, and restarts the timeout.
- A word that the dictionary has accepted or learned is never forgotten, and pressing its keys offers it.
- Apart from backspace, no press or tick changes the text that's already committed. A press fails only for a key that the layout lacks, and then changes nothing.

## What's only tested
The editor is compared with a plain model over generated presses. That and the other tests are all that cover:
- finding the word that was spelled, and when it has ended, so that it's learned
- that a layout puts every letter on the key that you gave it, and that a capital is on the same key as its small letter
- the order of the matches, and of a key's characters
- where capitals go
- the stand-in that's shown while no word matches

A few of the package's own assumptions, such as that a word made from the keys can be learned, are checked as it runs, and would panic if they broke.
