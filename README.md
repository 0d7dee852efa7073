# numberpad
Text entry for a device with a few keys, such as a remote control or a handheld meter. You assign letters to keys, supply a weighted word list and send timed presses. The user either taps a key until its letter comes up, or presses once for each letter and picks from the words that match. Sentences get capitals, and a word that's spelled out is predicted from then on.

Add it to your project with `stet add PATH/TO/THIS/FOLDER local/numberpad`.

```stet
import local/numberpad { Dictionary, Editor, Layout }

fn main() {
  dictionary = Dictionary.new(Layout.phone(), [("good", 90), ("home", 70), ("gone", 50)])
  var editor = Editor.new(dictionary)

  // Each time is a Duration since any start that you like, such as power-on.
  for at, key in [4, 6, 6, 3] { editor.press(:key(key), 200ms * at) }
  Console.print(editor.alternatives().join(" "))  // Good Home Gone
  editor.press(:next, 1s)
  Console.print(editor.provisional())  // Home

  editor.press(:key(1), 2s)  // This commits the word, and taps a full stop.
  editor.tick(3s)            // The timeout commits that.
  Console.print(editor.committed())  // Home.
}
```

demo/main.stet lets you try it. `stet run demo/main.stet` plays an example, and `stet run demo/main.stet -- 4663 + 0 s 99996663 0 963` takes your own presses.

## Setting up
- **Keys.** `Layout.phone()` has letters on 2 to 9, punctuation on 1 and the space on 0. For your own, use any codes and any alphabet: `Layout.new([(10, "abcdefghijklm"), (11, "nopqrstuvwxyz"), (12, " .")])`. Each Unicode code point is one tap, and nothing is normalized, so write the layout and the words in the same form.
- **Words.** Heavier words are offered first. A word is refused if it has a space, no letters, or a letter that's on no key. To skip such words in a long list, call `dictionary.add(word, weight)` for each and catch the failure. A character that isn't on a key with letters takes no press, so "don't" is 3668.
- **Options.** `Editor.new(dictionary, Options { … })` sets the starting `mode`, the `timeout` (1s), `automatic_capitals` and `learns_words`. **Turn `learns_words` off for a password.**

## Presses
Map your device's buttons to these, and pass them to `editor.press(button, now)`. You don't need them all.

| Button | While predicting a word | Otherwise |
|-|-|-|
| `:key(code)` | Adds a letter. A key without letters commits the word, and is tapped. | Taps the key, or in predictive mode starts a word if the key has letters. |
| `:next`, `:previous` | Cycles through the matches. | Commits the tapped character without waiting. |
| `:accept` | Commits the word. | Commits the tapped character, and ends the word. |
| `:backspace` | Takes back the last press. | Drops the tapped character, or else deletes the last one. |
| `:shift` | Gives or refuses the word a capital. | Does that for the next predicted word or tapped character, even if that's a space or punctuation. |
| `:spell` | Drops the word, and starts spelling. | In predictive mode, starts spelling. |
| `:switch_mode` | Commits the word, and changes to tapping. | Ends the word, and changes between tapping and prediction. Letters that follow with no space still add to it. |

Spelling is tapping until the word ends, and then prediction comes back. White space always ends it. Punctuation does once the word has a letter or a digit, so a word can follow an opening quote or bracket, and is learned without it. Spell straight after a word that has a letter carries on that word. After a number it starts a new one, so "10", spell, "kg" learns "kg". To teach it "3D", press spell before the 3.

After each press, draw `committed()` and then `provisional()`. `alternatives()` is what the user can cycle through, and `chosen()` is where they are in it. If `pressed()` has keys but there are no alternatives, no word matches yet, which is the time to offer `:spell`. `mode` and `is_capital()` suit a status line. If `deadline()` returns a time, call `tick` then.

`finish()` returns the text and empties the editor. To keep the learned words over a restart, save `editor.dictionary.learned`, and pass each to `dictionary.learn`.

With half a million words on a phone's keys, loading takes under two seconds on a server's core, and a press takes well under a millisecond on average.

## Limits
- A character on a key without letters takes no press in prediction. A phone's 0 and 1 have no letters, so "b10" is offered for 2, and not for 210.
- An apostrophe at either end of a word isn't learned, so "goin'" comes back as "goin".
- Taps never skip a character, even if a capital makes two look the same. At the start of a sentence, a key with "abAB" shows A, B, A, B.
- Capitals are Unicode's default ones, whatever the language, so a Turkish i becomes I. **If your fields begin with units, such as µA or mV, turn `automatic_capitals` off.**

## What's proved
These hold for any layout and word list.

**Words match their keys.**
- A layout has just the keys and characters that you gave it. A word's keys are one for each of its characters that's on a key with letters, in order, and each is the key that the character is tapped on.
- A dictionary starts with just the words of your list, and is refused only if one of them has a space, no letters, or a letter that's on no key.
- While predicting, a key with letters adds itself to `pressed()`, and backspace takes off the last one.
- The alternatives are exactly the dictionary's words that have those keys, capitalized if `is_capital()` says so. None is there twice, and the provisional word is one of them if there are any.
- Pressing next, or previous, once for each of those shows every one exactly once, and ends where it began.

**What's shown is what's committed.**
- Taps go through a key's characters in order, and round again. Another tap in time commits nothing, and restarts the timeout. The timeout, or any other button but backspace, commits the character as it was shown.
- Accept, a change of mode or a key without letters commits a predicted word as it was shown. No other press commits any of it.
- Backspace deletes the last character if nothing is provisional, and otherwise leaves the committed text alone. No other press or tick changes the text that's already committed.
- `finish` returns the committed text and then the provisional, and leaves both empty.
- A press fails only for a key that the layout lacks, and then changes nothing.

**A spelled word is offered.**
- With learning on, a word that has a tapped letter is known once it ends: at accept, `:switch_mode` or `finish`, or when the space or punctuation after it is committed.
- In predictive mode, spell carries on the last word only if that has a letter, and ends with a letter or a digit. Otherwise it starts a new word, as it does after a number.
- Committing white space ends spelling, and so do accept and `:switch_mode`. Committing punctuation that isn't part of the word ends it just when the word has a letter or a digit. If `:spell` commits either, spelling starts again. No other press or tick ends it, though once the word has begun that's only tested for a key with just one character.
- A known word is never forgotten, and pressing its keys offers it, at any pace. The keys have to start a prediction: in predictive mode with no word under way, or in spelling mode with the space after the spelled word still provisional. That includes the word that was just spelled. If the space is on the word's own first key, it has to time out first.
- Learning a word and offering it are also proved as one run of presses: spell, the taps of a word, an ending, and the word's keys. It can start between words or straight after a number, and has no opening marks. It covers words of small letters, tapped without shift and with next between them, with every press at the same time.
- With `learns_words` off, no press, tick or `finish` changes the dictionary.

## What's only tested
The editor is compared with a plain model over generated presses. That and the other tests are all that cover:
- which characters are letters, digits and joiners, that white space is none of those, and that a capital is a letter on the same key as its small one. The proofs above take these as they find them.
- where capitals go, and how a word takes one
- that backspace keeps track of which letters were tapped and where words start, so that a mended word is learned as it ends up, and a number from before spell stays out of it
- that a letter, a digit or a joiner on a key of its own leaves spelling going in the middle of a word
- that a mended word is learned without the automatic capital of its predicted start
- that no word without a tapped letter is learned, and the order of `learned` over a session
- the mode after `finish`
- the order of the matches, and which one is shown after shift
- the stand-in that's shown while no word matches, and that it has the keys that were pressed
- which layouts are accepted, the phone's keys and the default options
- that a press's time grows no faster than the word, the text or the number of matches

A few of the package's own assumptions are checked as it runs, and would panic if they broke. The proofs are about calls that return, so they don't rule that out. The main one is that the dictionary accepts every word that can be spelled on its keys.
