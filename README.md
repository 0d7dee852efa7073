# numberpad
Text entry for a device with a few keys, such as a remote control or a handheld meter. You assign letters to keys, supply a weighted word list and send timed presses. The user either taps a key until its letter comes up, or presses once for each letter and picks from the words that match. Sentences get capitals, and a word that's spelled out is predicted from then on. Holding a key enters its digit. You can open a saved text, and the user can edit it anywhere with a cursor.

Add it to your project with `stet add PATH/TO/THIS/FOLDER local/numberpad`.

```stet
import local/numberpad { Dictionary, Editor, Layout }

fn main() {
  dictionary = Dictionary.new(Layout.phone(), [("good", 90), ("home", 70), ("gone", 50)])
  var editor = Editor.new(dictionary)

  // Each time is a Duration since any start that you like, such as power-on.
  for at, key in [4, 6, 6, 3] { editor.press(:key(key), 200ms * at) }
  Console.print(editor.alternatives().join(" "))  // Good Home Gone
  editor.press(:next, 1s)
  Console.print(editor.provisional())  // Home

  editor.press(:key(1), 2s)  // This commits the word, and taps a full stop.
  editor.tick(3s)            // The timeout commits that.
  Console.print(editor.committed())  // Home.
}
```

demo/main.stet lets you try it. `stet run demo/main.stet` plays an example, and `stet run demo/main.stet -- 4663 + 0 s 99996663 0 963` takes your own presses. An argument such as `"open:Pump 3 inlet"` opens a text, and `l`, `r`, `h` and `e` are left, right, start and end. A `d` holds the last key for its digit, so `1d 0d 1 5d` is "10.5".

## Setting up
- **Keys.** `Layout.phone()` has letters on 2 to 9, punctuation on 1 and the space on 0. For your own, use any codes and any alphabet: `Layout.new([(10, "abcdefghijklm"), (11, "nopqrstuvwxyz"), (12, " .")])`. Each Unicode code point is one tap, and nothing is normalized, so write the layout and the words in the same form.
- **Words.** Heavier words are offered first. A word is refused if it has a space, no letters, or a letter that's on no key. To skip such words in a long list, call `dictionary.add(word, weight)` for each and catch the failure. A character that isn't on a key with letters takes no press, so "don't" is 3668.
- **Options.** `Editor.new(dictionary, Options { … })` sets the starting `mode`, the `timeout` (1s), `automatic_capitals` and `learns_words`. **Turn `learns_words` off for a password.**

## Presses
Map your device's buttons to these, and pass them to `editor.press(button, now)`. You don't need them all.

| Button | While predicting a word | Otherwise |
|-|-|-|
| `:key(code)` | Adds a letter. A key without letters commits the word, and is tapped. | Taps the key, or in predictive mode starts a word if the key has letters. |
| `:next`, `:previous` | Cycles through the matches. | Commits the tapped character without waiting. |
| `:accept` | Commits the word. | Commits the tapped character, and ends the word. |
| `:backspace` | Takes back the last press. | Drops the tapped character, or else deletes the one before the cursor. |
| `:shift` | Gives or refuses the word a capital. | Does that for the next predicted word or tapped character, even if that's a space or punctuation. |
| `:spell` | Drops the word, and starts spelling. | In predictive mode, starts spelling. |
| `:switch_mode` | Commits the word, and changes to tapping. | Ends the word, and changes between tapping and prediction. Letters that follow with no space still add to it. |
| `:left`, `:right`, `:start`, `:end` | Commits the word, and moves the cursor. | Commits the tapped character, and moves the cursor. Left and right pass one code point, as backspace does. |

Spelling is tapping until the word ends, and then prediction comes back. White space always ends it. Punctuation does once the word has a letter or a digit, so a word can follow an opening quote or bracket, and is learned without it. Spell straight after a word that has a letter carries on that word. After a number it starts a new one, so "10", spell, "kg" learns "kg". To teach it "3D", press spell before the 3. A digit in front of a word is never learned with it if it was entered in predictive mode, or came with an opened text.

What's entered goes in at the cursor. A word reaches to both sides of it, and is learned whole when it ends, if any of its letters was tapped. A move out of the word ends it, and a move inside it doesn't. A space or punctuation in the middle ends only the part before it.

After each press, draw `before_cursor()`, `provisional()` and `after_cursor()`, in that order. `committed()` is the first and the last of those together. `alternatives()` is what the user can cycle through, and `chosen()` is where they are in it. If `pressed()` has keys but there are no alternatives, no word matches yet, which is the time to offer `:spell`. `mode` and `is_capital()` suit a status line. If `deadline()` returns a time, call `tick` then.

`finish()` returns the text and empties the editor. `open(text)` ends the old text in the same way, and puts any text in its place, with the cursor at its end. If you want the old one, call `finish()` first. To keep the learned words over a restart, save `editor.dictionary.learned`, and pass each to `dictionary.learn`.

With half a million words on a phone's keys, loading takes under two seconds on a server's core, and a press takes well under a millisecond on average.

## Holding a key
Send a key's press as it goes down. If it stays down, call `editor.hold(key, now)`. You decide how long that takes, and can tick in between, but **make it shorter than the `timeout`** (see Limits).

In any mode, the first digit among the key's characters then takes the place of what that one press entered. What was provisional before the press is committed as the user saw it, the digit is committed after it, and nothing is left provisional. For shift, spelling and learning, it counts as a digit that was tapped in the current mode.

A hold is no more than a tick if its key has no digit, or if it doesn't follow a press of that key with only ticks between. So it's safe to send one each time that a key repeats.

## Limits
- A hold never takes back committed text. If a tapped character times out before its hold, it stays, and the digit follows it unless it's that very digit. So in tapping mode a late hold of 2 gives "A2", and after 22 it gives "C2". A predicted letter has no timeout.
- A character on a key without letters takes no press in prediction. A phone's 0 and 1 have no letters, so "b10" is offered for 2, and not for 210.
- A digit that came with a predicted word was entered in predictive mode. So a predicted "3D" mended with "s" teaches "Ds", just as "4G" mended with "B" teaches "GB".
- An apostrophe at either end of a word isn't learned, so "goin'" comes back as "goin".
- An opened text can have letters that are on no key. A word that has one can be edited, but isn't learned.
- Taps never skip a character, even if a capital makes two look the same. At the start of a sentence, a key with "abAB" shows A, B, A, B.
- Capitals are Unicode's default ones, whatever the language, so a Turkish i becomes I. **If your fields begin with units, such as µA or mV, turn `automatic_capitals` off.**

## What's proved
These hold for any layout and word list.

**Words match their keys.**
- A layout has just the keys and characters that you gave it. A word's keys are one for each of its characters that's on a key with letters, in order, and each is the key that the character is tapped on.
- A dictionary starts with just the words of your list, and is refused only if one of them has a space, no letters, or a letter that's on no key.
- While predicting, a key with letters adds itself to `pressed()`, and backspace takes off the last one.
- The alternatives are exactly the dictionary's words that have those keys, capitalized if `is_capital()` says so. None is there twice, and the provisional word is one of them if there are any.
- Pressing next, or previous, once for each of those shows every one exactly once, and ends where it began.

**What's shown is what's committed.**
- Taps go through a key's characters in order, and round again. Another tap in time commits nothing, and restarts the timeout. The timeout, or any other button but backspace, commits the character as it was shown.
- Accept, a change of mode, a move or a key without letters commits a predicted word as it was shown. No other press commits any of it.
- Backspace deletes the character before the cursor if nothing is provisional, and otherwise leaves the committed text alone. No other press or tick changes the text that's already committed, and what they add goes in at the cursor.
- A move never changes the text, beyond committing what was shown. Left and right pass the one character that backspace would count, if there is one, and start and end go all the way.
- `finish` returns the text before the cursor, the provisional and the text after it, and leaves all three empty. `open` leaves exactly your text, with the cursor at its end and nothing provisional.
- A press or a hold fails only for a key that the layout lacks, and then changes nothing.

**A held key gives its digit once.**
- A key's digit is the first digit among its characters.
- Whatever came before, pressing a key that has a digit and then holding it commits what was shown before the press, and the digit once after that, at the cursor. Nothing is left provisional, and a second hold adds nothing. There can be any ticks between. Those and the hold have to come before the timeout, unless the press was for a predicted word.
- However late it comes, a hold never changes text that's already committed. Once the press has been committed, the hold adds the digit unless that's the character before the cursor.
- If its key has no digit, or another press, `finish`, `open` or its own hold has followed the key's press, a hold commits a character whose time is up, and otherwise changes nothing.
- A digit that a hold adds is part of the word, counts as entered in the current mode, and turns shift off. A hold only ends spelling or learns a word by committing a space or punctuation, under the rules below.

**A spelled word is offered.**
- With learning on, a word that has a tapped letter is known once it ends, unless it has a letter that's on no key. At accept, `:switch_mode`, `finish` or `open`, that's all of it, on both sides of the cursor. When a space or punctuation is committed, it's the part before that.
- The word is known from after any digit in front of its first letter that wasn't tapped while spelling or in tapping mode.
- A move that commits no space or punctuation either learns nothing and keeps the mode, or ends spelling and learns the whole word. Which moves do which is only tested.
- Nothing is learned unless the word at the cursor has a tapped letter. That an opened text's letters never count as tapped is only tested.
- In predictive mode, spell carries on the word before the cursor only if that has a letter, and ends with a letter or a digit. Otherwise it starts a new word, as it does after a number.
- Committing white space ends spelling, and so do accept and `:switch_mode`. Committing punctuation that isn't part of the word ends it just when the word has a letter or a digit before the cursor. If `:spell` commits either, spelling starts again. Apart from a move, no other press or tick ends it, though once the word has begun that's only tested for a key with just one character.
- A known word is never forgotten, and pressing its keys offers it, at any pace. The keys have to start a prediction: in predictive mode with no word under way, or in spelling mode with the space after the spelled word still provisional. That includes the word that was just spelled. If the space is on the word's own first key, it has to time out first.
- Learning a word and offering it are also proved as one run of presses: spell, the taps of a word, an ending, and the word's keys. It can start between words or straight after a number, with no word straight after the cursor, and has no opening marks. It covers words of small letters, tapped without shift and with next between them, with every press at the same time.
- With `learns_words` off, no press, hold, tick, `finish` or `open` changes the dictionary.

## What's only tested
The editor is compared with a plain model over generated presses. That and the other tests are all that cover:
- which characters are letters, digits and joiners, that white space is none of those, that no digit has a capital, and that a capital is a letter on the same key as its small one. The proofs above take these as they find them.
- where capitals go, and how a word takes one
- that backspace and the moves keep track of how each character was entered and where words start, so that a mended word is learned as it ends up, words that touch stay two, and a number from before spell stays out
- which moves leave a word, that accept doesn't divide one, and that moving back to an accepted word goes back into it
- that a letter, a digit or a joiner on a key of its own leaves spelling going in the middle of a word
- that a mended word is learned without the automatic capital of its predicted start
- that an opened text's characters aren't tapped, and its capitals are the user's own
- that nothing but the word that has ended is learned, and the order of `learned` over a session
- the mode after `finish` or `open`
- the order of the matches, and which one is shown after shift
- the stand-in that's shown while no word matches, and that it has the keys that were pressed
- which layouts are accepted, the phone's keys and the default options
- that the time for a press or a hold grows no faster than the word, the text or the number of matches

A few of the package's own assumptions are checked as it runs, and would panic if they broke. The proofs are about calls that return, so they don't rule that out. The main one is that the dictionary accepts every word that can be spelled on its keys.
