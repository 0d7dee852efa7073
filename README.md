# numberpad
Text entry for a device with a few keys, such as a remote control or a handheld meter. You assign letters to keys, supply a weighted word list and send timed presses. The user either taps a key until its letter comes up, or presses once for each letter and picks from the words that match. Sentences get capitals, and a word that's spelled out is predicted from then on. Holding a key enters its digit. You can open a saved text, and the user can edit it anywhere with a cursor.

Add it to your project with `stet add PATH/TO/THIS/FOLDER local/numberpad`.

```stet
import local/numberpad { Dictionary, Editor, Layout }

fn main() {
  dictionary = Dictionary.new(Layout.phone(), [("good", 90), ("home", 70), ("gone", 50)])
  var editor = Editor.new(dictionary)

  // Each time is a Duration since any start that you like, such as power-on.
  for at, key in [4, 6, 6, 3] { editor.press(:key(key), 200ms * at) }
  Console.print(editor.alternatives().join(" "))  // Good Home Gone
  editor.press(:next, 1s)
  Console.print(editor.provisional())  // Home

  editor.press(:key(1), 2s)  // This commits the word, and taps a full stop.
  editor.tick(3s)            // The timeout commits that.
  Console.print(editor.committed())  // Home.
}
```

demo/main.stet lets you try it. `stet run demo/main.stet` plays an example, and `stet run demo/main.stet -- 4663 + 0 s 99996663 0 963` takes your own presses. An argument such as `"open:Pump 3 inlet"` opens a text, and `l`, `r`, `h` and `e` are left, right, start and end. A `d` holds the last key for its digit, so `1d 0d 1 5d` is "10.5".

## Setting up
- **Keys.** `Layout.phone()` has letters on 2 to 9, punctuation on 1 and the space on 0. For your own, give each key a code and its characters (see Limits for other alphabets): `Layout.new([(10, "abcdefghijklm"), (11, "nopqrstuvwxyz"), (12, " .")])`. Each Unicode code point is one tap, and nothing is normalized, so write the layout and the words in the same form. Combining marks are letters, except U+FE0E and U+FE0F, which are punctuation like the emoji that they follow.
- **Words.** Heavier words are offered first. A word is refused if it has a space, no letters, or a letter that's on no key. To skip such words in a long list, call `dictionary.add(word, weight)` for each and catch the failure. A character that isn't on a key with letters takes no press, so "don't" is 3668.
- **Options.** `Editor.new(dictionary, Options { … })` sets the starting `mode`, the `timeout` (1s), `automatic_capitals` and `learns_words`. **Turn `learns_words` off for a password.**

## Presses
Map your device's buttons to these, and pass them to `editor.press(button, now)`. You don't need them all.

| Button | While predicting a word | Otherwise |
|-|-|-|
| `:key(code)` | Adds a letter. A key without letters commits the word, and is tapped. | Taps the key, or in predictive mode starts a word if the key has letters. |
| `:next`, `:previous` | Cycles through the matches. | Commits the tapped character without waiting. |
| `:accept` | Commits the word. | Commits the tapped character, and ends the word. |
| `:backspace` | Takes back the last press. | Drops the tapped character, or else deletes the one before the cursor. |
| `:shift` | Gives or refuses the word a capital. | Does that for the next predicted word or tapped character, even if that's a space or punctuation. |
| `:spell` | Drops the word, and starts spelling. | In predictive mode, starts spelling. |
| `:switch_mode` | Commits the word, and changes to tapping. | Ends the word, and changes between tapping and prediction. Letters that follow with no space still add to it. |
| `:left`, `:right`, `:start`, `:end` | Commits the word, and moves the cursor. | Commits the tapped character, and moves the cursor. Left and right pass one code point, as backspace does. |

Spelling is tapping until the word ends, and then prediction comes back. White space always ends it. Punctuation does once the word has a letter or a digit, so a word can follow an opening quote or bracket, and is learned without it. Spell straight after a word that has a letter carries on that word, and so does spell straight after deleting a letter. Otherwise, after a hyphen, an apostrophe or a number it starts a new one, so "10", spell, "kg" learns "kg". To teach it "3D", press spell before the 3. Deleting a letter never starts a new word, so a spelled "2md" can be mended to "2nd". A digit in front of a word is never learned with it if it was entered in predictive mode, or came with an opened text. If one takes no press, as a phone's 0 and 1 don't, the word is learned from its first letter, so "15kg" teaches "kg".

What's entered goes in at the cursor. A word reaches to both sides of it, and is learned whole when it ends, if any of its letters was tapped. A move out of the word ends it, and a move inside it doesn't. A space or punctuation in the middle ends only the part before it.

After each press, draw `before_cursor()`, `provisional()` and `after_cursor()`, in that order. `committed()` is the first and the last of those together. `alternatives()` is what the user can cycle through, and `chosen()` is where they are in it. If `pressed()` has keys but there are no alternatives, no word matches yet, which is the time to offer `:spell`. What's provisional is then a stand-in, which has no digits. `mode` and `is_capital()` suit a status line. If `deadline()` returns a time, call `tick` then.

`finish()` returns the text and empties the editor. `open(text)` ends the old text in the same way, and puts any text in its place, with the cursor at its end. If you want the old one, call `finish()` first.

Learned words are offered after your list's, latest first, so a correction comes before its typo. One is the latest again whenever it ends with a tapped letter in it, or you teach it again, but not when it's only chosen. To keep them and their ranking over a restart, save `editor.dictionary.learned`, which has each once, latest last, and pass them to `dictionary.learn` in that order.

With half a million words on a phone's keys, loading takes under two seconds on a server's core, and a press takes well under a millisecond on average. Learning a word again takes time in proportion to all the learned words, about a millisecond for each 100,000.

## Holding a key
Send a key's press as it goes down. If it stays down, call `editor.hold(key, now)`. You decide how long that takes, and can tick in between, but **make it shorter than the `timeout`** (see Limits).

In any mode, the first digit among the key's characters then takes the place of what that one press entered. What was provisional before the press is committed as the user saw it, the digit is committed after it, and nothing is left provisional. For shift, spelling and learning, it counts as a digit that was tapped in the current mode.

A hold is no more than a tick if its key has no digit, or if it doesn't follow a press of that key with only ticks between. So it's safe to send one each time that a key repeats.

## Limits
- A hold never replaces a character that has timed out. That stays, and the digit follows it unless it's that very digit. So in tapping mode a late hold of 2 gives "A2", and after 22 it gives "C2". A predicted letter has no timeout.
- A character on a key without letters takes no press in prediction. A phone's 0 and 1 have no letters, so "b10" is offered for 2, and not for 210. Words that you list or teach are offered as given, so a "10kg" among your saved words is offered for 54.
- A digit that came with a predicted word was entered in predictive mode. So a predicted "3D" mended with "s" teaches "Ds", just as "4G" mended with "B" teaches "GB".
- Spell straight after a word's leading digits starts a new word, unless a letter has just been deleted. So spelling an n between the 2 and the d of "2d" teaches "nd", and not "2nd".
- An apostrophe at either end of a word isn't learned, so "goin'" comes back as "goin".
- Where two words touch, a mend belongs to the second. If "zorj" was accepted straight before "a", mending its j to k teaches "ka".
- A name that's spelled at the start of a sentence is learned without its capital.
- A zero-width non-joiner or a middle dot ends a word, so spelling the Catalan "col·la" teaches "col".
- Letters with the same capital, such as ı and i, must share a key, and shift may change between words that differ only in those.
- Only a line feed starts a line, and only ".", "?" and "!" end a sentence.
- An opened text can have letters that are on no key. A word that has one can be edited, but isn't learned.
- `learn` passes over a saved word whose only letter was U+FE0E or U+FE0F, from when those counted as letters.
- Taps never skip a character, even if a capital makes two look the same. At the start of a sentence, a key with "abAB" shows A, B, A, B.
- Capitals are Unicode's default ones, whatever the language, so a Turkish i becomes I. **If your fields begin with units, such as µA or mV, turn `automatic_capitals` off.**

## What's proved
These hold for any layout and word list.

**Words match their keys.**
- A layout has just the keys and characters that you gave it. A word's keys are one for each of its characters that's on a key with letters, in order, and each is the key that the character is tapped on.
- A dictionary starts with just the words of your list, and is refused only if one of them has a space, no letters, or a letter that's on no key.
- While predicting, a key with letters adds itself to `pressed()`, and backspace takes off the last one.
- The alternatives are exactly the dictionary's words that have those keys, apart from a capital. None is there twice, and the provisional word is one of them if there are any.
- Pressing next, or previous, once for each alternative shows every one exactly once, and ends where it began.

**What's shown is what's committed.**
- Taps go through a key's characters in order, and round again. Another tap in time commits nothing, and restarts the timeout. The timeout, or any other button but backspace, commits the character as it was shown.
- Accept, a change of mode, a move or a key without letters commits a predicted word as it was shown. No other press commits any of it.
- Backspace deletes the character before the cursor if nothing is provisional, and otherwise leaves the committed text alone. No other press or tick changes the text that's already committed, and what they add goes in at the cursor.
- A move never changes the text, beyond committing what was shown. Left and right pass one character, if there is one, and start and end go all the way.
- `finish` returns the text before the cursor, the provisional and the text after it, and leaves all three empty. `open` leaves exactly your text, with the cursor at its end and nothing provisional.
- A press or a hold fails only for a key that the layout lacks, and then changes nothing.

**A held key gives its digit once.**
- A key's digit is the first digit among its characters.
- Pressing a key that has a digit and holding it in time commits what was shown before the press, and then the digit, at the cursor. Nothing is left provisional, and a second hold adds nothing. In time means that the hold and any ticks come before the timeout. A predicted letter has no timeout.
- A late hold never changes committed text. It adds the digit, unless the press has already left that digit before the cursor.
- A hold is no more than a tick if its key has no digit, or if another press, `finish`, `open` or a hold of that key has come since the key's press.
- A held digit becomes part of the word, and turns shift off. A hold ends spelling or teaches a word only by committing a space or punctuation, under the rules below.

**A spelled word is offered.**

The editor keeps a record of where each word starts, and of how each character was entered: tapped in which mode, predicted or opened, and with shift or without. It also records whether a letter has just been deleted. The rules about learning and spelling are proved for the word as it's recorded. **That the record is right is only tested,** except in the one run of presses below.
- With learning on, a word that has a tapped letter is known once it ends, unless it has a letter that's on no key. Accept, `:switch_mode`, `finish` and `open` teach all of it, on both sides of the cursor. A tapped space or punctuation teaches the part before it.
- A number in front of the word is left out, unless it was tapped while spelling or in tapping mode, and each of its digits takes a press.
- A move either learns nothing and keeps the mode, or ends spelling and learns the whole word. If it commits a space or punctuation, the rules for those apply instead.
- Nothing is learned unless the word at the cursor has a tapped letter.
- In predictive mode, spell carries on the word before the cursor if that has a letter, and ends with a letter or a digit, or if a letter has just been deleted. Otherwise it starts a new word, as it does after a number.
- With the cursor after a letter of the word and nothing provisional, spell and backspace, in either order, leave the user tapping into that same word, less the letter.
- Accept and `:switch_mode` end spelling, and so does white space when it's committed. Punctuation that isn't part of the word does too, but only once the word has a letter or a digit before the cursor. If `:spell` commits the space or punctuation, spelling starts again.
- Apart from a move, no other press or tick ends spelling. For a key with just one character in the middle of a word, that's only tested.
- A known word is never forgotten, and pressing its keys offers it, at any pace, when they start a new prediction.
- A word that was just spelled is offered even while the space after it is still provisional. If the space is on the word's own first key, it has to time out first.
- One run of presses is proved from start to finish: press spell, tap a word, end it and press its keys, and the word is offered. That covers words of small letters, with no shift or opening mark, with next between the letters, and with every press at the same time. The run starts between words or straight after a number, with no word straight after the cursor.
- With `learns_words` off, no press, hold, tick, `finish` or `open` changes the dictionary.

**The latest word comes first.**
- Teaching a word that isn't in the list files it ahead of the other learned words with its keys, and makes it the last of `learned`. The rest of `learned` keeps its order, and no word is there twice.
- That the editor teaches a known word again as it ends, that the list's words stay ahead, and that words are offered in the order that they're filed in, are only tested.

## What's only tested
The editor is compared with a plain model over generated presses. That and the other tests are all that cover:
- which characters are letters, digits and joiners, that white space is none of those, that no digit has a capital, and that a capital is a letter on the same key as its small one. The proofs above take these as they find them.
- where capitals go, and how a word takes one
- the record of where words start and how each character was entered. It's what makes sure that:
  - a word stays whole as it's tapped, and a mended word is learned as it ends up
  - words that touch stay two
  - a mended word keeps its tapped digits through later deletions and moves
  - another change, a move or the end of the word stops a letter from counting as just deleted
  - a tapped or held digit counts as entered in the current mode, and a number from before spell stays out
  - a capital from shift is learned, and an automatic one isn't unless the word has others
  - an opened text's characters aren't tapped, and its capitals are the user's own
- which moves leave a word, that accept doesn't divide one, and that moving back to an accepted word goes back into it
- that a letter, a digit or a joiner on a key of its own leaves spelling going in the middle of a word
- that nothing but the word that has ended is learned, and the order of `learned` over a session
- the mode after `finish` or `open`
- the order of the matches, that the saved words restore it, and which one is shown after shift
- the stand-in that's shown while no word matches, that it has the keys that were pressed, and that it has no digit
- which layouts are accepted, the phone's keys and the default options
- that the time for a press or a hold grows no faster than the word, the text or the number of matches

A few of the package's own assumptions are checked as it runs, and would panic if they broke. The proofs are about calls that return, so they don't rule that out. The main one is that the dictionary accepts every word that can be spelled on its keys.
