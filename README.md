# numberpad
This package lets people enter text on a device that has only a few keys, such as a remote control or a handheld meter. You assign letters to the keys, supply a weighted word list and send timed presses. The user presses once for each letter, and picks from the words that match. If their word is missing, they spell it out by tapping each key until its letter comes up, and it's predicted from then on. Sentences get their capitals automatically.

## Entering text
Add the package to your project with `stet add PATH/TO/THIS/FOLDER local/numberpad`. This program predicts one word, spells another, and then predicts that too.

```stet
import local/numberpad { Dictionary, Editor, Layout }

fn main() {
  dictionary = Dictionary.new(Layout.phone(), [("good", 90), ("home", 70), ("gone", 50)])
  var editor = Editor.new(dictionary)

  // Each press has a time, which is a Duration since any start that you like, such as power-on.
  for key in [4, 6, 6, 3] { editor.press(:key(key), 1s) }
  Console.print(editor.alternatives().join(" "))  // Good Home Gone
  editor.press(:next, 2s)
  editor.press(:key(0), 3s)  // A space commits "Home".

  // "hog" isn't in the list, so tap it out: 44 is h, 666 is o and 4 is g.
  editor.press(:spell, 4s)
  for key in [4, 4, 6, 6, 6, 4, 0] { editor.press(:key(key), 5s) }
  editor.tick(6s)  // The timeout commits the space, and the word is learned.

  // It now takes one press for each letter.
  for key in [4, 6, 4] { editor.press(:key(key), 7s) }
  Console.print(editor.provisional())  // hog
  Console.print(editor.finish())       // Home hog hog
}
```

A word or a character is *provisional* while the user can still change it, and is then *committed* to the text. After each press, draw `before_cursor()`, `provisional()` and `after_cursor()`, in that order. `committed()` is the text on both sides of the cursor. If `deadline()` returns a time, call `tick` then.

`alternatives()` is what the user can cycle through, and `chosen()` is where they are in it. If `pressed()` has keys but there are no alternatives, no word matches yet, so that's the time to offer `:spell`. The provisional word is then a *stand-in*, which has a letter for each press. `mode` and `is_capital()` suit a status line.

`finish()` returns the text and empties the editor. To edit a saved text, pass it to `open`, which finishes the old one without returning it, and leaves the cursor at the end of the new one.

To try all this, run `stet run demo/main.stet`, which plays an example, or give it your own presses, as in `stet run demo/main.stet -- 4663 + 0 s 99996663 0 963`. There `+` is next, `s` is spell, and `l`, `r`, `h` and `e` are left, right, start and end. A `d` holds the last key, and an argument such as `"open:Pump 3 inlet"` opens a text.

## Buttons
Map your device's buttons to these, and pass them to `editor.press(button, now)`. You don't need them all.

| Button | While predicting a word | Otherwise |
|-|-|-|
| `:key(code)` | Adds a letter. A key without letters commits the word, and is tapped. | Taps the key, or in predictive mode starts a word if the key has letters. |
| `:next`, `:previous` | Cycles through the matches. | Commits the tapped character without waiting. |
| `:accept` | Commits the word. | Commits the tapped character, and ends the word. |
| `:backspace` | Takes back the last press. | Drops the tapped character, or else deletes the one before the cursor. |
| `:shift` | Gives or refuses the word a capital. | Does that for the next predicted word or tapped character, even if that's a space or punctuation. |
| `:spell` | Drops the word, and starts spelling. | In predictive mode, starts spelling. |
| `:switch_mode` | Commits the word, and changes to tapping. | Ends the word, and changes between tapping and prediction. Letters that follow with no space still add to it. |
| `:left`, `:right`, `:start`, `:end` | Commits the word, and moves the cursor. | Commits the tapped character, and moves the cursor. Left and right pass one code point, as backspace does. |

Spelling is tapping until the word ends, and then prediction comes back.

**To let a long press enter a digit,** send the press as the key goes down, and call `editor.hold(key, now)` if it stays down. You decide how long that takes, but **make it shorter than the `timeout`**. In any mode, what the user saw before the press is then committed, and so is the first digit among the key's characters. A hold is no more than a tick if its key has no digit, or if anything but ticks has followed that key's press, so it's safe to send one each time that a key repeats.

## Setting up
- **Keys.** `Layout.phone()` has letters on 2 to 9, punctuation on 1 and the space on 0. For your own, give each key a code and its characters, as in `Layout.new([(10, "abcdefghijklm"), (11, "nopqrstuvwxyz"), (12, " .")])`.
- **Words.** Heavier words are offered first. A word is refused if it has a space, no letters, or a letter that's on no key. To skip such words in a long list, call `dictionary.add(word, weight)` for each and catch the failure. A character that isn't on a key with letters takes no press, so "don't" is 3668.
- **Options.** `Editor.new(dictionary, Options { … })` sets the starting `mode`, the `timeout` (1s), `automatic_capitals` and `learns_words`. **Turn `learns_words` off for a password.**
- **Saving what's learned.** Save `editor.dictionary.learned`, which has each word once, latest last. After a restart, pass the words to `dictionary.learn` in that order, and they keep their ranking.

## Spelling and learning in detail
- **A word is learned as it ends,** in any mode, if one of its letters was tapped. It ends at a space or punctuation, accept, a change of mode, a move out of it, `finish` or `open`. All of it is learned, on both sides of the cursor, but a space or punctuation in the middle ends only the part before it.
- **Learned words are offered after your list's,** latest first, so a correction comes before its typo. One is the latest again whenever it ends with a tapped letter in it, or you teach it again, but not when it's only chosen.
- **White space always ends spelling.** Punctuation only does once the word has a letter or a digit, so a word can follow an opening quote, and is learned without it.
- **Spell carries on a word** if it comes straight after one that has a letter, or straight after a letter was deleted. So a spelled "2md" can be mended to "2nd". Otherwise it starts a new word, as it does after a hyphen, an apostrophe or a number.
- **Digits in front of a word are only learned with it if they were tapped or held as part of it,** while spelling or in tapping mode. So "10", spell, "kg" teaches "kg", and to teach "3D" you press spell before the 3. If one of them takes no press, as a phone's 0 and 1 don't, the word is learned from its first letter, so "15kg" teaches "kg".

## Limits
**Digits**
- A hold never replaces a character that has timed out. That stays, and the digit follows it unless it's that very digit. So in tapping mode a late hold of 2 gives "A2", and after 22 it gives "C2". A predicted letter has no timeout.
- A character on a key without letters takes no press in prediction. A phone's 0 and 1 have no letters, so "b10" is offered for 2, and not for 210. Words that you list or teach are offered as given, so a "10kg" among your saved words is offered for 54.
- A digit that came with a predicted word was entered in predictive mode. So a predicted "3D" mended with "s" teaches "Ds", just as "4G" mended with "B" teaches "GB".
- Spell straight after a word's leading digits starts a new word, unless a letter has just been deleted. So spelling an n between the 2 and the d of "2d" teaches "nd", and not "2nd".

**What's learned**
- An apostrophe at either end of a word isn't learned, so "goin'" comes back as "goin".
- Where two words touch, a mend belongs to the second. If "zorj" was accepted straight before "a", mending its j to k teaches "ka".
- A name that's spelled at the start of a sentence is learned without its capital.
- An opened text can have letters that are on no key. A word that has one can be edited, but isn't learned.
- `learn` passes over a saved word whose only letter was U+FE0E or U+FE0F, from when those counted as letters.

**Alphabets and capitals**
- Each Unicode code point is one tap, and nothing is normalized, so write the layout and the words in the same form. Combining marks are letters, except U+FE0E and U+FE0F, which are punctuation like the emoji that they follow.
- A zero-width non-joiner or a middle dot ends a word, so spelling the Catalan "col·la" teaches "col".
- Letters with the same capital, such as ı and i, must share a key, and shift may change between words that differ only in those.
- Only a line feed starts a line, and only ".", "?" and "!" end a sentence.
- Taps never skip a character, even if a capital makes two look the same. At the start of a sentence, a key with "abAB" shows A, B, A, B.
- Capitals are Unicode's default ones, whatever the language, so a Turkish i becomes I. **If your fields begin with units, such as µA or mV, turn `automatic_capitals` off.**

**Speed**
- With half a million words on a phone's keys, loading takes under two seconds on a server's core, and a press takes well under a millisecond on average.
- Loading grows with the square of the number of words that share the same keys.
- Learning a word again takes time in proportion to all the learned words, about a millisecond for each 100,000.

## What's proved
These hold for any layout and word list. The rules for each press are in promises.stet, and those that take several presses are in proved.stet.

**Words match their keys.** A layout has just the keys that you gave it, and a dictionary starts with just your words. The alternatives are exactly the known words that have the keys that were pressed, apart from a capital. Cycling in either direction shows each of them once, and ends where it began.

**What's shown is what's committed.** Taps go through a key's characters in order. The timeout, or any other button but backspace, commits the character as it was shown. A predicted word is committed whole and as it was shown, or not at all. What's entered goes in at the cursor, and only backspace changes text that's already committed. A move goes where it should, and `finish` and `open` hand over the text exactly. A press or a hold fails only for a key that the layout lacks, and then changes nothing.

**A held key gives its digit once.** A hold that comes in time commits what was shown before the press, and then the digit. A second hold adds nothing, and a late one never changes committed text.

**A known word is never forgotten,** and pressing its keys offers it, at any pace, when they start a new prediction. With `learns_words` off, nothing that the editor does changes the dictionary. Teaching a word that isn't in the list files it ahead of the other learned words with its keys, and makes it the last of `learned`, whose other words keep their order.

**A spelled word is offered.** The editor keeps a record of where each word starts, how each character was entered, and whether a letter has just been deleted. These rules are proved for the word as it's recorded, and **that the record is right is only tested.**
- With learning on, a word that has a tapped letter is known once it ends, unless it has a letter that's on no key. Digits in front of it are left out unless they were tapped and each takes a press.
- Nothing is learned unless the word at the cursor has a tapped letter.
- Spell carries on a word or starts a new one as described above. After a letter, spell and backspace in either order leave the user in the same word, less that letter.
- Accept, a change of mode and white space end spelling, and so does punctuation once the word has a letter or a digit. A move either learns nothing and keeps the mode, or ends spelling and learns the whole word, unless it commits a space or punctuation.

One run is proved from start to finish, record and all: press spell, tap a word, end it and press its keys, and the word is offered. That covers words of small letters, with no shift or opening mark, with next between the letters, and with every press at the same time. The run starts between words or straight after a number, with no word straight after the cursor.

## What's only tested
The editor is compared with a plain model over generated presses. That and the other tests are all that cover these:
- The record of a word, which says where words that touch are divided, which digits were spelled as part of a word, how long a mend lasts, and which capitals are the user's own.
- Which characters are letters, digits and joiners, and what their capitals are. The proofs take these as they find them.
- Where capitals go, and which match is shown after shift.
- Which moves leave a word, that accept doesn't divide one, and that a key with just one character leaves spelling going in the middle of one.
- That nothing but the word that has ended is learned, and that the editor makes a known word the latest again.
- The order in which matches are offered, and that the saved words restore it.
- The stand-in, including that it has the keys that were pressed, and no digit.
- Which layouts are accepted, the phone's keys, the default options, and the mode after `finish` or `open`.
- That the time for a press or a hold grows no faster than the word, the text or the number of matches.

A few of the package's own assumptions are checked as it runs, and would panic if they broke. The proofs are about calls that return, so they don't rule that out. The main one is that the dictionary accepts every word that can be spelled on its keys.
