# Reviews

## 2027-01-07, at ccfd409
**No bug found.**

### What I tried
- README's example, from a new project that adds the package, and the edges of holding, spelling, mending and capitals in the demo.
- Six million random steps from a caller, on 40,000 drawn layouts with odd capitals, combining marks, other scripts' digits, line ends and negative key codes. Nothing panicked, and ticks never changed an outcome. Each of 190,000 holds in time kept what was shown and gave one digit, and in tapping mode matched tapping that digit. Each of 285,000 learned words was in the text, and was offered for its keys.
- Half a million words, on a phone's keys and on two keys: under a second to load, and 1.3 ms for the slowest press. Opened texts of a million characters, as one word, one number, all hyphens or short words: 44 ms for the slowest press.
- Negative and backward times, and the longest timeout.
- The limits that the owner has settled ("b10", "goin'", "3D" to "Ds"). They behave as README says.

### For the owner to decide
Each follows a rule in NOTES.md, but could hurt a user. They're in order of harm, and the presses are arguments for the demo.

1. **A late hold gives a wrong number.** `1d 0d` gives "10", but `1_d 0_d` gives ".1 0". Keys 0 and 1 are tapped even in predictive mode, so a program whose hold takes as long as the timeout gets this every time, with no failure. In tapping mode, `m 222 2_d` gives "2", and the "C" that was shown is gone. The ticket lets the program decide how long a hold takes. This is the open question in NOTES.md.
2. **A unit can come back with part of an old reading.** `m 1d 1 0d 55 4 0_` enters "1.0kg" in tapping mode, and learns "0kg". Then `m 1d 54 =`, meant as "1kg", gives "10kg". Tapped digits stay with their word so that "3D" can be taught. Should that hold for the digits after a decimal point?
3. **Rule 4 says more than the program does.** It leaves out any number from before spell. But `m 1d 0d m 54 e s 7777 =` taps "10" in tapping mode, predicts "jg", spells "s", and learns "10jgs". The later rule that tapped digits count wins here. Should the rule's wording change, or what's learned?
4. **Mending the letter after a hyphen or an apostrophe teaches only part of the word.** `open:e-nail "lll b s 6 ="` gives "e-mail" and learns "mail". With spell before the backspace, it learns "e-mail". In the same way, `"open:don'y" "b s 8 0_"` learns "t". Spell starts a new word there, though rule 9 says that a mended word is learned whole.
5. **Some emoji count as letters.** "❤️" ends with the combining mark U+FE0F. So `"open:I ❤️" "s 9999 666 777 55 ="` doesn't learn "zork", and `"open:Done. ❤️ " 4663` shows "good" with no capital. With "😀" it's learned, and has the capital.
6. **Only a line feed starts a line.** After an opened "Done" and a lone carriage return, or U+2028, 4663 shows "good" and not "Good".

## 2027-01-07, at bd63b14
**No bug found.** This looked where the review above didn't, mostly from a separate project that adds the package.

### What I tried
- The record of a word, which is only tested. I ran every sequence of up to six presses from four starting texts (32 million), and 400,000 random ones of sixteen. I checked that each tapped letter ends up in a learned word, and that entering and deleting a character, or a step away and back while spelling, doesn't change what's learned. The exceptions that I read all follow NOTES.md, and 2 and 3 below came from them.
- The assumption that the dictionary accepts whatever can be spelled. I put each of 1.1 million code points on a key, and spelled with it, with and without shift and an automatic capital. Nothing panicked, and all 148,202 letters were offered again.
- Layouts for Turkish, Greek, Persian, Catalan and Armenian, and ones with only capitals, or with a space or punctuation on a key with letters.
- Half a million words in sorted order, with equal, rising and falling weights: about a second at most to load, on a phone's keys or on two. Loading does grow with the square of the words that share their keys. 100,000 serial numbers with the same keys took 12 s, and half a million words on a single key took 76 s. Nobody could cycle through those, so I don't count it.
- `stet release`, in a scratch copy, which passes.

### For the owner to decide
Each comes from a rule in NOTES.md or a limit in README.md, but could hurt a user. They're in order of harm, and presses in backticks are arguments for the demo.

1. **A typo stays ahead of its correction for good.** `"s 9999 666 777 5 0_ b s b 55 0_ 9675"` spells "zorj", goes straight back and mends it to "zork". Those keys then show "zorj" first, every time. Use doesn't change the order, and a program can only drop a word by making a new dictionary and editor.
2. **Mending a word that starts with a digit loses the digit.** `"s 2d 6 3 0_ b l s b 66 ="` spells "2md" and mends it to "2nd", but learns "nd", so 263 doesn't offer "2nd". The 2 counts as a number from before the second spell, though it was spelled as part of this word. In tapping mode, the same mend learns "2nd". Should rule 9 win here?
3. **Mending the last letter of a word that touches the next teaches the wrong word.** `"s 9999 666 777 5 = s 2 = l b s 55 ="` mends "Zorj" to "Zork" in front of "a". It learns "ka", and not "zork", since the cursor is in the second word.
4. **A stand-in can bring digits that were never pressed.** `"s 1d 0d 55 4 0_ 1d 5 ="` teaches "10kg", and then 1 and one press of 5 commit "110k". It's like case 2 above, but needs only the word's first key, if no heavier word starts with that.
5. **Some alphabets fit less well than README's "any alphabet" suggests.**
   - A Turkish layout in alphabetical order, `[(1, "gğhı"), (2, "ijkl")]`, is refused with "'i' is assigned twice", though it has one i. So is a Greek one with σ and ς on different keys. README doesn't say that these have to share a key.
   - With "ıs" and "is" both listed, choosing "is" and pressing shift twice gives "ıs". NOTES.md says that shift keeps the chosen word, but by the settled limit on Turkish capitals, both have become one "Is".
   - A Persian zero-width non-joiner, or the dot in Catalan "col·la", ends spelling in the middle of a word. Spelling "col·la" learns only "col".
   - An Armenian full stop, a Greek question mark or "…" gives the next sentence no capital.
6. **A key of emoji can stop working in predictive mode.** With "😀❤️👍" on a key, a press shows an invisible U+FE0F that never times out, since that counts as a letter. With a plain "❤", the key is tapped and gives "😀". This adds to case 5 above.
7. **A word's own capital can't be taught at the start of a sentence.** `"s 444 11111 555_555 0_ 455"` spells "I'll", and then offers "i'll". Shift there gives a small letter. On a device whose fields mostly begin with a name, that's the usual case.
