# Reviews

## 2027-01-07, at ccfd409
**No bug found.**

### What I tried
- README's example, from a new project that adds the package, and the edges of holding, spelling, mending and capitals in the demo.
- Six million random steps from a caller, on 40,000 drawn layouts with odd capitals, combining marks, other scripts' digits, line ends and negative key codes. Nothing panicked, and ticks never changed an outcome. Each of 190,000 holds in time kept what was shown and gave one digit, and in tapping mode matched tapping that digit. Each of 285,000 learned words was in the text, and was offered for its keys.
- Half a million words, on a phone's keys and on two keys: under a second to load, and 1.3 ms for the slowest press. Opened texts of a million characters, as one word, one number, all hyphens or short words: 44 ms for the slowest press.
- Negative and backward times, and the longest timeout.
- The limits that the owner has settled ("b10", "goin'", "3D" to "Ds"). They behave as README says.

### For the owner to decide
Each follows a rule in NOTES.md, but could hurt a user. They're in order of harm, and the presses are arguments for the demo.

1. **A late hold gives a wrong number.** `1d 0d` gives "10", but `1_d 0_d` gives ".1 0". Keys 0 and 1 are tapped even in predictive mode, so a program whose hold takes as long as the timeout gets this every time, with no failure. In tapping mode, `m 222 2_d` gives "2", and the "C" that was shown is gone. The ticket lets the program decide how long a hold takes. This is the open question in NOTES.md.
2. **A unit can come back with part of an old reading.** `m 1d 1 0d 55 4 0_` enters "1.0kg" in tapping mode, and learns "0kg". Then `m 1d 54 =`, meant as "1kg", gives "10kg". Tapped digits stay with their word so that "3D" can be taught. Should that hold for the digits after a decimal point?
3. **Rule 4 says more than the program does.** It leaves out any number from before spell. But `m 1d 0d m 54 e s 7777 =` taps "10" in tapping mode, predicts "jg", spells "s", and learns "10jgs". The later rule that tapped digits count wins here. Should the rule's wording change, or what's learned?
4. **Mending the letter after a hyphen or an apostrophe teaches only part of the word.** `open:e-nail "lll b s 6 ="` gives "e-mail" and learns "mail". With spell before the backspace, it learns "e-mail". In the same way, `"open:don'y" "b s 8 0_"` learns "t". Spell starts a new word there, though rule 9 says that a mended word is learned whole.
5. **Some emoji count as letters.** "❤️" ends with the combining mark U+FE0F. So `"open:I ❤️" "s 9999 666 777 55 ="` doesn't learn "zork", and `"open:Done. ❤️ " 4663` shows "good" with no capital. With "😀" it's learned, and has the capital.
6. **Only a line feed starts a line.** After an opened "Done" and a lone carriage return, or U+2028, 4663 shows "good" and not "Good".
