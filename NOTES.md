# Notes

## Rules that must always hold
1. Every word that I'm offered matches the keys that I pressed.
2. Cycling shows me every match once before any comes round again.
3. A letter that I'm tapping is committed by a timeout or a different key, and it's the letter that I saw.
4. A word that I've spelled is offered whenever I press its keys again, unless it has a letter that's on no key. An opening mark is no part of it, and nor is a number that I spelled it after. A word's own leading digits count as such a number if I start spelling straight after them, unless I've just deleted a letter. However I mend it, other digits in front of it are left out only by rule 5, or because they came from predictive mode or an opened text.
5. A stand-in never shows a digit, and a word that I've spelled never comes back with a digit in front that took no press.
6. Text that I've committed changes only when I delete it, or the program takes it or opens another. Moving the cursor never changes it, beyond committing what I saw. What I enter or delete changes it only at the cursor.
7. My sentences begin with a capital, unless I say otherwise. But text that's already there never gains or loses one.
8. Punctuation never ends spelling before my word has a letter or a digit, and white space always ends it. Only the part before the cursor counts.
9. A word that I've spelled or mended is learned whole, wherever in it the cursor is when it ends. Replacing a letter never divides it, whichever of spell and backspace I press first.
10. Of the learned words for my keys, the one that I spelled last comes first.
11. No word of my text is learned unless I tapped a letter of it, and with learning off, nothing that I enter gets into the dictionary.
12. A held key gives its digit once, and keeps what I'd entered before it went down, just as I saw it. Only rules 3 and 6 outrank this: if the press was another tap of the same key, and times out before the hold, the character that it moved on to stays.

## Other rules
These are the ones that neither SPEC.md nor README.md gives.

### Keys and time
- A layout is refused if a key is empty or listed twice, a character is repeated, or a letter's two cases are on different keys.
- A key with a single character commits it at once. If that's a digit, holding the key adds nothing.
- A timeout ends exactly at its deadline, and counts from the last tap. A time that's earlier than the last one is accepted, and times nothing out.
- A press or a hold at or after the deadline comes after the timeout, with or without a tick. So if a timed-out space has ended spelling, a change of mode goes from prediction to tapping.
- A held digit can be a decimal digit of any script, such as "٣", but not "²". For shift, spelling and learning, it counts as tapped in the current mode.
- `finish` and `open` come between a press and its hold. A call that fails doesn't, and nor does a hold that's no more than a tick.

### Prediction
- Words of equal weight keep the list's order, and a word that's listed twice keeps its greater weight. A learned word that the program then adds ranks as a word of the list, and keeps its place among the words to save.
- Spellings that differ in case are different words, but are offered once where a capital makes them look the same. If both "May" and "may" are known, taking the capital away with shift gives "may".
- Adding or taking back a press returns to the first match, and shift keeps the chosen one.
- A stand-in is the start of the heaviest word that fits the most presses, and then the first letter of each remaining key. Among equally heavy words, or learned ones, it follows the one with the lowest key codes. A digit that takes no press is left out of it, and any other shows as its key's first letter. It's committed as shown.

### Capitals
- A sentence starts the text or a line, or follows `.`, `?` or `!` and a space. Quotes and brackets may come between, but not `,`, `;` or `:`. Abbreviations aren't recognized, so "e.g. " gives a capital too.
- A word with capitals of its own, such as "iPhone", isn't given another.
- Shift reverses the automatic choice, and lasts over a move. `finish` and `open` turn it off.
- A word is learned without its automatic capital, whether that letter was tapped or predicted, unless it has other capitals, as "NASA" does. The capitals of an opened text count as mine.

### Where a word starts and ends
- A word can have digits, and single apostrophes (`'` or `’`) or hyphens inside it. One at either end isn't learned. Punctuation is any character that isn't a letter, a digit or white space.
- Accept, a change of mode, `finish` and `open` end spelling at any point. `finish` and `open` keep tapping mode.
- Only the text before the cursor decides automatic capitals, where spell starts a new word, and whether punctuation ends spelling. A word that spell starts takes in any letters after the cursor, and the word before it ends.
- After accept, the next letters are a new word even with no space, unless the word has a letter or a digit after the cursor. Moving back to the end of an accepted word goes back into it, and so does deleting the space or punctuation after it. If a hyphen or an apostrophe and another word follow, that stays a word of its own.
- Two words that touch stay two as I move through them, and when I delete letters where they meet. Deleting the space or punctuation between two words makes them one.
- A move inside the word, or to either end of it, learns nothing, and spelling goes on. Any other move ends both, even if the word is still empty. A move that has nowhere to go only commits what's provisional.
- After a space or punctuation that I put inside a word, I'm in the rest of it, even if that starts with an apostrophe or a hyphen. Between two of those, as in "ab-|-cd", I'm in both words. They end together, at any move too, and are learned separately, the left one first.

### Numbers and mends
- A number is a word that has no letter so far. While I'm spelling, a number from before spell stays out of my word, whether I delete back into it, or move past its tapped digits in a word that has no letter. A digit in front that wasn't tapped is left out along with all that's before it.
- A mend outranks that, and starts when I delete a letter. Spell carries on the word if that was my last change to the text, and I haven't moved or ended the word since. What's only provisional is no change, and a move that has nowhere to go is no move. What's left of the word isn't taken for a number while I go on spelling it, even if I delete a digit of it, or move in it. Nor does deleting a digit while spelling divide a word that has a letter after the cursor.
