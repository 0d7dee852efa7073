# Notes

## Rules that must always hold
1. Every word that I'm offered matches the keys that I pressed.
2. Cycling shows me every match once before any comes round again.
3. A letter that I'm tapping is committed by a timeout or a different key, and it's the letter that I saw.
4. A word that I've spelled is offered whenever I press its keys again, unless it has a letter that's on no key. An opening mark is no part of it, and nor is a separate number that I spelled it after. A word's own leading digits count as such a number if I start spelling straight after them, unless I've just deleted a letter. Otherwise, digits in front of it are left out only by rule 13, or because they came from predictive mode or an opened text, however I mend it.
5. Text that I've committed changes only when I delete it, or the program takes it or opens another. Moving the cursor never changes it, beyond committing what I saw. What I enter or delete changes it only at the cursor.
6. My sentences begin with a capital, unless I say otherwise. But text that's already there never gains or loses one.
7. With learning off, nothing that I enter gets into the dictionary.
8. Punctuation never ends spelling before my word has a letter or a digit, and white space always ends it. Only the part before the cursor counts.
9. A word that I've spelled or mended is learned whole, wherever in it the cursor is when it ends.
10. A word of an opened text is never learned unless it has a letter that I tapped.
11. A held key gives its digit once, and never a second time.
12. Holding a key keeps what I'd entered before it went down, just as I saw it. Only rules 3 and 5 outrank this: if the press was another tap of the same key, and times out before the hold, the character that it moved on to stays.
13. A stand-in never shows a digit, and a word that I've spelled never comes back with a digit in front that took no press.
14. Of the learned words for my keys, the one that I spelled last comes first.
15. Deleting a letter and spelling another in its place never divides my word, whichever of spell and backspace I press first.

## Other rules
- A character on a key without letters takes no press in prediction, so "b10" is offered for 2. Otherwise a learned "a1" would get in the way of "a.". Such a key always ends a predicted word.
- Learned words rank after the words of the list, latest first. One is the latest again whenever it ends with a tapped letter in it, even by a move, or the program teaches it again.
- A learned word that the program then adds ranks as a word of the list, and keeps its place among the words to save.
- Words of equal weight keep the list's order. A word that's listed twice keeps its greater weight. Choosing a predicted word changes no order.
- Spellings that differ in case are different words, but are offered once where a capital makes them look the same. If both "May" and "may" are known, taking the capital away with shift gives "may".
- A predicted word has no timeout. Adding or taking back a press returns to its first match, and shift keeps the chosen one.
- A stand-in is the start of the heaviest word that fits the most presses, and then the first letter of each remaining key. Among equally heavy words, it follows the one with the lowest key codes. A digit that takes no press is left out of it, and any other shows as its key's first letter.
- A stand-in is committed as shown, and is learned only as part of a word that has a tapped letter.
- A timeout ends exactly at its deadline, and counts from the last tap. A time that's earlier than the last one is accepted, and times nothing out.
- A press at or after the deadline comes after the timeout, with or without a tick. So if a timed-out space has ended spelling, a change of mode goes from prediction to tapping.
- A key with a single character commits it at once. If that's a digit, holding the key adds nothing.
- A hold at or after the deadline comes after the timeout too, with or without a tick. It never replaces a character that has timed out.
- A key's digit can be a decimal digit of any script, such as "٣", but not "²".
- A hold that's no more than a tick counts as one between another key's press and its hold. A press or a hold that fails doesn't come between them either, but `finish` and `open` do.
- Taps never skip a character, even if a capital makes two look the same.
- A layout is refused if a key is empty or listed twice, a character is repeated, or a letter's two cases are on different keys.
- A sentence starts the text or a line, or follows `.`, `?` or `!` and a space. Quotes and brackets may come between, but not `,`, `;` or `:`. Abbreviations aren't recognized, so "e.g. " gives a capital too.
- A word with capitals of its own, such as "iPhone", isn't given another.
- Capitals are Unicode's default ones, whatever the language.
- Shift reverses the automatic choice for the very next character or predicted word, even a space or a quote, and even after a move.
- Punctuation is any character that isn't a letter, a digit or white space. Until the word that's being spelled has a letter or a digit, any amount of it is committed as usual, and spelling goes on. Accept, a change of mode and `finish` end spelling at any point.
- `finish` and `open` keep tapping mode, and turn shift off.
- A word is learned in tapping mode too, if any of its letters was tapped. That happens when it ends: at a space or punctuation, accept, a change of mode, a move out of it, `finish` or `open`.
- A spelled word can have digits, and single apostrophes (`'` or `’`) or hyphens inside it. One at either end isn't learned, so "goin'" comes back as "goin". Combining marks count as letters, but U+FE0E and U+FE0F are punctuation. A number isn't learned.
- Teaching a word that has one of those two marks, and otherwise only digits, apostrophes and hyphens, does nothing and doesn't fail. Earlier versions could save such a word.
- A word is learned without its automatic capital, whether that letter was tapped or predicted, unless it has other capitals, as "NASA" does. The capitals of an opened text count as mine.
- If my last change to the text was deleting a letter, and I haven't moved or ended the word since, spell carries on the word that I'm in. That outranks the next two rules. What's only provisional is no change, and a move that has nowhere to go is no move.
- After accept, the next letters are a new word even with no space. Otherwise, spell straight after a word that has a letter, such as "good1", carries on that word, so that it can be mended. In predictive mode, spell after an apostrophe or a hyphen ends the word before it, and starts a new one, which takes in any letters after the cursor.
- In predictive mode, spell straight after a number starts a new word, so "10", spell, "kg" learns "kg". A number is a word that has no letter so far. Digits and letters that are tapped in one go, after spell or in tapping mode, are one word, such as "3D".
- Deleting the space or punctuation after a word goes back into that word, even if it was accepted. But while spelling, deleting back to a number from before spell, or into one, starts a new word there. So does moving past tapped digits from before spell, in a word that has no letter.
- Deleting a letter never starts a new word. What's left of that word isn't taken for a number while I go on spelling it, even if I then delete a digit of it, or move in it. Nor does deleting a digit divide a word that has a letter after the cursor.
- If a digit comes before a word's first letter, and was entered in predictive mode or came with an opened text, what's learned starts after it.
- If what's left still has a digit that takes no press before its first letter, it starts at that letter. Words that the program lists or teaches are offered as given.
- Automatic capitals, where spell starts a new word, and whether punctuation ends spelling depend only on the text before the cursor.
- A move inside the word, or to either end of it, learns nothing, and spelling goes on. Any other move ends both, even if the word is still empty. A move that has nowhere to go only commits what's provisional.
- A space or punctuation inside a word ends only the part before it. I'm then in the rest, even if that starts with an apostrophe or a hyphen.
- Between two of those, as in "ab-|-cd", I'm in both words. They end together, at any move too, and are learned separately, the left one first.
- Accept doesn't divide a word that has a letter or a digit after the cursor. Moving back to the end of an accepted word goes back into it. If a hyphen or an apostrophe and another word follow, that stays a word of its own.
- Two words that touch stay two as I move through them, and when I delete letters where they meet. There I'm in the second, so a mend belongs to that. Deleting the space or punctuation between two words makes them one.
