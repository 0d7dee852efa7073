# Notes

## Open questions
SPEC.md is a short brief, so these were decided without the owner.

- **What are the keys of a word that has punctuation in it?** Prediction "takes one press per letter", so here punctuation takes none: "don't" is 3668, and 487 offers both "its" and "it's". A key without letters always ends a predicted word. A phone's 0 and 1 have no letters either, so a spelled "b10" is offered for 2, and not for 210.
- **Where does a learned word rank?** After the words of the list, so that a typo never displaces a common word. Some phones put it first.
- **What is shown when no word matches?** A stand-in that has one letter for each press, with no alternatives. It's committed as shown if the user carries on. It's only learned as part of a word that has a tapped letter, as when "comp" is tapped out to "compile". That also lets in a stand-in that follows a tapped letter with no space.
- **Is an apostrophe at either end part of a spelled word?** It's taken for a quote, so "goin'" is learned as "goin". Keeping it would also learn the last word of a quotation with its closing mark.
- **Which word is learned when spell follows other text with no space?** After accept it's just the new letters, so "good", accept, spell, "s" learns "s" and not "goods".
- **Should shift wait for a letter?** A space or an opening quote uses it up, so it has to be pressed after them. It could last until the next letter.
- **Should taps skip a letter that a capital makes look the same?** They don't, so that a letter always takes the same number of taps. At the start of a sentence, a key with "abAB" shows A, B, A, B, and one with "σς" shows Σ twice.
- **Do capitals need to know the language?** They're Unicode's default ones. So a Turkish i becomes I, a layout with i and ı on different keys is refused, and a µ that starts a sentence becomes a Greek Μ. The caller could supply the capitals instead.

## Rules that must always hold
1. Every word that I'm offered matches the keys that I pressed.
2. Cycling shows me every match once before any comes round again.
3. A letter that I'm tapping is committed by a timeout or a different key, and it's the letter that I saw.
4. A word that I've spelled is offered whenever I press its keys again. An opening mark is no part of it, and nor is a number that I entered before spell took me out of prediction.
5. Text that I've committed changes only when I delete it or the program takes it.
6. My sentences begin with a capital, unless I say otherwise.
7. With learning off, nothing that I enter gets into the dictionary.
8. Punctuation never ends spelling before my word has a letter or a digit, and white space always ends it.

## Other rules
- Words of equal weight keep the list's order. A word that's listed twice keeps its greater weight. Use doesn't change the order.
- Spellings that differ in case are different words, but are offered once where a capital makes them look the same. If both "May" and "may" are known, taking the capital away with shift gives "may".
- A predicted word has no timeout. Adding or taking back a press returns to its first match, and shift keeps the chosen one.
- A stand-in is the start of the heaviest word that fits the most presses, and then the first letter of each remaining key. Among equally heavy words, it follows the one with the lowest key codes.
- A timeout ends exactly at its deadline, and counts from the last tap. A time that's earlier than the last one is accepted, and times nothing out.
- A press at or after the deadline comes after the timeout, with or without a tick. So if a timed-out space has ended spelling, a change of mode goes from prediction to tapping.
- A key with a single character commits it at once.
- A layout is refused if a key is empty or listed twice, a character is repeated, or a letter's two cases are on different keys.
- A sentence starts the text or a line, or follows `.`, `?` or `!` and a space. Quotes and brackets may come between, but not `,`, `;` or `:`. Abbreviations aren't recognized, so "e.g. " gives a capital too.
- A word with capitals of its own, such as "iPhone", isn't given another.
- Shift reverses the automatic choice for one tapped character or predicted word.
- Punctuation is any character that isn't a letter, a digit or white space. Until the word that's being spelled has a letter or a digit, any amount of it is committed as usual, and spelling goes on. Accept, a change of mode and `finish` end spelling at any point.
- `finish` keeps tapping mode.
- A word is learned in tapping mode too, if any of its letters was tapped. That happens when it ends: at a space or punctuation, accept, a change of mode or `finish`.
- A spelled word can have digits, and single apostrophes (`'` or `’`) or hyphens inside it. Combining marks count as letters. A number isn't learned.
- A word is learned without its automatic capital, whether that letter was tapped or predicted, unless it has other capitals, as "NASA" does.
- After accept, the next letters are a new word even with no space. Otherwise, spell straight after a word that has a letter, such as "good1", carries on that word, so that it can be mended. In predictive mode, spell after an apostrophe or a hyphen ends the word before it, as accept does.
- In predictive mode, spell straight after a number starts a new word, so "10", spell, "kg" learns "kg". A number is a word that has no letter so far. Digits and letters that are tapped in one go, after spell or in tapping mode, are one word, such as "3D".
- Deleting the space or punctuation after a word goes back into that word, even if it was accepted. But while spelling, deleting back to a number from before spell, or into one, starts a new word there.
