# Notes

## Open questions
SPEC.md is a short brief, so these were decided without the owner.

- **What are the keys of a word that has punctuation in it?** Prediction "takes one press per letter", so here punctuation takes none: "don't" is 3668, and 487 offers both "its" and "it's". A key without letters always ends a predicted word.
- **Where does a learned word rank?** After the words of the list, so that a typo never displaces a common word. Some phones put it first.
- **What is shown when no word matches?** A stand-in that has one letter for each press, with no alternatives. It's committed as shown if the user carries on, and isn't learned.

## Rules that must always hold
1. Every word that I'm offered matches the keys that I pressed.
2. Cycling shows me every match once before any comes round again.
3. A letter that I'm tapping is committed by a timeout or a different key, and it's the letter that I saw.
4. A word that I've spelled is offered whenever I press its keys again.
5. Text that I've committed changes only when I delete it or the program takes it.
6. My sentences begin with a capital, unless I say otherwise.
