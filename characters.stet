// The kinds of character that the rest of the package tells apart.
import unicode

// Combining marks count, since scripts such as Thai and Devanagari write their vowels with them.
pub fn is_letter(c: Char) -> Bool {
  unicode.is_letter(c)
    or (unicode.category(c) is :nonspacing_mark | :spacing_mark and not is_emoji_selector(c))
}

// These two marks only say how to draw the emoji before them, so they're punctuation, as that is.
pub fn is_emoji_selector(c: Char) -> Bool { c is '\u{fe0e}' | '\u{fe0f}' }

pub fn is_letter_or_digit(c: Char) -> Bool { is_letter(c) or unicode.is_digit(c) }

// These can be inside a word, as in "don't" and "e-mail".
pub fn is_joiner(c: Char) -> Bool { c is '\'' | '’' | '-' }

// Returns the same character for every case of a letter. Unicode's case folding won't do, since it
// keeps the Turkish ı apart from its own capital.
pub fn caseless(c: Char) -> Char { unicode.lower_char(unicode.upper_char(c)) }
