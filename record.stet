// How each character of the text was entered, which says whether a word was spelled out.
import ./characters { is_letter, is_letter_or_digit }

// A character came with an opened text, or was entered in one of the modes. The number is for
// `DigitRule`, which alone makes and reads it.
pub type Source = opened | predictive | tapping | spelling(Size)

// One character of the text. `meant` is what it was before any automatic capital.
pub data Entered { shown: Char, meant: Char, source: Source }

// In predictive mode, only the keys without letters are tapped, and those don't count.
pub fn Entered.is_tapped(self) -> Bool { @source is :tapping | :spelling(_) }

// Takes a text as it's shown, and without its automatic capital.
pub fn untapped(shown: Str, meant: Str, source: Source) -> List<Entered> {
  claim text_of(result) == shown and every each in result { each.source == source }

  var entered = List<Entered>(), meant_rest = meant
  for c in shown.chars {
    invariant text_of(entered) + _rest == shown

    small = meant_rest.next_char() else panic("a capital replaces one character")
    entered.push(Entered { shown: c, meant: small, source })
  }

  entered
}

pub spec fn text_of(entered: [Entered]) -> [u8] {
  opaque

  last = entered.last() else return []
  text_of(entered[..entered.size - 1]) + "{last.shown}"
}

pub spec fn has_tapped_letter(word: [Entered]) -> Bool {
  word.any(each => each.is_tapped() and is_letter(each.shown))
}

pub spec fn has_letter(word: [Entered]) -> Bool { word.any(each => is_letter(each.shown)) }

// A word that has neither a letter nor a digit is empty, or just a joiner.
pub spec fn has_begun(word: [Entered]) -> Bool { word.any(each => is_letter_or_digit(each.shown)) }
