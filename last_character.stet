// Reads a text from its end, and gives claims the words to say so.

// Returns a text's last character and what comes before it, or none if it's empty.
pub fn split_last(text: Str) -> (Str, Char)? {
  claim (result is none) == text.is_empty()
  claim if result is some((before, c)) {
    text == before + "{c}" and without_last(text) == before and last_of(text) == c
  }

  var before = text
  c = try before.next_back()
  (before, c)
}

// The text without its last character. An empty text stays empty.
pub spec fn without_last(text: [u8]) -> [u8] {
  opaque

  claim result.size == 0 or result.size < text.size

  text[..last_start(text)]
}

pub spec fn last_of(text: [u8]) -> Char? {
  opaque

  claim if text.size == 0 { result is none }

  at = last_start(text)
  if at < text.size and utf8_whole(text, at) { Char.of(u32(utf8_point(text, at))) } else { none }
}

spec fn last_start(text: [u8]) -> Int {
  end = text.size
  if text.is_boundary(end - 1) { return end - 1 }
  if text.is_boundary(end - 2) { return end - 2 }
  if text.is_boundary(end - 3) { return end - 3 }
  max(end - 4, 0)
}

// Those two mean just what they say, however many bytes the character takes.
pub proof fn undoes_adding(before: [u8], c: Char) {
  claim without_last(before + "{c}") == before and last_of(before + "{c}") == c
}
