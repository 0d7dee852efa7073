// How the text before the cursor follows the list of its characters.
part of draft

proof fn ends_alike(entered: [Entered]) {
  claim last_of(text_of(entered)) == entered.last()?.shown
  claim text_of(entered).is_empty() == entered.is_empty()
  claim if entered.size > 0 {
    without_last(text_of(entered)) == text_of(entered[..entered.size - 1])
  }

  if entered.last() is some(last) {
    undoes_adding(text_of(entered[..entered.size - 1]), last.shown)
  }
}

proof fn texts_join(first: [Entered], second: [Entered]) {
  claim text_of(first + second) == text_of(first) + text_of(second)

  if second.size > 0 { texts_join(first, second[..second.size - 1]) }
}
