// How the text before the cursor follows the list of its characters.
part of draft

proof fn ends_alike(entered: [Entered]) {
  claim last_of(text_of(entered)) == entered.last()?.shown
  claim text_of(entered).is_empty() == entered.is_empty()
  claim if entered.size > 0 {
    without_last(text_of(entered)) == text_of(entered[..entered.size - 1])
  }
}

pub proof fn word_ends_text(draft: Draft) {
  claim if draft.word_before_spec().last() is some(last) { last_of(draft.before) == last.shown }
}
