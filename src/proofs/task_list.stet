// A zero byte isn't lost when a list is split into lines and words.
part of task_list

proof fn zero_is_in_a_line(text: [u8]) {
  claim if text.has(0) {
    any line in text.parts('\n') { line.has(0) }
  }

  end = text.find_or_end('\n')
  if end < text.size { zero_is_in_a_line(text[end + 1..]) }
}

proof fn zero_is_in_a_word(text: [u8]) {
  claim if text.has(0) {
    any word in text.word_list() { word.has(0) }
  }

  start = text.word_start(0)
  if start < text.size { zero_is_in_a_word(text[text.word_end(start + 1)..]) }
}
