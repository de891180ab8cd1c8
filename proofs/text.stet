// The lemmas behind wrapping_loses_no_text.

part of proved

proof fn letters_keep_text(word: Word, room: Int) {
  claim text_of_words(split_word(word, room)) == word.text.bytes

  if word.letters.size > 0 and word.width + word.hyphen.width > room {
    flat_map_same(
      split_word(word, room),
      each => each.text.bytes,
      word.letters,
      letter => letter.text.bytes,
    )
  }
}

proof fn splitting_keeps_text(words: [Word], room: Int, marks: [u8]) {
  require every word in words { has_only(word, marks) }
  claim text_of_words(split_words(words, room)) == text_of_words(words)
  claim every word in split_words(words, room) { has_only(word, marks) }

  if words.last() is some(last) {
    splitting_keeps_text(words[..words.size - 1], room, marks)
    letters_keep_text(last, room)
  }
}

proof fn filling_keeps_text(lines: [Line], words: [Word], marks: [u8]) {
  require are_lines_of(lines, words), every word in words { has_only(word, marks) }
  claim without(text_of_lines(lines), marks) == without(text_of_words(words), marks)

  if lines.last() is some(last) {
    earlier = lines[..lines.size - 1]
    prove every start in 0..words.size {
      if is_line_of(last, words[start..]) and are_lines_of(earlier, words[..start]) {
        without(text_of_lines(lines), marks) == without(text_of_words(words), marks)
      }
    } by {
      filling_keeps_text(earlier, words[..start], marks)
      spaces_add_no_text(words[start..words.size - 1], marks)
      prove text_of_words(words) == text_of_words(words[..start]) + text_of_words(words[start..])
    }
  }
}

proof fn spaces_add_no_text(words: [Word], marks: [u8]) {
  require every word in words { has_only(word, marks) }
  claim without(spaced_text(words), marks) == without(text_of_words(words), marks)
}
