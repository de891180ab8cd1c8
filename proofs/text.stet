// The lemmas behind wrapping_loses_no_text.

part of proved

// The parts spell the text, apart from marks, and their spaces and hyphens are only marks.
spec fn keep_text(parts: [Word], text: [u8], marks: [u8]) -> Bool {
  without(text_of_words(parts), marks) == without(text, marks)
    and every part in parts { has_only(part, marks) }
}

proof fn space_keeps_text(parts: [Word], space: Piece, text: [u8], marks: [u8]) {
  require keep_text(parts, text, marks), without(space.text.bytes, marks).is_empty()
  claim keep_text(with_space(parts, space), text, marks)
}

proof fn letters_keep_text(letters: [Piece], marks: [u8]) {
  require spaces_have_only(letters, marks)
  claim keep_text(parts_of(letters), letters.flat_map(letter => letter.text.bytes), marks)

  if letters.last() is some(last) {
    others = letters[..letters.size - 1]
    letters_keep_text(others, marks)
    if is_ordinary_space(last.text) {
      space_keeps_text(parts_of(others), last, others.flat_map(letter => letter.text.bytes), marks)
    }
  }
}

proof fn word_keeps_text(word: Word, starts_line: Bool, room: Int, marks: [u8]) {
  require has_only(word, marks)
  claim keep_text(split_word(word, starts_line, room), word.text.bytes, marks)

  if word.letters.size > 0 {
    indent = wrapping.indent_of(word, starts_line)
    letters = word.letters[indent..]
    spaces_are_no_text(word.letters[..indent], marks)
    prove word.text.bytes
      == word.letters[..indent].flat_map(letter => letter.text.bytes)
        + letters.flat_map(letter => letter.text.bytes)
    letters_keep_text(letters, marks)
    space_keeps_text(parts_of(letters), word.space, word.text.bytes, marks)
  }
}

proof fn spaces_are_no_text(letters: [Piece], marks: [u8]) {
  require spaces_have_only(letters, marks),
    every letter in letters { is_ordinary_space(letter.text) }
  claim without(letters.flat_map(letter => letter.text.bytes), marks).is_empty()
}

proof fn splitting_keeps_text(words: [Word], room: Int, marks: [u8]) {
  require every word in words { has_only(word, marks) }
  claim keep_text(split_words(words, room), text_of_words(words), marks)

  if words.last() is some(last) {
    splitting_keeps_text(words[..words.size - 1], room, marks)
    word_keeps_text(last, not wrapping.goes_on(words[..words.size - 1]), room, marks)
  }
}

proof fn filling_keeps_text(lines: [Line], words: [Word], marks: [u8]) {
  require are_lines_of(lines, words), every word in words { has_only(word, marks) }
  claim without(text_of_lines(lines), marks) == without(text_of_words(words), marks)

  if lines.last() is some(last) {
    earlier = lines[..lines.size - 1]
    prove every start in 0..words.size {
      if is_line_of(last, words[start..]) and are_lines_of(earlier, words[..start]) {
        without(text_of_lines(lines), marks) == without(text_of_words(words), marks)
      }
    } by {
      filling_keeps_text(earlier, words[..start], marks)
      spaces_add_no_text(words[start..words.size - 1], marks)
      prove text_of_words(words) == text_of_words(words[..start]) + text_of_words(words[start..])
    }
  }
}

proof fn spaces_add_no_text(words: [Word], marks: [u8]) {
  require every word in words { has_only(word, marks) }
  claim without(spaced_text(words), marks) == without(text_of_words(words), marks)
}
