// Defines, for claims, what it means for words to be wrapped into lines.

import ./block { Line }
import ./passage { Passage, Word }

// The lines hold all of the words, some of which may have been split into letters.
pub spec fn is_wrapping(lines: [Line], words: [Word]) -> Bool {
  opaque
  any room: Int { are_lines_of(lines, split_words(words, room)) }
}

// The words, with those that are wider than the room replaced by their letters.
pub spec fn split_words(words: [Word], room: Int) -> [Word] {
  words.flat_map(word => split_word(word, room))
}

pub spec fn split_word(word: Word, room: Int) -> [Word] {
  last = word.letters.last() else return [word]
  if word.width + word.hyphen.width <= room { return [word] }

  word.letters[..word.letters.size - 1].map(letter => Word {
    text: letter.text,
    width: letter.width,
  }) + [Word { text: last.text, width: last.width, space: word.space, ends_line: word.ends_line }]
}

// Each line holds a run of the words, and together they hold each word once, in order.
pub spec fn are_lines_of(lines: [Line], words: [Word]) -> Bool {
  last = lines.last() else return words.is_empty()
  any start in 0..words.size {
    is_line_of(last, words[start..]) and are_lines_of(lines[..lines.size - 1], words[..start])
  }
}

// The line has a space after each word but the last, which has its hyphen.
pub spec fn is_line_of(line: Line, words: [Word]) -> Bool {
  last = words.last() else return false
  others = words[..words.size - 1]
  line.text.bytes == spaced_text(others) + last.text.bytes + last.hyphen.text.bytes
    and line.width == spaced_width(others) + last.width + last.hyphen.width
    and every word in others { not word.ends_line }
}

pub spec fn spaced_text(words: [Word]) -> [u8] {
  words.flat_map(word => word.text.bytes + word.space.text.bytes)
}

pub spec fn spaced_width(words: [Word]) -> Int { words.sum(word => word.width + word.space.width) }

pub proof fn add_line(lines: [Line], line: Line, words: [Word], start: Int) {
  require 0 <= start < words.size,
    are_lines_of(lines, words[..start]),
    is_line_of(line, words[start..])
  claim are_lines_of(lines + [line], words)
}

// No word has to be split.
pub spec fn words_fit(words: [Word], room: Int) -> Bool {
  every word in words { word.width + word.hyphen.width <= room }
}

// Nothing that can't be split is wider than the room.
pub spec fn can_wrap_to(passage: Passage, room: Int) -> Bool {
  every word in passage.words { can_split_to(word, room) }
}

pub spec fn can_split_to(word: Word, room: Int) -> Bool {
  word.width + word.hyphen.width <= room
    or (word.letters.size > 0 and every letter in word.letters { letter.width <= room })
}
