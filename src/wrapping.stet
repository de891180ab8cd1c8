// Defines, for claims, what it means for words to be wrapped into lines.

import ./block { Line }
import ./breaks { is_ordinary_space }
import ./geometry { Length }
import ./passage { Passage, Piece, Word }

// The lines hold all of the words, some of which may have been split into letters.
pub spec fn is_wrapping(lines: [Line], words: [Word]) -> Bool {
  opaque
  any room: Int { are_lines_of(lines, split_words(words, room)) }
}

// The words, with those that are wider than the room replaced by what's drawn of them.
pub spec fn split_words(words: [Word], room: Int) -> [Word] {
  claim if words_fit(words, room) { result == words }

  last = words.last() else return []
  others = words[..words.size - 1]
  split_words(others, room) + split_word(last, not goes_on(others), room)
}

// A word that doesn't fit loses its indent. If it still doesn't, it's replaced by its letters.
pub spec fn split_word(word: Word, starts_line: Bool, room: Int) -> [Word] {
  if word.letters.is_empty() or word.width + word.hyphen.width <= room { return [word] }

  letters = word.letters[indent_of(word, starts_line)..]
  width = word.unindented_width else Length.of(letters.sum(letter => letter.width)) else word.width
  if letters.size < word.letters.size and width + word.hyphen.width <= room {
    return [Word { ..word, text: spelling(letters), width, letters: [] }]
  }

  parts = with_space(parts_of(letters), word.space)
  parts[..parts.size - 1] + [Word { ..parts[parts.size - 1], ends_line: word.ends_line }]
}

// How many of a word's letters are an indent. A word of nothing but spaces has none.
pub spec fn indent_of(word: Word, starts_line: Bool) -> Int {
  if not starts_line { return 0 }
  word.letters.find_where(letter => not is_ordinary_space(letter.text)) else 0
}

// The letters of a word always fit in a Text, but a spec needs a value for any others too.
pub spec fn spelling(letters: [Piece]) -> Text {
  spec bytes = letters.flat_map(letter => letter.text.bytes)
  claim if bytes.size <= Size.max_items() { result.bytes == bytes }

  last = letters.last() else return ""
  before = spelling(letters[..letters.size - 1])
  if before.size + last.text.size <= Size.max_items() { before + last.text } else { "" }
}

// Each letter is a word of its own, except that an ordinary space goes between words.
pub spec fn parts_of(letters: [Piece]) -> [Word] {
  last = letters.last() else return []
  before = parts_of(letters[..letters.size - 1])
  if is_ordinary_space(last.text) { return with_space(before, last) }
  before + [Word { text: last.text, width: last.width }]
}

// The space joins the one after the last part, if a Piece can hold them both.
pub spec fn with_space(parts: [Word], space: Piece) -> [Word] {
  if parts.last() is some(last)
      and Length.of(last.space.width + space.width) is some(width)
      and last.space.text.size + space.text.size <= Size.max_items() {
    joined = Piece { text: last.space.text + space.text, width }
    parts[..parts.size - 1] + [Word { ..last, space: joined }]
  } else {
    parts + [Word { width: 0, space }]
  }
}

// Each line holds a run of the words, and together they hold each word once, in order.
pub spec fn are_lines_of(lines: [Line], words: [Word]) -> Bool {
  last = lines.last() else return words.is_empty()
  any start in 0..words.size {
    is_line_of(last, words[start..]) and are_lines_of(lines[..lines.size - 1], words[..start])
  }
}

// The line has a space after each word but the last, which has its hyphen.
pub spec fn is_line_of(line: Line, words: [Word]) -> Bool {
  last = words.last() else return false
  others = words[..words.size - 1]
  line.text.bytes == spaced_text(others) + last.text.bytes + last.hyphen.text.bytes
    and line.width == spaced_width(others) + last.width + last.hyphen.width
    and every word in others { not word.ends_line }
}

pub spec fn spaced_text(words: [Word]) -> [u8] {
  words.flat_map(word => word.text.bytes + word.space.text.bytes)
}

pub spec fn spaced_width(words: [Word]) -> Int { words.sum(word => word.width + word.space.width) }

// No word has to be split.
pub spec fn words_fit(words: [Word], room: Int) -> Bool {
  every word in words { word.width + word.hyphen.width <= room }
}

// The least room in which no word has to be split.
pub spec fn longest_word(words: [Word]) -> Int {
  claim result >= 0 and words_fit(words, result)

  words.map(word => word.width + word.hyphen.width).max() else 0
}

// Nothing that can't be split is wider than the room.
pub spec fn can_wrap_to(passage: Passage, room: Int) -> Bool {
  every word in passage.words { can_split_to(word, room) }
}

pub spec fn can_split_to(word: Word, room: Int) -> Bool {
  word.width + word.hyphen.width <= room
    or (word.letters.size > 0 and every letter in word.letters { letter.width <= room })
}

// How far filling has got: the lines that it has begun, and where the last word's space ends.
pub spec data Filling { lines: Int, x: Int }

// Puts as many words on each line as fit.
pub spec fn filling(words: [Word], room: Int) -> Filling {
  claim result.x >= 0 and result.lines >= own_line_count(words)

  last = words.last() else return Filling { lines: 0, x: 0 }
  others = words[..words.size - 1]
  before = filling(others, room)
  if goes_on(others) and before.x + last.width + last.hyphen.width <= room {
    Filling { lines: before.lines, x: before.x + last.width + last.space.width }
  } else {
    Filling { lines: before.lines + 1, x: last.width + last.space.width }
  }
}

// Another word could join the line that these end on.
pub spec fn goes_on(words: [Word]) -> Bool {
  words.size > 0 and not words[words.size - 1].ends_line
}

// How many lines the words take with no wrapping.
pub spec fn own_line_count(words: [Word]) -> Int {
  if words.size == 0 { 0 } else { 1 + words[..words.size - 1].count(word => word.ends_line) }
}

// No word is split, and wrapping makes no more than max_lines.
pub spec fn wraps_well(words: [Word], room: Int, max_lines: Int) -> Bool {
  words_fit(words, room) and filling(words, room).lines <= max(max_lines, own_line_count(words))
}

// The least room in which the words need no wrapping, as unwrapped_width_is_least shows.
pub spec fn unwrapped_width(words: [Word]) -> Int {
  claim result >= 0 and words_fit(words, result)

  last = words.last() else return 0
  others = words[..words.size - 1]
  max(unwrapped_width(others), unwrapped_x(others) + last.width + last.hyphen.width)
}

// Where the next word would start, with no wrapping.
pub spec fn unwrapped_x(words: [Word]) -> Int {
  claim result >= 0

  if not goes_on(words) { return 0 }
  last = words[words.size - 1]
  unwrapped_x(words[..words.size - 1]) + last.width + last.space.width
}

pub proof fn unwrapped_width_is_least(words: [Word], room: Int) {
  about unwrapped_width(words), filling(words, room)

  require room >= 0

  claim (unwrapped_width(words) <= room)
    == (words_fit(words, room) and filling(words, room).lines == own_line_count(words))
  claim if unwrapped_width(words) <= room and goes_on(words) {
    filling(words, room).x == unwrapped_x(words)
  }

  if words.size > 0 { unwrapped_width_is_least(words[..words.size - 1], room) }
}

// This is why a binary search can find the narrowest width.
pub proof fn more_room_never_adds_lines(words: [Word], narrow: Int, wide: Int) {
  about filling(words, narrow), filling(words, wide)

  require narrow <= wide

  claim filling(words, wide).lines <= filling(words, narrow).lines
  claim if filling(words, wide).lines == filling(words, narrow).lines {
    filling(words, wide).x <= filling(words, narrow).x
  }

  if words.size > 0 {
    more_room_never_adds_lines(words[..words.size - 1], narrow, wide)
  }
}
