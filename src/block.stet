// Wraps a passage into lines.

import ./breaks { is_ordinary_space }
import ./geometry { Length, Rect }
import ./passage { Font, Passage, Piece, Word }
import ./wrapping {
  filling, goes_on, unwrapped_width, unwrapped_x, wraps_well, are_lines_of, can_split_to,
  can_wrap_to, is_wrapping, spaced_text, spaced_width, split_word, split_words, words_fit, parts_of,
  with_space, longest_word,
}

pub data Line { text: Text, width: Size }

// A passage that has been wrapped and placed. The rectangle is as wide as the longest line, and has
// no size if there are no lines.
pub data Block { rect: Rect, font: Font, lines: List<Line> }

pub fn Block.is_empty(self) -> Bool {
  claim result == (@lines.size == 0)

  @lines.is_empty()
}

// The y of a line's baseline, counting lines from 0.
pub fn Block.baseline(self, line: Int = 0) -> Int {
  @rect.y + line * @font.line_height + @font.baseline
}

// Whether something that can't be split, such as a single letter, is wider than the rectangle.
pub fn Block.overflows(self) -> Bool {
  claim result == not @is_wide_enough()

  @lines.any(line => line.width > @rect.width)
}

// Wraps a passage to at most the width `room`, with its top left corner at (x, y).
pub fn wrap(passage: Passage, x: Int, y: Int, room: Int) -> Block {
  claim result.rect.x == x and if room >= 0 { 0 <= result.rect.width <= room }
  claim result.rect.y == y and result.rect.height >= 0
  claim result.shows(passage, room) and result.is_tall_enough()
  claim result.cuts_only_wide_words(passage, room)
  claim if words_fit(passage.words, room) {
    result.lines.size == filling(passage.words, room).lines
  }

  lines = break_lines(passage.words, room)
  width = min(lines.map(line => line.width).max() else 0, room)
  height = lines.size * passage.font.line_height
  Block { rect: Rect { x, y, width, height }, font: passage.font, lines }
}

// The least room in which a passage breaks only where it says to.
pub fn natural_width(passage: Passage) -> Int {
  claim result >= 0 and result == unwrapped_width(passage.words)

  var widest = 0, x = 0
  for at, word in passage.words {
    invariant x == unwrapped_x(passage.words[..at])
      and widest == unwrapped_width(passage.words[..at])

    widest = max(widest, x + room_for(word))
    x = if word.ends_line { 0 } else { x + word.width + word.space.width }
  }

  widest
}

// The least room in which none of a passage's words is split.
pub fn longest_word_width(passage: Passage) -> Int {
  claim result == longest_word(passage.words)

  passage.words.map(word => room_for(word)).max() else 0
}

// How many lines a passage takes in this room, if none of its words is split.
pub fn line_count(passage: Passage, room: Int) -> Int {
  claim result == filling(passage.words, room).lines

  fill_lines(passage.words, room).size
}

// The least room, from `at_least` up, in which a passage splits no word and takes at most
// max_lines. If its own line breaks make more lines than that, it may not wrap at all.
pub fn narrowest_width(passage: Passage, at_least: Int, max_lines: Int) -> Int {
  proved require at_least >= 0
  claim result >= at_least
  claim every room: Int {
    if room >= at_least {
      wraps_well(passage.words, room, max_lines) == (room >= result)
    }
  }

  var low = max(at_least, longest_word_width(passage))
  var high = natural_width(passage)
  while low < high {
    invariant low >= at_least
      and words_fit(passage.words, low)
      and high <= unwrapped_width(passage.words)

    // Everything below `low` is too narrow, and everything from `high` up will do.
    invariant every room: Int {
      if at_least <= room < low { not wraps_well(passage.words, room, max_lines) }
    }

    invariant every room: Int {
      if room >= max(low, high) { wraps_well(passage.words, room, max_lines) }
    }

    middle = low + (high - low) / 2
    if line_count(passage, middle) <= max_lines { high = middle } else { low = middle + 1 }
  }

  low
}

fn break_lines(words: [Word], room: Int) -> List<Line> {
  claim are_lines_of(result, split_words(words, room))
  claim if words_fit(words, room) { result.size == filling(words, room).lines }
  claim result.is_empty() == words.is_empty()
  claim if every word in words { can_split_to(word, room) } {
    every line in result { line.width <= room }
  }

  if words.all(word => room_for(word) <= room) { return fill_lines(words, room) }

  var parts = List<Word>()
  for at, word in words {
    invariant parts == split_words(words[..at], room)

    parts.append(split_to_fit(word, at == 0 or words[at - 1].ends_line, room))
  }

  fill_lines(parts, room)
}

// A word needs room for its hyphen too, since the line may have to break after it.
fn room_for(word: Word) -> Int { word.width + word.hyphen.width }

// A word that doesn't fit loses its indent, and is then split only if it's too wide on its own.
fn split_to_fit(word: Word, starts_line: Bool, room: Int) -> List<Word> {
  claim result == split_word(word, starts_line, room)
  claim result.size > 0 and if can_split_to(word, room) { words_fit(result, room) }

  if room_for(word) <= room or word.letters.is_empty() { return [word] }

  var letters = word.letters[..]
  if starts_line
      and letters.find_where(letter => not is_ordinary_space(letter.text)) is some(first)
      and first > 0 {
    letters = letters[first..]
    width =
      word.unindented_width else Length.of(letters.sum(letter => letter.width)) else word.width
    if width + word.hyphen.width <= room {
      text = letters.map(letter => letter.text).join("")
      prove text.bytes == letters.flat_map(letter => letter.text.bytes)
      return [Word { ..word, text, width, letters: [] }]
    }
  }

  var parts = List<Word>()
  for at, letter in letters {
    invariant parts == parts_of(letters[..at])

    if is_ordinary_space(letter.text) {
      add_space(edit parts, letter)
    } else {
      parts.push(Word { text: letter.text, width: letter.width })
    }
  }

  add_space(edit parts, word.space)
  parts[parts.size - 1].ends_line = word.ends_line
  parts
}

// Puts a space after the last part, where it shows only if the line goes on. It gets an empty part
// of its own if there's none to follow, or if joining it would make too long a Length.
fn add_space(edit parts: List<Word>, space: Piece) {
  claim parts == with_space(old parts, space)

  if edit parts.last() is some(last) and Length.of(last.space.width + space.width) is some(width) {
    last.space.text.add(space.text)
    last.space.width = width
  } else {
    // allow(slow-guard): It has no letters, so there's no spelling to check.
    parts.push(Word { width: 0, space })
  }
}

// Puts as many words on each line as fit, and always at least one.
fn fill_lines(words: [Word], room: Int) -> List<Line> {
  claim are_lines_of(result, words) and result.size == filling(words, room).lines
  claim result.is_empty() == words.is_empty()
  claim if words_fit(words, room) {
    every line in result { line.width <= room }
  }

  var lines = List<Line>(), line = Line { text: "", width: 0 }
  spec var start = 0  // The first word of the line that's being filled.
  for at, word in words {
    invariant 0 <= start <= at and are_lines_of(lines, words[..start])
    invariant if at == words.size { start == at }
    invariant filling(words[..at], room).lines == lines.size + Int(start < at)
    invariant if start < at { line.width == filling(words[..at], room).x }
    invariant if at < words.size {
      (start < at)
        == (goes_on(words[..at]) and filling(words[..at], room).x + room_for(words[at]) <= room)
    }

    invariant line.text.bytes == spaced_text(words[start..at])
      and line.width == spaced_width(words[start..at])
    invariant every each in words[start..at] { not each.ends_line }

    line.add(Piece { text: word.text, width: word.width })

    if not word.ends_line
        and words.get(at + 1) is some(next)
        and line.width + word.space.width + room_for(next) <= room {
      line.add(word.space)
    } else {
      line.add(word.hyphen)
      lines.push(replace(edit line, Line { text: "", width: 0 }))
      spec start = at + 1
    }
  }

  lines
}

fn Line.add(edit self, piece: Piece) {
  @text.add(piece.text)
  @width += piece.width
}

// The rest of this file defines terms for claims.

// The rectangle is exactly as tall as its lines.
pub spec fn Block.is_tall_enough(self) -> Bool { @rect.height == @lines.size * @font.line_height }

pub spec fn Block.is_wide_enough(self) -> Bool {
  every line in @lines { line.width <= @rect.width }
}

// The block has all of the passage's text, in its font. Its rectangle is wide enough for that,
// unless something that can't be split is wider than the room.
pub spec fn Block.shows(self, passage: Passage, room: Int) -> Bool {
  @font == passage.font
    and @lines.is_empty() == passage.words.is_empty()
    and is_wrapping(@lines, passage.words)
    and if can_wrap_to(passage, room) { @is_wide_enough() } else { true }
}

// Each word that fits the room is whole.
pub spec fn Block.cuts_only_wide_words(self, passage: Passage, room: Int) -> Bool {
  opaque
  are_lines_of(@lines, split_words(passage.words, room))
}

pub spec fn Block.is_moved(self, before: Block, distance: Int) -> Bool {
  @rect.is_moved(before.rect, distance) and @font == before.font and @lines == before.lines
}
