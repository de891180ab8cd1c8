// Wraps a passage into lines.

import ./geometry { Rect }
import ./passage { Font, Passage, Piece, Word }

pub data Line { text: Text, width: Size }

// A passage that has been wrapped and placed. The rectangle is as wide as the longest line, and has
// no size if there are no lines.
pub data Block { rect: Rect, font: Font, lines: List<Line> }

pub fn Block.is_empty(self) -> Bool { @lines.is_empty() }

// The y of a line's baseline, counting lines from 0.
pub fn Block.baseline(self, line: Int = 0) -> Int {
  @rect.y + line * @font.line_height + @font.baseline
}

// Whether something that can't be split, such as a single letter, is wider than the rectangle.
pub fn Block.overflows(self) -> Bool {
  claim result == not @is_wide_enough()

  @lines.any(line => line.width > @rect.width)
}

// Wraps a passage to at most the width `room`, with its top left corner at (x, y).
pub fn wrap(passage: Passage, x: Int, y: Int, room: Int) -> Block {
  claim result.rect.x == x and if room >= 0 { 0 <= result.rect.width <= room }
  claim result.rect.y == y and result.rect.height >= 0
  claim result.font == passage.font and result.is_tall_enough()
  claim result.is_empty() == passage.is_empty()
  claim if can_wrap_to(passage, room) { result.is_wide_enough() }

  lines = break_lines(passage.words, room)
  width = min(lines.map(line => line.width).max() else 0, room)
  height = lines.size * passage.font.line_height
  Block { rect: Rect { x, y, width, height }, font: passage.font, lines }
}

// The least room in which a passage breaks only where it says to.
pub fn natural_width(passage: Passage) -> Int {
  claim result >= 0 and words_fit(passage.words, result)

  var widest = 0, x = 0
  for at, word in passage.words {
    invariant x >= 0 and words_fit(passage.words[..at], widest)

    widest = max(widest, x + room_for(word))
    x = if word.ends_line { 0 } else { x + word.width + word.space.width }
  }

  widest
}

// The least room, from `at_least` up, in which a passage splits no word and takes at most
// max_lines. If its own line breaks make more lines than that, it may not wrap at all.
pub fn narrowest_width(passage: Passage, at_least: Int, max_lines: Int) -> Int {
  claim result >= at_least and words_fit(passage.words, result)

  var low = max(at_least, passage.words.map(word => room_for(word)).max() else 0)
  var high = natural_width(passage)
  while low < high {
    middle = low + (high - low) / 2
    if fill_lines(passage.words, middle).size <= max_lines {
      high = middle
    } else {
      low = middle + 1
    }
  }

  low
}

fn break_lines(words: [Word], room: Int) -> List<Line> {
  claim result.is_empty() == words.is_empty()
  claim if every word in words { can_split_to(word, room) } {
    every line in result { line.width <= room }
  }

  if words.all(word => room_for(word) <= room) { return fill_lines(words, room) }
  fill_lines(words.flat_map(word => split_to_fit(word, room)), room)
}

// A word needs room for its hyphen too, since the line may have to break after it.
fn room_for(word: Word) -> Int { word.width + word.hyphen.width }

fn split_to_fit(word: Word, room: Int) -> List<Word> {
  claim result.size > 0 and if can_split_to(word, room) { words_fit(result, room) }

  if room_for(word) <= room or word.letters.is_empty() { return [word] }

  var letters = word.letters.map(letter => Word { text: letter.text, width: letter.width })
  edit last = letters[letters.size - 1]
  last.space = word.space
  last.ends_line = word.ends_line
  letters
}

// Puts as many words on each line as fit, and always at least one.
fn fill_lines(words: [Word], room: Int) -> List<Line> {
  claim result.is_empty() == words.is_empty()
  claim if words_fit(words, room) {
    every line in result { line.width <= room }
  }

  var lines = List<Line>(), line = Line { text: "", width: 0 }
  for at, word in words {
    invariant if words_fit(words, room) {
      (every done in lines { done.width <= room })
        and if at < words.size { line.width + room_for(words[at]) <= room }
    }

    invariant if at == words.size { lines.is_empty() == words.is_empty() }

    line.add(Piece { text: word.text, width: word.width })

    if not word.ends_line
        and words.get(at + 1) is some(next)
        and line.width + word.space.width + room_for(next) <= room {
      line.add(word.space)
    } else {
      line.add(word.hyphen)
      lines.push(replace(edit line, Line { text: "", width: 0 }))
    }
  }

  lines
}

fn Line.add(edit self, piece: Piece) {
  @text.add(piece.text)
  @width += piece.width
}

// The rest of this file defines terms for claims.

// The rectangle is exactly as tall as its lines.
pub spec fn Block.is_tall_enough(self) -> Bool { @rect.height == @lines.size * @font.line_height }

pub spec fn Block.is_wide_enough(self) -> Bool {
  every line in @lines { line.width <= @rect.width }
}

// No word has to be split.
pub spec fn words_fit(words: [Word], room: Int) -> Bool {
  every word in words { word.width + word.hyphen.width <= room }
}

// Nothing that can't be split is wider than the room.
pub spec fn can_wrap_to(passage: Passage, room: Int) -> Bool {
  every word in passage.words { can_split_to(word, room) }
}

spec fn can_split_to(word: Word, room: Int) -> Bool {
  word.width + word.hyphen.width <= room
    or (word.letters.size > 0 and every letter in word.letters { letter.width <= room })
}

pub spec fn Block.is_moved(self, before: Block, distance: Int) -> Bool {
  @rect.is_moved(before.rect, distance) and @font == before.font and @lines == before.lines
}
