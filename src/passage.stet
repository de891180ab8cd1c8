// Text that has been measured, so that it can be wrapped at any width without asking the font
// again.

import ./breaks { Segment }
import ./geometry { Length }

// The baseline is measured down from the top of a line.
pub data Font { line_height: Length, baseline: Length } where baseline <= line_height

pub data Piece { text: Text = "", width: Length = 0 }

// The text between two places where a line may break.
pub data Word {
  text: Text = "",
  width: Length,
  space: Piece = Piece {},   // Follows the word if the line goes on.
  hyphen: Piece = Piece {},  // Follows the word if the line breaks here.
  ends_line: Bool = false,
  letters: List<Piece> = [],  // What to split the word into if it's wider than a whole line.

  // If a line's first letters are ordinary spaces, they're an indent, which is dropped if its word
  // doesn't fit. This is the width of what's left. If it's none, the other letters are added up.
  unindented_width: Length? = none,
}
  where letters.is_empty() or letters.flat_map(letter => copy letter.text.bytes) == text.bytes,
    "a word's letters have to spell it"

// A label, a title or a message. One with no words takes no room.
pub data Passage { font: Font = Font { line_height: 0, baseline: 0 }, words: List<Word> = [] }

pub fn Passage.is_empty(self) -> Bool { @words.is_empty() }

// How far the first line rises above its baseline.
internal fn Passage.ascent(self) -> Int {
  if @is_empty() { 0 } else { @font.baseline }
}

// Splits text wherever a line may break, and measures the parts with width_of.
pub fn Font.measure(self, text: Str, width_of: fn(Str) -> Length) -> Passage {
  var words = List<Word>()
  for segment in take breaks.segments(breaks.trim(text)) { words.push(word_of(segment, width_of)) }
  Passage { font: self, words }
}

fn word_of(take segment: Segment, width_of: fn(Str) -> Length) -> Word {
  unindented = segment.text[segment.indent_size..]
  Word {
    width: if segment.text.is_empty() { 0 } else { width_of(segment.text) },
    space: measured(segment.space, width_of),
    hyphen: measured(if segment.ending is :soft_hyphen { "-" } else { "" }, width_of),
    ends_line: segment.ending is :line_break,
    letters: List.filled_by(
      segment.letter_starts.size,
      at => measured(segment.letter(at), width_of),
    ),
    unindented_width: if segment.indent_size > 0 { width_of(unindented) } else { none },
    text: take segment.text,
  }
}

fn measured(text: Str, width_of: fn(Str) -> Length) -> Piece {
  Piece { text, width: if text.is_empty() { 0 } else { width_of(text) } }
}
