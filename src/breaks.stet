// Finds where a line of text may break. These are the common cases of Unicode's rules (UAX 14).

import unicode
import ./invisible { Letter, direction_marks, for_each_letter, invisible_part, is_invisible }
import ./punctuation {
  is_apostrophe, is_closing_mark, is_dash, is_opening_bracket, is_slash, is_straight_quote,
}

// Neither of these is drawn. A line may break at both, and shows a hyphen if it's at the first.
const soft_hyphen = '\u{ad}'
const zero_width_space = '\u{200b}'

// What happens at the end of a segment, besides that the line may break there.
pub type Ending = plain | soft_hyphen | line_break

// Neither the text nor the space after it holds any of the marks that control breaks. Each
// invisible character is part of a letter, and never of an ordinary space.
pub data Segment {
  text: Text = "",
  letter_starts: List<Size> = [],
  indent_size: Size = 0,  // How many bytes of ordinary spaces the text starts with.
  space: Text = "",
  ending: Ending = :plain,
}

pub fn Segment.letter(self, at: Int) -> Str {
  @text[@letter_starts[at]..(@letter_starts.get(at + 1) else @text.size)]
}

// Splits a text wherever a line may break. Breaks are chosen by the visible text alone.
pub fn segments(text: Str) -> List<Segment> {
  (leading, body) = unicode.split_prefix_where(text, is_invisible)
  var splitter = Splitter { gap: Gap { strays: leading } }
  for_each_letter(body, letter => {
    if is_line_break(letter.first) {
      splitter.end_line()
      splitter.gap = Gap { strays: invisible_part(letter.written) }
    } else if is_ordinary_space(letter.visible) or controls_breaks(letter.first) {
      splitter.gap.add(letter)
    } else {
      splitter.add(letter)
    }
  })

  // A last line with nothing in it isn't a line.
  splitter.end_line()
  if splitter.done.last() is some(last) and last.text.is_empty() { _ = splitter.done.pop() }
  take splitter.done
}

// The segments so far, the one that's being built, and what has come since its last letter.
type Splitter {
  done: List<Segment> = [],
  segment: Segment = Segment {},
  last: LastLetter = LastLetter {},
  gap: Gap,
}

// The start of a line counts as a space.
data LastLetter { first: Char = ' ', opens_quotation: Bool = false }

// The blanks between two letters. They may not be drawn, so the invisible characters among them
// are strays, which wait for the next letter.
data Gap {
  space: Text = "",
  has_soft_hyphen: Bool = false,
  has_zero_width_space: Bool = false,
  strays: Text = "",
}

fn Gap.add(edit self, blank: Letter) {
  if blank.first == soft_hyphen {
    @has_soft_hyphen = true
  } else if blank.first == zero_width_space {
    @has_zero_width_space = true
  } else {
    @space.add(blank.visible)
  }

  @strays.add(invisible_part(blank.written))
}

// This runs for every letter, and is quicker than making a new Gap.
fn Gap.clear(edit self) {
  @space.clear()
  @has_soft_hyphen = false
  @has_zero_width_space = false
  @strays.clear()
}

fn Gap.has_space(self) -> Bool { not @space.is_empty() or @has_zero_width_space }

// Adds a letter that isn't blank, in a new segment if the line may break before it.
fn Splitter.add(edit self, letter: Letter) {
  before = if @gap.has_space() { ' ' } else { @last.first }
  if not letter.is_joined {
    if may_break(@segment, @last, @gap, letter) { @end_segment() }
    if not @gap.space.is_empty() { @segment.keep_space(@gap.space) }
    @segment.letter_starts.push(@segment.text.size)
  }

  @segment.text.add(@gap.strays)
  @segment.text.add(letter.written)
  @gap.clear()

  starts_segment = @segment.letter_starts.size == 1
  @last = LastLetter {
    first: letter.first,
    opens_quotation: opens_quotation(letter.first, before, starts_segment),
  }
}

// The segment takes the gap's space. A soft hyphen adds nothing to a space or a real hyphen.
fn Splitter.end_segment(edit self) {
  if @gap.has_soft_hyphen and @gap.space.is_empty() and not is_dash(@last.first) {
    @segment.ending = :soft_hyphen
  }

  @segment.space = replace(edit @gap.space, "")
  @done.push(replace(edit @segment, Segment {}))
}

// Of the blank end of a line, only the direction marks are kept.
fn Splitter.end_line(edit self) {
  marks = direction_marks(@gap.strays)
  if @segment.text.is_empty() and not marks.is_empty() { @segment.letter_starts.push(0) }
  @segment.text.add(marks)
  @segment.ending = :line_break
  @done.push(replace(edit @segment, Segment {}))
  @last = LastLetter {}
}

// A space that the line may not break at becomes part of the segment.
fn Segment.keep_space(edit self, space: Str) {
  if @text.is_empty() { @indent_size = space.size }
  for c in space.chars {
    @letter_starts.push(@text.size)
    @text.push_char(c)
  }
}

// Takes the blanks off both ends of a text, even those that an invisible character stands outside.
// A text with nothing else in it becomes empty.
pub fn trim(text: Str) -> Text {
  (head, rest) = unicode.split_prefix_where(text, c => is_blank(c) or is_invisible(c))
  if rest.is_empty() { return "" }

  (body, tail) = unicode.split_suffix_where(rest, c => is_blank(c) or is_invisible(c))
  (touching, blank_end) = unicode.split_prefix_where(tail, is_invisible)
  invisible_part(head) + body + touching + direction_marks(blank_end)
}

fn is_line_break(c: Char) -> Bool { c is '\n'..='\r' | '\u{85}' | '\u{2028}' | '\u{2029}' }

fn is_blank(c: Char) -> Bool { c.is_space() or controls_breaks(c) }

fn controls_breaks(c: Char) -> Bool { c == soft_hyphen or c == zero_width_space }

// Whether a letter is a space that isn't drawn if the line breaks there.
pub fn is_ordinary_space(letter: Str) -> Bool {
  not letter.is_empty() and letter.chars.all(c => c.is_space() and not is_glue(c))
}

// The no-break spaces, the non-breaking hyphen and the word joiners.
fn is_glue(c: Char) -> Bool {
  c is '\u{a0}' | '\u{2007}' | '\u{202f}' | '\u{2011}' | '\u{2060}' | '\u{feff}'
}

// Whether a line may break in the gap between a segment's last letter and the next.
fn may_break(segment: Segment, last: LastLetter, gap: Gap, next: Letter) -> Bool {
  if segment.text.is_empty() { return false }
  if gap.has_zero_width_space { return true }

  (before, after) = (last.first, next.first)
  if unicode.category(before) is :open_punctuation { return false }

  // French puts a space inside its quotation marks, and before some other closing marks. But in
  // ".png" the mark closes nothing.
  if not gap.space.is_empty() {
    if last.opens_quotation { return false }
    return not is_closing_mark(after) or starts_word(after, next.onward)
  }

  if unicode.category(before) is :initial_punctuation or is_closing_mark(after) { return false }
  if [before, after].any(c => is_glue(c) or is_straight_quote(c)) { return false }

  // A line may break in "well-known", but not in "10-20" or "-ort".
  if is_dash(before) {
    return unicode.is_letter(after) and segment.text.chars.any(is_letter_or_digit)
  }

  gap.has_soft_hyphen or is_written_without_spaces(before) or is_written_without_spaces(after)
}

// These marks close a quotation in German, so only what comes before one tells which it does.
fn opens_quotation(mark: Char, before: Char, starts_segment: Bool) -> Bool {
  if mark is not '«' | '‹' | '“' { return false }

  // A « that a line may break before, as after a Chinese letter, would otherwise stand alone.
  if starts_segment and mark != '“' { return true }
  before.is_space() or is_apostrophe(before) or is_slash(before) or is_opening_bracket(before)
}

// Whether the mark at the start of this text leads into a word. Chinese and Japanese put no space
// after theirs, so a wide one never does, and nor does one such as "‼" before their letters.
fn starts_word(mark: Char, text: Str) -> Bool {
  if unicode.char_width(mark) == 2 { return false }

  word = unicode.split_prefix_where(text, c => not c.is_space() and c != zero_width_space).0
  first = word.chars.first_where(c => is_letter_or_digit(c)) else return false
  not (mark is '‼' | '⁇' | '⁈' | '⁉' | '｡' | '､' and is_written_without_spaces(first))
}

fn is_letter_or_digit(c: Char) -> Bool { unicode.is_letter(c) or unicode.is_digit(c) }

// Chinese and Japanese may break between any two letters. Korean is as wide, but has spaces.
fn is_written_without_spaces(c: Char) -> Bool {
  match unicode.script(c) {
    :hangul => false
    :katakana => true  // Some of these are narrow.
    else => unicode.char_width(c) == 2
  }
}
