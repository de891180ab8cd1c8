// Finds where a line of text may break. These are the common cases of Unicode's rules (UAX 14).

import unicode
import ./invisible {
  as_written, direction_marks, invisible_part, is_invisible, joins, visible_part,
}
import ./punctuation {
  is_apostrophe, is_closing_mark, is_dash, is_opening_bracket, is_slash, is_straight_quote,
}

// Neither of these is drawn. A line may break at both, and shows a hyphen if it's at the first.
const soft_hyphen = '\u{ad}'
const zero_width_space = '\u{200b}'

// What happens at the end of a segment, besides that the line may break there.
pub type Ending = plain | soft_hyphen | line_break

// Neither the text nor the space after it holds any of the marks that control breaks. Each
// invisible character is part of a letter, and never of an ordinary space.
pub data Segment {
  text: Text = "",
  letter_starts: List<Size> = [],
  indent_size: Size = 0,  // How many bytes of ordinary spaces the text starts with.
  space: Text = "",
  ending: Ending = :plain,
}

pub fn Segment.letter(self, at: Int) -> Str {
  @text[@letter_starts[at]..(@letter_starts.get(at + 1) else @text.size)]
}

// Breaks are chosen by the visible text alone.
pub fn segments(text: Str) -> List<Segment> {
  var done = List<Segment>(), segment = Segment {}, previous = ' '
  var has_zero_width_space = false, last_written: Str = ""
  var has_opened = false  // Whether the previous letter opens a quotation.
  (leading, body) = unicode.split_prefix_where(text, is_invisible)
  var strays = copy leading  // Invisible characters that have no letter yet.
  var rest = body            // From the current letter on.
  for letter in unicode.graphemes(visible_part(text)) {
    written = as_written(letter, rest)
    c = letter.chars.first() else panic("a grapheme has at least one character")
    match c {
      '\n'..='\r' | '\u{85}' | '\u{2028}' | '\u{2029}' => {
        segment.end_line(replace(edit strays, ""))
        done.push(replace(edit segment, Segment {}))
      }
      _ if c == soft_hyphen => if segment.space.is_empty()
          and not segment.text.is_empty()
          and not is_dash(previous) {
        segment.ending = :soft_hyphen
      }
      _ if c == zero_width_space => has_zero_width_space = true
      _ if is_ordinary_space(letter) => {
        segment.space.add(letter)
        segment.ending = :plain
      }
      else => {
        follows_blank =
          segment.text.is_empty() or not segment.space.is_empty() or has_zero_width_space
        if not joins(last_written, letter) {
          if not segment.text.is_empty()
              and (has_zero_width_space or may_break(segment, previous, has_opened, c, rest)) {
            done.push(replace(edit segment, Segment {}))
          }

          segment.keep_space()
          segment.letter_starts.push(segment.text.size)
        }

        segment.text.add(replace(edit strays, ""))
        segment.text.add(written)
        segment.ending = :plain
        has_opened = opens_quotation(c, if follows_blank { ' ' } else { previous })
        previous = c
        has_zero_width_space = false
      }
    }

    // A blank may not be drawn, so what follows it waits for the next letter.
    if is_ordinary_space(letter) or controls_breaks(c) { strays.add(invisible_part(written)) }

    last_written = written
    rest = rest[written.size..]
  }

  segment.end_line(strays)
  if not segment.text.is_empty() { done.push(segment) }
  done
}

// A space that the line may not break at becomes part of the segment.
fn Segment.keep_space(edit self) {
  if @text.is_empty() { @indent_size = @space.size }
  for c in @space.chars {
    @letter_starts.push(@text.size)
    @text.push_char(c)
  }

  @space.clear()
}

fn Segment.end_line(edit self, strays: Str) {
  marks = direction_marks(strays)
  if @text.is_empty() and not marks.is_empty() { @letter_starts.push(0) }
  @text.add(marks)
  @space.clear()
  @ending = :line_break
}

// Takes the blanks off both ends of a text, even those that an invisible character stands outside.
// A text with nothing else in it becomes empty.
pub fn trim(text: Str) -> Text {
  (head, rest) = unicode.split_prefix_where(text, c => is_blank(c) or is_invisible(c))
  if rest.is_empty() { return "" }

  (body, tail) = unicode.split_suffix_where(rest, c => is_blank(c) or is_invisible(c))
  (touching, blank_end) = unicode.split_prefix_where(tail, is_invisible)
  invisible_part(head) + body + touching + direction_marks(blank_end)
}

fn is_blank(c: Char) -> Bool { c.is_space() or controls_breaks(c) }

fn controls_breaks(c: Char) -> Bool { c == soft_hyphen or c == zero_width_space }

// Whether a letter is a space that isn't drawn if the line breaks there.
pub fn is_ordinary_space(letter: Str) -> Bool {
  not letter.is_empty() and letter.chars.all(c => c.is_space() and not is_glue(c))
}

// The no-break spaces, the non-breaking hyphen and the word joiners.
fn is_glue(c: Char) -> Bool {
  c is '\u{a0}' | '\u{2007}' | '\u{202f}' | '\u{2011}' | '\u{2060}' | '\u{feff}'
}

// Whether a line may break between a segment that ends in `before`, and the rest of the text, which
// starts with `after`.
fn may_break(segment: Segment, before: Char, has_opened: Bool, after: Char, rest: Str) -> Bool {
  if unicode.category(before) is :open_punctuation { return false }

  // French puts a space inside its quotation marks, and before some other closing marks. But in
  // ".png" the mark closes nothing.
  if not segment.space.is_empty() {
    // A « that a line may break before, as after a Chinese letter, would otherwise stand alone.
    if has_opened or (before is '«' | '‹' and segment.letter_starts.size == 1) { return false }
    return not is_closing_mark(after) or starts_word(after, rest)
  }

  if unicode.category(before) is :initial_punctuation or is_closing_mark(after) { return false }
  if [before, after].any(c => is_glue(c) or is_straight_quote(c)) { return false }

  // A line may break in "well-known", but not in "10-20" or "-ort".
  if is_dash(before) {
    return unicode.is_letter(after) and segment.text.chars.any(is_letter_or_digit)
  }

  segment.ending is :soft_hyphen
    or is_written_without_spaces(before)
    or is_written_without_spaces(after)
}

// These marks close a quotation in German, so only what comes before one tells which it does.
fn opens_quotation(mark: Char, before: Char) -> Bool {
  mark is '«' | '‹' | '“'
    and (before.is_space()
      or is_apostrophe(before)
      or is_slash(before)
      or is_opening_bracket(before))
}

// Whether the mark at the start of this text leads into a word. Chinese and Japanese put no space
// after theirs, so a wide one never does, and nor does one such as "‼" before their letters.
fn starts_word(mark: Char, text: Str) -> Bool {
  if unicode.char_width(mark) == 2 { return false }

  word = unicode.split_prefix_where(text, c => not c.is_space() and c != zero_width_space).0
  first = word.chars.first_where(c => is_letter_or_digit(c)) else return false
  not (mark is '‼' | '⁇' | '⁈' | '⁉' | '｡' | '､' and is_written_without_spaces(first))
}

fn is_letter_or_digit(c: Char) -> Bool { unicode.is_letter(c) or unicode.is_digit(c) }

// Chinese and Japanese may break between any two letters. Korean is as wide, but has spaces.
fn is_written_without_spaces(c: Char) -> Bool {
  match unicode.script(c) {
    :hangul => false
    :katakana => true  // Some of these are narrow.
    else => unicode.char_width(c) == 2
  }
}
