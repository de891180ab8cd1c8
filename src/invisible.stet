// Joiners, selectors and direction marks change how text is drawn, but not where it wraps.

import unicode

// The word joiners aren't among these, since their whole job is to prevent a break.
pub fn is_invisible(c: Char) -> Bool {
  c is '\u{34f}' | '\u{200c}' | '\u{200d}'
    or c is '\u{180b}'..='\u{180d}' | '\u{180f}' | '\u{fe00}'..='\u{fe0f}'
      | '\u{e0100}'..='\u{e01ef}'
    or is_direction_mark(c)
}

fn is_direction_mark(c: Char) -> Bool {
  c is '\u{61c}' | '\u{200e}' | '\u{200f}' | '\u{202a}'..='\u{202e}' | '\u{2066}'..='\u{2069}'
}

fn visible_part(text: Str) -> Text { only(text, c => not is_invisible(c)) }

pub fn invisible_part(text: Str) -> Text { only(text, is_invisible) }

// What's kept of the blank end of a line. A joiner or a selector from there would change the last
// letter, as by turning a digit into an emoji.
pub fn direction_marks(text: Str) -> Text { only(text, is_direction_mark) }

fn only(text: Str, is_wanted: fn(Char) -> Bool) -> Text {
  var kept = ""
  for c in text.chars {
    if is_wanted(c) { kept.push_char(c) }
  }

  kept
}

// One of a text's visible letters.
pub data Letter {
  visible: Str,
  first: Char,      // The first of its visible characters.
  written: Str,     // With the invisible characters that are in it or just after it.
  is_joined: Bool,  // Whether a joiner makes one emoji of it and the letter before.
  onward: Str,      // The text from this letter on.
}

// Finds the letters that a text would have without its invisible characters.
pub fn for_each_letter(text: Str, visit: fn(Letter)) {
  var onward = text, previous: Str = ""
  for visible in unicode.graphemes(visible_part(text)) {
    first = visible.chars.first() else panic("a grapheme has at least one character")
    written = as_written(visible, onward)
    visit(Letter { visible, first, written, is_joined: joins(previous, visible), onward })
    previous = written
    onward = onward[written.size..]
  }
}

// The start of a text that holds this visible letter, with the invisible characters that are in it
// or just after it.
fn as_written(letter: Str, text: Str) -> Str {
  from text

  var size = 0, missing = letter.size
  for c in text.chars {
    if not is_invisible(c) {
      if missing == 0 { break }
      missing -= c.utf8_size()
    }

    size += c.utf8_size()
  }

  text[..size]
}

// Whether one letter, as it's written, ends in a joiner that makes a single emoji of it and the
// next.
fn joins(written: Str, next: Str) -> Bool {
  written.ends_with("\u{200d}") and unicode.grapheme_count(written + next) == 1
}
