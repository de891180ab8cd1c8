// The kinds of marks that decide where a line may break.

import unicode

pub fn is_dash(c: Char) -> Bool { c is '-' | '\u{2010}' | '–' | '—' }

// These don't say whether they open or close, so they stay with the letters on both sides.
pub fn is_straight_quote(c: Char) -> Bool { c is '"' | '\'' | '\u{ff02}' | '＇' }

pub fn is_apostrophe(c: Char) -> Bool { c is '\'' | '’' | 'ʼ' | '＇' }

pub fn is_slash(c: Char) -> Bool { c is '/' | '\u{ff0f}' }

// Unicode puts the low quotation marks in the same category.
pub fn is_opening_bracket(c: Char) -> Bool {
  unicode.category(c) is :open_punctuation and c is not '„' | '‚' | '⹂'
}

// A mark that stays with the word before it.
pub fn is_closing_mark(c: Char) -> Bool {
  match unicode.category(c) {
    :close_punctuation | :final_punctuation => true
    :other_punctuation => is_terminal(c) or other_closing_marks.chars.has(c)
    else => extends_letter(c)
  }
}

// Unicode doesn't count these as ending a phrase, but they read just as badly at a line's start.
const other_closing_marks: Text = [
  "%％﹪",     // Percent signs.
  "…‥︙︰",    // Ellipses. Chinese also writes the last as a colon.
  "・･",       // The dots that Japanese puts between the parts of a name or a list.
  "︐︑︓︔",  // The commas, colon and semicolon of vertical text.
].join("")

// Japanese lengthens or repeats a letter with these, which Unicode counts as letters themselves.
fn extends_letter(c: Char) -> Bool { c is 'ー' | 'ｰ' | '々' }

// The full stops, commas, question marks and the like, of every script.
fn is_terminal(c: Char) -> Bool {
  at = terminal_ranges.partition_point(range => range.last < Int(c))
  terminal_ranges.get(at) is some(range) and range.first <= Int(c)
}

data CodeRange { first: Int, last: Int }

// These are in order, and don't overlap.
const terminal_ranges: List<CodeRange> = (unicode.property_ranges("Terminal_Punctuation")
    else panic("Unicode has this property")).chunks(2)
  .map(ends => CodeRange { first: ends[0], last: ends[1] })
