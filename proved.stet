// This file is only here for its proofs. The claims in src/ describe rows and sections, and these
// promises say what follows for the rectangles that somebody sees. Each one's `claim` is what it
// promises. Any lines after that only cite its lemmas, which are in proofs/.

part proofs/columns, proofs/errors, proofs/rows, proofs/text

import ./reflow { lay_out }
import ./src/arrangement { Arrangement, are_best_rows, chosen_labels, has_column, width_of_column }
import ./src/block { Block, Line }
import ./src/breaks { is_ordinary_space }
import ./src/cells { indent_for, needed_width, no_column, room_for_body }
import ./src/column { is_outlier_among }
import ./src/form { Field, Section, Style }
import ./src/geometry { Length, Rect, is_above, is_left_of, spans }
import ./src/layout { Layout, Place, arrange_all }
import ./src/lining_up { are_lined_up }
import ./src/packing { first_row_size, group_rows, packing, row_sizes }
import ./src/passage { Passage, Piece, Word }
import ./src/room { fit_next_to }
import ./src/row { PlacedField, Row }
import ./src/section { PlacedSection }
import ./src/wrapping {
  are_lines_of, is_line_of, is_wrapping, parts_of, with_space, spaced_text, split_word, split_words,
  unwrapped_width, filling,
}

pub type Part = label | input | caption | help | error

// No part of a later field covers, or comes before, any part of an earlier one.
pub proof fn fields_read_in_order(form: Layout, a: Place, b: Place, a_part: Part, b_part: Part) {
  claim if field_at(form, a) is some(earlier) and field_at(form, b) is some(later) {
    if a.section < b.section or (a.section == b.section and a.row < b.row) {
      is_above(rect_of(earlier, a_part), rect_of(later, b_part))
    } else if a.section == b.section and a.row == b.row and a.field < b.field {
      is_left_of(rect_of(earlier, a_part), rect_of(later, b_part))
    }
  }
}

pub proof fn nothing_sticks_out(form: Layout, place: Place, part: Part) {
  claim if field_at(form, place) is some(field) {
    spans(rect_of(field, part), 0, form.width)
      and rect_of(field, part).y >= 0
      and rect_of(field, part).y + rect_of(field, part).height <= form.height()
  }
}

// A line that's drawn on the baseline that its block gives lies between the block's top and bottom.
// So text overlaps no more than rectangles do.
pub proof fn lines_lie_in_their_rectangle(form: Layout, place: Place, block: Block, line: Int) {
  require 0 <= line < block.lines.size
  require is_text_of(form, place, block)
  claim block.rect.y <= block.baseline(line) - block.font.baseline
  claim block.baseline(line) - block.font.baseline + block.font.line_height
    <= block.rect.y + block.rect.height
}

// No line is drawn over another.
pub proof fn lines_keep_apart(block: Block, earlier: Int, later: Int) {
  require 0 <= earlier < later < block.lines.size
  claim block.baseline(earlier) + block.font.line_height <= block.baseline(later)
}

// However many fields a section has, its labels are beside if there's room for its longest label
// next to its widest input.
pub proof fn labels_are_beside_if_they_fit(
  sections: [Section],
  width: Length,
  style: Style,
  at: Int,
  longest: Length,
) {
  require 0 <= at < sections.size, longest + style.label_gap <= width
  require every group in sections[at].groups {
    every field in group {
      unwrapped_width(field.label.words) <= longest
        and longest + style.label_gap + room_for_body(field, :alone, style) <= width
    }
  }

  claim if lay_out(sections, width, style) returns form { form.sections[at].labels is :beside(_) }

  arrangement.longest_label_suits(sections[at], width, style, longest)
}

// While a section's labels stay beside, a wider window never gives one of its groups more rows.
pub proof fn a_wider_window_never_adds_rows(
  sections: [Section],
  narrow: Length,
  wide: Length,
  style: Style,
  at: Int,
  group: Int,
) {
  require narrow <= wide, 0 <= at < sections.size, 0 <= group < sections[at].groups.size

  claim if lay_out(sections, narrow, style) returns before
      and lay_out(sections, wide, style) returns after
      and before.sections[at].labels is :beside(_)
      and after.sections[at].labels is :beside(_) {
    rows_of_group(after.sections[at].row_sizes(), sections[at].groups, group)
      <= rows_of_group(before.sections[at].row_sizes(), sections[at].groups, group)
  }

  if lay_out(sections, narrow, style) returns before
      and lay_out(sections, wide, style) returns after
      and before.sections[at].labels is :beside(_)
      and after.sections[at].labels is :beside(_) {
    (sizes, wider_sizes) = (before.sections[at].row_sizes(), after.sections[at].row_sizes())
    best_rows_never_grow(sizes, wider_sizes, sections[at], narrow, wide, style, group)
  }
}

// Unless it's an outlier, the label that starts a row takes no more lines than it would in any
// other column that the section's rows leave room for.
pub proof fn labels_take_the_fewest_lines(
  sections: [Section],
  width: Length,
  style: Style,
  at: Int,
  row: Int,
  other: Length,
) {
  require 0 <= at < sections.size, other > 0

  claim if lay_out(sections, width, style) returns form
      and form.sections[at].labels is :beside(_)
      and 0 <= row < form.sections[at].rows.size
      and needs_at_most(form.sections[at], sections[at], width - other - style.label_gap, style) {
    placed = form.sections[at]
    label = sections[at].groups.flat_map(group => group)[placed.row_sizes()[..row].sum()].label
    is_outlier_among(unwrapped_width(label.words), chosen_labels(sections[at], width, style), style)
      or placed.rows[row].fields[0].label.lines.size <= filling(label.words, other).lines
  }

  if lay_out(sections, width, style) returns form {
    planned = arrange_all(sections, width, style)[at]
    placed_label_is_not_crushed(form.sections[at], planned, sections[at], width, style, row, other)
  }
}

// Lining up leaves each section's rows, keeps its labels beside or above, and never narrows its
// column.
pub proof fn lining_up_only_widens_columns(
  sections: [Section],
  width: Length,
  style: Style,
  at: Int,
) {
  require 0 <= at < sections.size

  claim if lay_out(sections, width, Style { ..style, line_up_sections: false }) returns off
      and lay_out(sections, width, Style { ..style, line_up_sections: true }) returns on {
    on.sections[at].row_sizes() == off.sections[at].row_sizes()
      and (on.sections[at].labels is :above) == (off.sections[at].labels is :above)
      and width_of_column(on.sections[at].labels) >= width_of_column(off.sections[at].labels)
  }
}

// A section takes part in lining up if its column has some width. It ends up with a column that
// some section has with the setting off as well as on, and its rows fit next to that.
pub proof fn sections_share_their_own_columns(
  sections: [Section],
  width: Length,
  style: Style,
  at: Int,
) {
  require 0 <= at < sections.size

  claim if lay_out(sections, width, Style { ..style, line_up_sections: false }) returns off
      and lay_out(sections, width, Style { ..style, line_up_sections: true }) returns on {
    if width_of_column(off.sections[at].labels) == 0 {
      on.sections[at].labels == off.sections[at].labels
    } else {
      on.sections[at].labels is :beside(column)
        and needs_at_most(on.sections[at], sections[at], width - column.input_x, style)
        and any owner in 0..sections.size {
          off.sections[owner].labels == on.sections[owner].labels == :beside(column)
        }
    }
  }

  if lay_out(sections, width, Style { ..style, line_up_sections: false }) returns off
      and lay_out(sections, width, Style { ..style, line_up_sections: true }) returns on {
    own = arrange_all(sections, width, Style { ..style, line_up_sections: false })
    lined = arrange_all(sections, width, Style { ..style, line_up_sections: true })
    placed_column_is_shared(off, on, own, lined, sections, width, style, at)
  }
}

// Of two lined-up sections, the one with the narrower column has no room for the other's.
pub proof fn sections_line_up_if_they_fit(
  sections: [Section],
  width: Length,
  style: Style,
  at: Int,
  other: Int,
) {
  require 0 <= at < sections.size, 0 <= other < sections.size, style.line_up_sections

  claim if lay_out(sections, width, style) returns form
      and form.sections[other].labels is :beside(wider)
      and 0 < width_of_column(form.sections[at].labels) < wider.width {
    not needs_at_most(form.sections[at], sections[at], width - wider.input_x, style)
  }

  if lay_out(sections, width, style) returns form {
    planned = arrange_all(sections, width, style)[at]
    placed_rows_need_as_planned(form.sections[at], planned, sections[at], style)
  }
}

// With the setting off, a section has the column and rows that it would have in a form of its own.
pub proof fn sections_are_arranged_apart(
  sections: [Section],
  width: Length,
  style: Style,
  at: Int,
) {
  require 0 <= at < sections.size, not style.line_up_sections

  claim if lay_out(sections, width, style) returns form
      and lay_out(sections[at..at + 1], width, style) returns alone {
    form.sections[at].labels == alone.sections[0].labels
      and form.sections[at].row_sizes() == alone.sections[0].row_sizes()
  }
}

// Apart from the error itself, whatever moves goes straight up or down, and ends up below the
// error. This is an ordinary function because a claim can't call one that edits its argument, as
// show_error does. Nothing calls it, but its claims are proved for every layout, place and part.
pub fn show_error_and_watch(
  edit form: Layout,
  id: Str,
  message: Passage,
  place: Place,
  part: Part,
) {
  claim if succeeds and (old form).find(id) is some(own) and (place != own or part != :error) {
    if field_at(old form, place) is some(before) {
      field_at(form, place) is some(after)
        and field_at(form, own) is some(shown)
        and stays_or_is_below(rect_of(after, part), rect_of(before, part), shown.error.rect)
    }
  }

  // The field that was asked for really shows the message.
  claim if succeeds and (old form).find(id) is some(own) {
    field_at(form, own) is some(shown)
      and shown.id == id
      and shown.error.shows(message, shown.right - shown.help.rect.x)
  }

  form.show_error(id, message)
  proof later_rows_are_below_errors(form, place, part)
}

// Leave out the bytes that spaces and hyphens are made of, and the lines spell what the words do.
pub proof fn wrapping_loses_no_text(lines: [Line], words: [Word], marks: [u8]) {
  require is_wrapping(lines, words)
  require every word in words { has_only(word, marks) }
  claim without(text_of_lines(lines), marks) == without(text_of_words(words), marks)

  prove every room: Int {
    if are_lines_of(lines, split_words(words, room)) {
      without(text_of_lines(lines), marks) == without(text_of_words(words), marks)
    }
  } by {
    splitting_keeps_text(words, room, marks)
    filling_keeps_text(lines, split_words(words, room), marks)
  }
}

// The rest of this file defines terms for claims.

spec fn rect_of(field: PlacedField, part: Part) -> Rect {
  match part {
    :label => field.label.rect
    :input => field.input
    :caption => field.caption.rect
    :help => field.help.rect
    :error => field.error.rect
  }
}

spec fn field_at(form: Layout, place: Place) -> PlacedField? {
  section = try form.sections.get(place.section)
  (try section.rows.get(place.row)).fields.get(place.field)
}

// The block belongs to the field at this place, or is its section's title.
spec fn is_text_of(form: Layout, place: Place, block: Block) -> Bool {
  (form.sections.get(place.section) is some(section) and block == section.title)
    or (field_at(form, place) is some(field)
      and (block == field.label
        or block == field.caption
        or block == field.help
        or block == field.error))
}

// How many rows one of the groups takes, given how many fields each of the section's rows has.
spec fn rows_of_group(sizes: [Int], groups: [List<Field>], at: Int) -> Int {
  rows_for(sizes, groups[..at + 1].sum(group => group.size))
    - rows_for(sizes, groups[..at].sum(group => group.size))
}

// How many rows the first few fields take.
spec fn rows_for(sizes: [Int], fields: Int) -> Int {
  if fields <= 0 or sizes.is_empty() { 0 } else { 1 + rows_for(sizes[1..], fields - sizes[0]) }
}

// Each of a section's rows needs no more than this room after the column.
spec fn needs_at_most(placed: PlacedSection, section: Section, room: Int, style: Style) -> Bool {
  rows_fit(placed.row_sizes(), section.groups.flat_map(group => group), room, style)
}

// Rows of these sizes hold the fields, and each needs no more than this room after the column.
spec fn rows_fit(sizes: [Int], fields: [Field], room: Int, style: Style) -> Bool {
  size = sizes.first() else return fields.is_empty()
  0 <= size <= fields.size
    and needed_width(fields[..size], no_column, style) <= room
    and rows_fit(sizes[1..], fields[size..], room, style)
}

spec fn stays_or_is_below(after: Rect, before: Rect, error: Rect) -> Bool {
  after == before or (after.is_moved(before, after.y - before.y) and is_above(error, after))
}

spec fn text_of_lines(lines: [Line]) -> [u8] { lines.flat_map(line => line.text.bytes) }
spec fn text_of_words(words: [Word]) -> [u8] { words.flat_map(word => word.text.bytes) }
spec fn without(text: [u8], marks: [u8]) -> [u8] { text.filter(byte => not marks.has(byte)) }

// The word's space and hyphen are made of these bytes, and so is any ordinary space inside it.
spec fn has_only(word: Word, marks: [u8]) -> Bool {
  without(word.space.text.bytes, marks).is_empty()
    and without(word.hyphen.text.bytes, marks).is_empty()
    and spaces_have_only(word.letters, marks)
}

spec fn spaces_have_only(letters: [Piece], marks: [u8]) -> Bool {
  every letter in letters {
    if is_ordinary_space(letter.text) { without(letter.text.bytes, marks).is_empty() }
  }
}
