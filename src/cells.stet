// Divides the width of one row among its fields.

import ./block { longest_word_width, natural_width }
import ./form { Field, Style }
import ./passage { Passage }
import ./wrapping { longest_word, unwrapped_width, wraps_well }

// Where a section's labels sit.
pub type Labels = beside(Column) | above

// The first label of each row wraps to `width`, and its input starts at `input_x`.
pub data Column { width: Int, input_x: Int }

// For measuring a row without its column.
pub const no_column = Labels.beside(Column { width: 0, input_x: 0 })

// The part of a row that one field has to itself, from `left` to `right`. Its label starts at
// `left`, and its input at `input_x`. The caption and messages lie between that and `right`.
pub data Cell { left: Int, label_room: Int, input_x: Int, input_width: Int, right: Int }

// Whether a field has its row to itself.
pub type Company = alone | shared

fn company_in(row: [Field]) -> Company {
  if row.size == 1 { :alone } else { :shared }
}

pub fn column_of(width: Int, style: Style) -> Column {
  Column { width, input_x: if width == 0 { 0 } else { width + style.label_gap } }
}

// The width that some fields need in order to share a row.
pub fn row_width(fields: [Field], labels: Labels, style: Style) -> Int {
  claim result == needed_width(fields, labels, style)

  first = fields.first() else return 0
  cell_width(first, labels, company_in(fields), style)
    + fields[1..].sum(field => added_width(field, labels, style))
}

// How much wider a shared row gets when a field joins the end of it.
pub fn added_width(field: Field, labels: Labels, style: Style) -> Int {
  claim result == room_to_join(field, labels, style)

  style.field_gap + cell_width(field, within_row(field, labels, style), :shared, style)
}

// A label that's beside its input in the middle of a row has a column of its own, and never wraps.
fn within_row(field: Field, labels: Labels, style: Style) -> Labels {
  match labels {
    :beside(_) => :beside(column_of(natural_width(field.label), style))
    :above => :above
  }
}

pub fn cell_width(field: Field, labels: Labels, company: Company, style: Style) -> Int {
  claim result == room_for_cell(field, labels, company, style)

  match labels {
    :beside(column) => column.input_x + body_width(field, company, style)
    :above => max(natural_width(field.label), body_width(field, company, style))
  }
}

// The width that a field's input, caption and messages need. It's the same whether or not an error
// shows.
fn body_width(field: Field, company: Company, style: Style) -> Int {
  messages = max(min(natural_width(field.help), style.min_help_width), style.min_error_width)
  if not field.is_choice() { return max(field.input.width, messages) }
  text_indent(field, style) + max(messages, caption_width(field.caption, company, style))
}

// A caption may have to wrap only if its field is alone in a row, and then only between words.
fn caption_width(caption: Passage, company: Company, style: Style) -> Int {
  unwrapped = natural_width(caption)
  match company {
    :shared => unwrapped
    :alone => max(min(unwrapped, style.min_caption_width), longest_word_width(caption))
  }
}

// How far a field's caption and messages start from its input's left edge, given room.
pub fn text_indent(field: Field, style: Style) -> Int {
  if field.is_choice() { field.input.width + style.caption_gap } else { 0 }
}

// How much more width a field needs for no word of its help to be cut.
fn help_shortfall(field: Field, labels: Labels, company: Company, style: Style) -> Int {
  claim result == lacking_for_help(field, labels, company, style)

  room = match labels {
    :beside(_) => body_width(field, company, style)
    :above => cell_width(field, :above, company, style)
  }

  max(text_indent(field, style) + longest_word_width(field.help) - room, 0)
}

// How much of a row's spare width goes to each field's help. In turn, each gets all that it lacks,
// or nothing if that much isn't left.
fn help_extras(fields: [Field], labels: Labels, spare: Int, style: Style) -> List<Int> {
  proved require spare >= 0
  claim result.size == fields.size and result.sum() <= spare
  claim every extra in result { extra >= 0 }
  claim every at in 0..fields.size {
    if can_spare(spare, fields, at, labels, style) {
      result[at] == lacking_for_help(fields[at], labels, company_of(fields), style)
    }
  }

  var extras = List<Int>(), remaining = spare
  for at, field in fields {
    invariant remaining == spare_after(spare, fields[..at], labels, company_of(fields), style)

    shortfall = help_shortfall(field, labels, company_in(fields), style)
    extra = if shortfall <= remaining { shortfall } else { 0 }
    extras.push(extra)
    remaining -= extra
  }

  extras
}

// Gives each field the width that it needs, and then more if that keeps its help's words whole.
// Inputs that stretch share the rest evenly, and if there are none, it goes to the last field's
// caption and messages.
pub fn divide_row(fields: [Field], labels: Labels, width: Int, style: Style) -> List<Cell> {
  proved require width >= 0 and is_sound(labels) and can_be_row(fields, labels, width, style)
  claim divides(result, fields, labels, width, style)
  claim every at in 0..fields.size {
    keeps_words(result[at].right - result[at].input_x, fields, at, labels, width, style)
  }

  var cells = List<Cell>(), left = 0
  var spare = max(width - row_width(fields, labels, style), 0)
  extras = help_extras(fields, labels, spare, style)
  spare -= extras.sum()

  var stretching = fields.count(field => field.stretches())
  for at, field in fields {
    invariant cells.size == at and left >= 0 and spare >= 0
    invariant if at == 0 {
      left == 0 and spare + extras.sum() == max(width - row_width(fields, labels, style), 0)
    }

    invariant if 0 < at < fields.size {
      left
          - style.field_gap
          + spare
          + extras[at..].sum()
          + fields[at..].sum(field => room_to_join(field, labels, style))
        <= width
    }

    invariant stretching == fields[at..].count(field => field.stretches())
    invariant every done in 0..at {
      suits(cells[done], fields[done], company_of(fields), labels, width, style)
        and cells[done].right <= left
    }

    invariant every done in 0..at {
      keeps_words(cells[done].right - cells[done].input_x, fields, done, labels, width, style)
    }

    invariant every later in 0..at {
      every earlier in 0..later { cells[earlier].right <= cells[later].left }
    }

    invariant if at > 0 and labels is :beside(column) { cells[0].input_x == column.input_x }

    var share = 0
    if field.stretches() {
      share = spare / stretching
      spare -= share
      stretching -= 1
    }

    own = if at == 0 { labels } else { within_row(field, labels, style) }
    least = cell_width(field, own, company_in(fields), style) + extras[at]
    right = if at == fields.size - 1 { width } else { left + least + share }
    cell = cell_between(left, right, field, own)

    // These steps make the proof several times quicker.
    prove right <= width and (right - left >= least or (fields.size == 1 and labels is :above))
    prove suits(cell, field, company_of(fields), labels, width, style)
    prove keeps_words(cell.right - cell.input_x, fields, at, labels, width, style)
    cells.push(cell)
    left = right + style.field_gap
  }

  cells
}

fn cell_between(left: Int, right: Int, field: Field, labels: Labels) -> Cell {
  (label_room, input_x) = match labels {
    :beside(column) => (column.width, left + column.input_x)
    :above => (right - left, left)
  }

  room = right - input_x
  input_width = if field.stretches() { room } else { min(field.input.width, room) }
  Cell { left, label_room, input_x, input_width, right }
}

// The rest of this file defines terms for claims.

pub spec fn is_sound(labels: Labels) -> Bool {
  if labels is :beside(column) { 0 <= column.width <= column.input_x } else { true }
}

// The width of a row. These terms call none of the code above, so that a slip there can't change
// them.
pub spec fn needed_width(fields: [Field], labels: Labels, style: Style) -> Int {
  first = fields.first() else return 0
  room_for_cell(first, labels, company_of(fields), style)
    + fields[1..].sum(field => room_to_join(field, labels, style))
}

pub spec fn company_of(row: [Field]) -> Company {
  if row.size > 1 { :shared } else { :alone }
}

pub spec fn room_for_cell(field: Field, labels: Labels, company: Company, style: Style) -> Int {
  match labels {
    :beside(column) => column.input_x + room_for_body(field, company, style)
    :above => max(unwrapped_width(field.label.words), room_for_body(field, company, style))
  }
}

spec fn room_to_join(field: Field, labels: Labels, style: Style) -> Int {
  style.field_gap + match labels {
    :beside(_) =>
      indent_for(unwrapped_width(field.label.words), style) + room_for_body(field, :shared, style)
    :above => room_for_cell(field, :above, :shared, style)
  }
}

// How far an input is from the start of a label that's this wide.
pub spec fn indent_for(label_width: Int, style: Style) -> Int {
  if label_width == 0 { 0 } else { label_width + style.label_gap }
}

// A field needs room for its input, and for its caption, its help and an error.
pub spec fn room_for_body(field: Field, company: Company, style: Style) -> Int {
  help = min(unwrapped_width(field.help.words), style.min_help_width)
  text = max(room_for_caption(field.caption, company, style), max(help, style.min_error_width))
  max(field.input.width, room_before_text(field, style) + text)
}

spec fn room_for_caption(caption: Passage, company: Company, style: Style) -> Int {
  whole = unwrapped_width(caption.words)
  if company is :shared { return whole }
  max(longest_word(caption.words), min(whole, style.min_caption_width))
}

// A choice's text comes after its input and a gap. Any other field's is under its input.
pub spec fn room_before_text(field: Field, style: Style) -> Int {
  if field.caption.words.size > 0 { field.input.width + style.caption_gap } else { 0 }
}

// How far the help's longest word reaches from the input's left edge.
spec fn reach_of_help(field: Field, style: Style) -> Int {
  room_before_text(field, style) + longest_word(field.help.words)
}

// This room, which starts at the input's left edge, holds the longest word of one field's help, if
// its row has the width to spare for that.
pub spec fn keeps_words(
  room: Int,
  row: [Field],
  at: Int,
  labels: Labels,
  width: Int,
  style: Style,
) -> Bool {
  opaque
  spare = max(width - needed_width(row, labels, style), 0)
  if can_spare(spare, row, at, labels, style) {
    room >= min(reach_of_help(row[at], style), width)
  } else {
    true
  }
}

spec fn can_spare(spare: Int, row: [Field], at: Int, labels: Labels, style: Style) -> Bool {
  0 <= at < row.size
    and lacking_for_help(row[at], labels, company_of(row), style)
      <= spare_after(spare, row[..at], labels, company_of(row), style)
}

// What's left once each of these fields has taken what its help lacks, if there was that much.
spec fn spare_after(
  spare: Int,
  fields: [Field],
  labels: Labels,
  company: Company,
  style: Style,
) -> Int {
  last = fields.last() else return spare
  before = spare_after(spare, fields[..fields.size - 1], labels, company, style)
  lacking = lacking_for_help(last, labels, company, style)
  if lacking <= before { before - lacking } else { before }
}

// How far the help's longest word reaches beyond the least room that its field has.
spec fn lacking_for_help(field: Field, labels: Labels, company: Company, style: Style) -> Int {
  label = if labels is :above { unwrapped_width(field.label.words) } else { 0 }
  max(reach_of_help(field, style) - max(label, room_for_body(field, company, style)), 0)
}

// Only a field that's alone, with its label above, may have less room than it needs. A label that's
// in the column wraps well there.
pub spec fn can_be_row(fields: [Field], labels: Labels, width: Int, style: Style) -> Bool {
  fields.size > 0
    and (needed_width(fields, labels, style) <= width or (fields.size == 1 and labels is :above))
    and if labels is :beside(column) { holds_label(column.width, fields[0], style) } else { true }
}

// The field's label fits in this room with no word split, and takes only a few lines.
pub spec fn holds_label(room: Int, field: Field, style: Style) -> Bool {
  opaque
  wraps_well(field.label.words, room, style.max_label_lines)
}

// There's a cell for each field, from left to right, and the first input is at the column's edge.
pub spec fn divides(
  cells: [Cell],
  fields: [Field],
  labels: Labels,
  width: Int,
  style: Style,
) -> Bool {
  cells.size == fields.size
    and cells.size > 0
    and (every at in 0..cells.size {
      suits(cells[at], fields[at], company_of(fields), labels, width, style)
    })
    and (every later in 0..cells.size {
      every earlier in 0..later { cells[earlier].right <= cells[later].left }
    })
    and (if labels is :beside(column) { cells[0].input_x == column.input_x } else { true })
}

pub spec fn suits(
  cell: Cell,
  field: Field,
  company: Company,
  labels: Labels,
  width: Int,
  style: Style,
) -> Bool {
  body = room_for_body(field, company, style)
  may_be_short = company is :alone and labels is :above
  label_limit = if labels is :above { cell.right } else { cell.input_x }
  0 <= cell.left <= cell.input_x
    and cell.input_x + cell.input_width <= cell.right <= width
    and cell.left <= cell.left + cell.label_room <= label_limit
    and cell.input_width >= min(field.input.width, width) >= 0
    and cell.right - cell.input_x >= (if may_be_short { min(body, width) } else { body })
    and (field.caption.words.is_empty() or cell.input_width <= field.input.width)
    and is_room_for_label(cell.label_room, field, labels, width, style)
}

// A label that has to wrap has the whole column, or if it's above, the whole form.
pub spec fn is_room_for_label(
  room: Int,
  field: Field,
  labels: Labels,
  width: Int,
  style: Style,
) -> Bool {
  room >= unwrapped_width(field.label.words) or match labels {
    :beside(column) => room == column.width and holds_label(room, field, style)
    :above => room == width
  }
}
