// Places the fields of one row vertically, so that their baselines line up.

import ./block { Block, wrap }
import ./cells {
  Cell, Labels, can_be_row, divide_row, is_room_for_label, is_sound, keeps_words, room_for_body,
  suits, text_indent,
}
import ./form { Field, Style }
import ./geometry { Rect, is_above, is_left_of, spans }
import ./passage { Passage }
import ./wrapping { filling, own_line_count, unwrapped_width, words_fit }

// All of a field lies between `left` and `right`, and no other field of its row does.
pub data PlacedField {
  id: Text,
  left: Int,
  right: Int,
  label: Block,
  input: Rect,
  baseline: Int,   // The y of the input's baseline.
  caption: Block,  // If there's none, it's an empty block at the input's bottom left corner.
  help: Block,
  error: Block,  // It goes below the help, so that the help stays where it is.
}

pub fn PlacedField.bottom(self) -> Int { max(@label.rect.bottom(), @error.rect.bottom()) }

fn PlacedField.move_down(edit self, distance: Int) {
  @label.rect.y += distance
  @input.y += distance
  @baseline += distance
  @caption.rect.y += distance
  @help.rect.y += distance
  @error.rect.y += distance
}

pub type Row {
  pub readonly top: Int,
  pub readonly bottom: Int,
  pub readonly fields: List<PlacedField>,
}
  claim @fields.size > 0 and @top <= @bottom
  claim every field in @fields { field.is_in_order() and field.is_between(@top, @bottom) }
  claim any field in @fields { field.is_at_edge(@bottom) }
  claim every field in @fields { field.is_tall_enough() }
  claim every field in @fields { field.baseline == @fields[0].baseline }
  claim every later in 0..@fields.size {
    every earlier in 0..later { @fields[earlier].right <= @fields[later].left }
  }

internal fn Row.move_down(edit self, distance: Int) {
  claim @is_moved(old self, distance)

  @top += distance
  @bottom += distance
  for edit field in @fields { field.move_down(distance) }
}

// Replaces one field's error, and moves the row's bottom edge to fit.
internal fn Row.set_error(edit self, at: Int, message: Passage, style: Style) {
  claim @top == old @top and @has_same_fields(old self, at)
  claim @fields[at].shows_error(message, style)

  edit field = @fields[at]
  field.error =
    place_below(message, field.help.rect.x, field.help.rect.bottom(), field.right, style)
  @bottom = lowest_edge(@fields, @top)
}

pub fn place_row(fields: [Field], labels: Labels, top: Int, width: Int, style: Style) -> Row {
  proved require width >= 0 and is_sound(labels) and can_be_row(fields, labels, width, style)
  claim result.top == top and result.follows(labels) and result.is_within(width)
  claim match_declared(result.fields, fields, labels, width, style)
  claim result.keeps_text_whole(fields, labels, width, style)

  cells = divide_row(fields, labels, width, style)
  prove every at in 0..fields.size { suits(cells[at], fields[at], :alone, labels, width, style) }
  ascent = body_ascent(fields, width, style)
  label_baseline = top + match labels {
    :beside(_) => max(label_ascent(fields), ascent)
    :above => label_ascent(fields)
  }

  blocks = place_labels(fields, cells, label_baseline)
  prove every at in 0..fields.size {
    shows_label(blocks[at], fields[at].label, labels, width, style)
  }

  baseline = match labels {
    :beside(_) => label_baseline
    :above => below_labels(blocks, top, style) + ascent
  }

  placed = List.filled_by(
    fields.size,
    at => place_field(fields[at], cells[at], blocks[at], baseline, width, style),
  )
  Row { top, bottom: lowest_edge(placed, top), fields: placed }
}

// How far the tallest first line of a label rises above its baseline.
fn label_ascent(fields: [Field]) -> Int { fields.map(field => field.label.ascent()).max() else 0 }

// How far the inputs, and the captions beside them, rise above their baseline.
fn body_ascent(fields: [Field], width: Int, style: Style) -> Int {
  fields
      .map(field => {
        caption = if has_caption_beside(field, width, style) { field.caption.ascent() } else { 0 }
        max(field.input.baseline, caption)
      })
      .max()
    else 0
}

// A caption drops below its input only if the whole form wouldn't leave room for an error there.
fn has_caption_beside(field: Field, width: Int, style: Style) -> Bool {
  field.is_choice() and text_indent(field, style) + style.min_error_width <= width
}

fn place_labels(fields: [Field], cells: [Cell], baseline: Int) -> List<Block> {
  List.filled_by(fields.size, at => {
    label = fields[at].label
    wrap(label, cells[at].left, baseline - label.ascent(), cells[at].label_room)
  })
}

// Where the inputs may start, if the labels are above them.
fn below_labels(labels: [Block], top: Int, style: Style) -> Int {
  bottom = labels.map(label => label.rect.bottom()).max() else top
  if labels.all(label => label.is_empty()) { bottom } else { bottom + style.stack_gap }
}

fn place_field(
  field: Field,
  cell: Cell,
  take label: Block,
  baseline: Int,
  width: Int,
  style: Style,
) -> PlacedField {
  claim every labels: Labels {
    if suits(cell, field, :alone, labels, width, style)
        and shows_label(old label, field.label, labels, width, style) {
      result.matches(field, labels, width, style)
    }
  }

  input = Rect {
    x: cell.input_x,
    y: baseline - field.input.baseline,
    width: cell.input_width,
    height: field.input.height,
  }

  caption = if has_caption_beside(field, width, style) {
    x = input.x + text_indent(field, style)
    wrap(field.caption, x, baseline - field.caption.ascent(), cell.right - x)
  } else {
    place_below(field.caption, input.x, input.bottom(), cell.right, style)
  }

  bottom = max(input.bottom(), caption.rect.bottom())
  help = place_below(field.help, caption.rect.x, bottom, cell.right, style)
  error = place_below(Passage {}, help.rect.x, help.rect.bottom(), cell.right, style)
  PlacedField {
    id: field.id,
    left: cell.left,
    right: cell.right,
    label,
    input,
    baseline,
    caption,
    help,
    error,
  }
}

// Wraps text between `left` and `right`, below something that ends at `bottom`.
fn place_below(text: Passage, left: Int, bottom: Int, right: Int, style: Style) -> Block {
  gap = if text.is_empty() { 0 } else { style.stack_gap }
  wrap(text, left, bottom + gap, right - left)
}

fn lowest_edge(fields: [PlacedField], top: Int) -> Int {
  fields.map(field => field.bottom()).max() else top
}

// The rest of this file defines terms for claims.

// The label comes first, then the input and its caption, the help below those, and the error last,
// all within the cell.
pub spec fn PlacedField.is_in_order(self) -> Bool {
  @left >= 0
    and spans(@label.rect, @left, @right)
    and spans(@input, @left, @right)
    and spans(@caption.rect, @input.x, @right)
    and spans(@help.rect, @input.x, @right)
    and spans(@error.rect, @input.x, @right)
    and @help.rect.x == @caption.rect.x
    and (is_left_of(@label.rect, @input)
      or (is_above(@label.rect, @input) and is_above(@label.rect, @caption.rect)))
    and (is_left_of(@input, @caption.rect) or is_above(@input, @caption.rect))
    and is_above(@input, @help.rect)
    and is_above(@caption.rect, @help.rect)
    and is_above(@help.rect, @error.rect)
}

pub spec fn PlacedField.is_tall_enough(self) -> Bool {
  @label.is_tall_enough()
    and @caption.is_tall_enough()
    and @help.is_tall_enough()
    and @error.is_tall_enough()
}

pub spec fn PlacedField.is_between(self, top: Int, bottom: Int) -> Bool {
  top <= min(@label.rect.y, min(@input.y, @caption.rect.y))
    and max(@label.rect.y + @label.rect.height, @error.rect.y + @error.rect.height) <= bottom
}

// The field's label or its last message ends at this height.
pub spec fn PlacedField.is_at_edge(self, bottom: Int) -> Bool {
  @label.rect.y + @label.rect.height == bottom or @error.rect.y + @error.rect.height == bottom
}

// The message shows in full, just below the help and at its left edge.
pub spec fn PlacedField.shows_error(self, message: Passage, style: Style) -> Bool {
  gap = if message.words.is_empty() { 0 } else { style.stack_gap }
  @error.shows(message, @right - @help.rect.x)
    and @error.rect.x == @help.rect.x
    and @error.rect.y == @help.rect.y + @help.rect.height + gap
}

// The row's labels really are where the section says.
pub spec fn Row.follows(self, labels: Labels) -> Bool {
  match labels {
    :above => every field in @fields {
      is_above(field.label.rect, field.input)
        and every other in @fields { share_a_baseline(field.label, other.label) }
    }
    :beside(column) => @fields.size > 0
      and @fields[0].input.x == column.input_x
      and every field in @fields {
        is_left_of(field.label.rect, field.input)
          and (field.label.is_empty()
            or field.label.rect.y + field.label.font.baseline == field.baseline)
      }
  }
}

spec fn share_a_baseline(a: Block, b: Block) -> Bool {
  a.is_empty() or b.is_empty() or a.rect.y + a.font.baseline == b.rect.y + b.font.baseline
}

pub spec fn Row.is_within(self, width: Int) -> Bool {
  every field in @fields { field.right <= width }
}

// These are the declared fields in the same order.
pub spec fn match_declared(
  placed: [PlacedField],
  fields: [Field],
  labels: Labels,
  width: Int,
  style: Style,
) -> Bool {
  placed.size == fields.size
    and every at in 0..fields.size { placed[at].matches(fields[at], labels, width, style) }
}

// The field shows its label, its caption, its help and no error. Its input and text aren't
// squeezed, unless they fill the form. The labels go above before a word of a caption has to be
// cut.
pub spec fn PlacedField.matches(
  self,
  field: Field,
  labels: Labels,
  width: Int,
  style: Style,
) -> Bool {
  opaque
  @id == field.id
    and @input.width >= min(field.input.width, width)
    and @input.height == field.input.height
    and @baseline == @input.y + field.input.baseline
    and @right - @input.x >= min(room_for_body(field, :alone, style), width)
    and @right - @help.rect.x >= min(style.min_error_width, width)
    and (field.caption.words.is_empty() or @input.width <= field.input.width)
    and shows_label(@label, field.label, labels, width, style)
    and @shows_caption(field, width, style)
    and (labels is :above or words_fit(field.caption.words, @right - @caption.rect.x))
    and @help.shows(field.help, @right - @help.rect.x)
    and @error.lines.is_empty()
}

// A caption starts just after its input and on its baseline, unless the whole form is too narrow
// for that and an error. Then it's below the input, with the form's whole width. The help starts at
// its edge, or at the input's if there's no caption.
pub spec fn PlacedField.shows_caption(self, field: Field, width: Int, style: Style) -> Bool {
  @caption.shows(field.caption, @right - @caption.rect.x)
    and @caption.cuts_only_wide_words(field.caption, @right - @caption.rect.x)
    and @help.rect.x == @caption.rect.x
    and if field.caption.words.is_empty() {
      @caption.rect.x == @input.x
    } else if field.input.width + style.caption_gap + style.min_error_width <= width {
      @caption.rect.x == @input.x + @input.width + style.caption_gap
        and @caption.rect.y + @caption.font.baseline == @baseline
    } else {
      @caption.rect.x == @input.x == 0
        and @right == width
        and @caption.rect.y == @input.y + @input.height + style.stack_gap
    }
}

// A word of help is cut only if it's wider than its room, and that room holds the longest word if
// the row has the width to spare. No caption wraps in a shared row.
pub spec fn Row.keeps_text_whole(
  self,
  fields: [Field],
  labels: Labels,
  width: Int,
  style: Style,
) -> Bool {
  opaque
  @fields.size == fields.size and every at, placed in @fields {
    placed.help.cuts_only_wide_words(fields[at].help, placed.right - placed.help.rect.x)
      and keeps_words(placed.right - placed.input.x, fields, at, labels, width, style)
      and (fields.size == 1
        or placed.caption.lines.size == own_line_count(fields[at].caption.words))
  }
}

// A label wraps only if it's wider than the column, and then to a few lines that fit. One that's
// above wraps only if it's wider than the form.
spec fn shows_label(
  block: Block,
  label: Passage,
  labels: Labels,
  width: Int,
  style: Style,
) -> Bool {
  opaque
  own_lines = own_line_count(label.words)
  block.shows(label, width) and match labels {
    :beside(column) => block.is_wide_enough()
      and block.lines.size <= max(style.max_label_lines, own_lines)
      and block.lines.size <= filling(label.words, column.width).lines
      and (block.lines.size == own_lines or unwrapped_width(label.words) > column.width)
    :above => block.lines.size == own_lines or unwrapped_width(label.words) > width
  }
}

// Nothing differs but the error of the field at `changed`.
pub spec fn Row.has_same_fields(self, before: Row, changed: Int) -> Bool {
  @fields.size == before.fields.size and every at in 0..@fields.size {
    if at == changed {
      @fields[at] == PlacedField { ..before.fields[at], error: @fields[at].error }
    } else {
      @fields[at] == before.fields[at]
    }
  }
}

// Everything is lower by `distance`, and otherwise the same.
pub spec fn Row.is_moved(self, before: Row, distance: Int) -> Bool {
  @top == before.top + distance
    and @bottom == before.bottom + distance
    and @fields.size == before.fields.size
    and every at in 0..@fields.size { @fields[at].is_moved(before.fields[at], distance) }
}

pub spec fn PlacedField.is_moved(self, before: PlacedField, distance: Int) -> Bool {
  @id == before.id
    and @left == before.left
    and @right == before.right
    and @baseline == before.baseline + distance
    and @input.is_moved(before.input, distance)
    and @label.is_moved(before.label, distance)
    and @caption.is_moved(before.caption, distance)
    and @help.is_moved(before.help, distance)
    and @error.is_moved(before.error, distance)
}
