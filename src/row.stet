// Places the fields of one row vertically, so that their baselines line up.

import ./block { Block, wrap }
import ./cells { Cell, Labels }
import ./form { Field, Style }
import ./geometry { Rect }
import ./passage { Passage }

// All of a field lies between `left` and `right`, and no other field of its row does.
pub data PlacedField {
  id: Text,
  left: Int,
  right: Int,
  label: Block,
  input: Rect,
  baseline: Int,  // The y of the input's baseline.
  help: Block,
  error: Block,  // It goes below the help, so that the help stays where it is.
}

pub fn PlacedField.bottom(self) -> Int { max(@label.rect.bottom(), @error.rect.bottom()) }

fn PlacedField.move_down(edit self, distance: Int) {
  @label.rect.y += distance
  @input.y += distance
  @baseline += distance
  @help.rect.y += distance
  @error.rect.y += distance
}

pub type Row {
  pub readonly top: Int,
  pub readonly bottom: Int,
  pub readonly fields: List<PlacedField>,
}

internal fn Row.move_down(edit self, distance: Int) {
  @top += distance
  @bottom += distance
  for edit field in @fields { field.move_down(distance) }
}

// Replaces one field's error, and moves the row's bottom edge to fit.
internal fn Row.set_error(edit self, at: Int, message: Passage, style: Style) {
  edit field = @fields[at]
  field.error = place_message(message, field.help.rect, field.right, style)
  @bottom = lowest_edge(@fields, @top)
}

pub fn place_row(fields: [Field], cells: [Cell], labels: Labels, top: Int, style: Style) -> Row {
  label_baseline = top + match labels {
    :beside(_) => max(label_ascent(fields), input_ascent(fields))
    :above => label_ascent(fields)
  }

  blocks = place_labels(fields, cells, label_baseline)
  baseline = match labels {
    :beside(_) => label_baseline
    :above => below_labels(blocks, top, style) + input_ascent(fields)
  }

  placed = List.filled_by(
    fields.size,
    at => place_field(fields[at], cells[at], blocks[at], baseline, style),
  )
  Row { top, bottom: lowest_edge(placed, top), fields: placed }
}

// How far the tallest first line of a label rises above its baseline.
fn label_ascent(fields: [Field]) -> Int { fields.map(field => field.label.ascent()).max() else 0 }

fn input_ascent(fields: [Field]) -> Int {
  fields.map(field => Int(field.input.baseline)).max() else 0
}

fn place_labels(fields: [Field], cells: [Cell], baseline: Int) -> List<Block> {
  List.filled_by(fields.size, at => {
    label = fields[at].label
    wrap(label, cells[at].left, baseline - label.ascent(), cells[at].label_room)
  })
}

// Where the inputs may start, if the labels are above them.
fn below_labels(labels: [Block], top: Int, style: Style) -> Int {
  bottom = labels.map(label => label.rect.bottom()).max() else top
  if labels.all(label => label.is_empty()) { bottom } else { bottom + style.stack_gap }
}

fn place_field(
  field: Field,
  cell: Cell,
  take label: Block,
  baseline: Int,
  style: Style,
) -> PlacedField {
  input = Rect {
    x: cell.input_x,
    y: baseline - field.input.baseline,
    width: cell.input_width,
    height: field.input.height,
  }

  help = place_message(field.help, input, cell.right, style)
  error = place_message(Passage {}, help.rect, cell.right, style)
  PlacedField {
    id: field.id,
    left: cell.left,
    right: cell.right,
    label,
    input,
    baseline,
    help,
    error,
  }
}

fn place_message(message: Passage, below: Rect, right: Int, style: Style) -> Block {
  gap = if message.is_empty() { 0 } else { style.stack_gap }
  wrap(message, below.x, below.bottom() + gap, right - below.x)
}

fn lowest_edge(fields: [PlacedField], top: Int) -> Int {
  fields.map(field => field.bottom()).max() else top
}
