// Places the fields of one row vertically, so that their baselines line up.

import ./block { Block, wrap }
import ./cells { Cell, Labels }
import ./form { Field, Style }
import ./geometry { Rect }

// All of a field lies between `left` and `right`, and no other field of its row does.
pub data PlacedField {
  id: Text,
  left: Int,
  right: Int,
  label: Block,
  input: Rect,
  baseline: Int,  // The y of the input's baseline.
  help: Block,
}

pub fn PlacedField.bottom(self) -> Int { max(@label.rect.bottom(), @help.rect.bottom()) }

pub type Row {
  pub readonly top: Int,
  pub readonly bottom: Int,
  pub readonly fields: List<PlacedField>,
}

pub fn place_row(fields: [Field], cells: [Cell], labels: Labels, top: Int, style: Style) -> Row {
  label_baseline = top + match labels {
    :beside(_) => max(label_ascent(fields), input_ascent(fields))
    :above => label_ascent(fields)
  }

  blocks = place_labels(fields, cells, label_baseline)
  baseline = match labels {
    :beside(_) => label_baseline
    :above => below_labels(blocks, top, style) + input_ascent(fields)
  }

  placed = List.filled_by(
    fields.size,
    at => place_field(fields[at], cells[at], blocks[at], baseline, style),
  )
  Row { top, bottom: lowest_edge(placed, top), fields: placed }
}

// How far the tallest first line of a label rises above its baseline.
fn label_ascent(fields: [Field]) -> Int { fields.map(field => field.label.ascent()).max() else 0 }

fn input_ascent(fields: [Field]) -> Int {
  fields.map(field => Int(field.input.baseline)).max() else 0
}

fn place_labels(fields: [Field], cells: [Cell], baseline: Int) -> List<Block> {
  List.filled_by(fields.size, at => {
    label = fields[at].label
    wrap(label, cells[at].left, baseline - label.ascent(), cells[at].label_room)
  })
}

// Where the inputs may start, if the labels are above them.
fn below_labels(labels: [Block], top: Int, style: Style) -> Int {
  bottom = labels.map(label => label.rect.bottom()).max() else top
  if labels.all(label => label.is_empty()) { bottom } else { bottom + style.stack_gap }
}

fn place_field(
  field: Field,
  cell: Cell,
  take label: Block,
  baseline: Int,
  style: Style,
) -> PlacedField {
  input = Rect {
    x: cell.input_x,
    y: baseline - field.input.baseline,
    width: cell.input_width,
    height: field.input.height,
  }

  gap = if field.help.is_empty() { 0 } else { style.stack_gap }
  help = wrap(field.help, input.x, input.bottom() + gap, cell.right - input.x)
  PlacedField { id: field.id, left: cell.left, right: cell.right, label, input, baseline, help }
}

fn lowest_edge(fields: [PlacedField], top: Int) -> Int {
  fields.map(field => field.bottom()).max() else top
}
