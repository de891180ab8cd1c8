// Divides the width of one row among its fields.

import ./block { natural_width }
import ./form { Field, Style }

// Where a section's labels sit.
pub type Labels = beside(Column) | above

// Labels wrap to `width`, and the first input of each row starts at `input_x`.
pub data Column { width: Int, input_x: Int }

// The part of a row that one field has to itself, from `left` to `right`. Its label starts at
// `left`, and its input and messages at `input_x`.
pub data Cell { left: Int, label_room: Int, input_x: Int, input_width: Int, right: Int }

// The width that a field's input and messages need.
pub fn body_width(field: Field, style: Style) -> Int {
  max(field.input.width, min(natural_width(field.help), style.min_help_width))
}

pub fn whole_row(field: Field, labels: Labels, width: Int) -> Cell {
  (label_room, input_x) = match labels {
    :beside(column) => (column.width, column.input_x)
    :above => (width, 0)
  }

  Cell { left: 0, label_room, input_x, input_width: min(field.input.width, width), right: width }
}
