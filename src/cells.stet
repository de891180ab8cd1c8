// Divides the width of one row among its fields.

import ./form { Field }

// The part of a row that one field has to itself, from `left` to `right`. Its label starts at
// `left`, and its input and messages at `input_x`.
pub data Cell { left: Int, label_room: Int, input_x: Int, input_width: Int, right: Int }

pub fn whole_row(field: Field, width: Int) -> Cell {
  input_width = min(field.input.width, width)
  Cell { left: 0, label_room: width, input_x: 0, input_width, right: width }
}
