// Grows a label column into the room that its rows leave.

import ./cells { Column, can_be_row, column_of, indent_for }
import ./column { ColumnNeeds, is_near }
import ./form { Field, Style }
import ./passage { Passage }
import ./room { column_may_grow, fit_next_to, room_left_by }
import ./wrapping { filling }

pub fn grow_column(needs: ColumnNeeds, rows: [[Field]], width: Int, style: Style) -> Column {
  spec narrowest = column_of(needs.narrowest, style)
  proved require needs.typical >= 0 and needs.narrowest >= 0 and narrowest.input_x <= width
  proved require every row in rows { can_be_row(row, :beside(narrowest), width, style) }
  claim result.width >= needs.narrowest and result.input_x == indent_for(result.width, style)
  claim result.input_x <= width
  claim every row in rows { can_be_row(row, :beside(result), width, style) }
  claim every row in rows {
    not is_near(row[0].label, needs.typical, style)
      or takes_fewest_lines(row[0].label, result.width, rows, width, style)
  }

  room = room_left_by(rows, width, style)
  labels = rows.map(row => row[0].label)
  column = column_of(needs.save_lines(labels, needs.width_in(room, style), room, style), style)
  prove every row in rows { can_be_row(row, :beside(column), width, style) } by {
    column_may_grow(row, narrowest, column, width, style)
  }

  column
}

// The rest of this file defines terms for claims.

pub spec fn takes_fewest_lines(
  label: Passage,
  column: Int,
  rows: [[Field]],
  width: Int,
  style: Style,
) -> Bool {
  every other in 1..=width {
    not fit_next_to(rows, other, width, style)
      or filling(label.words, column).lines <= filling(label.words, other).lines
  }
}
