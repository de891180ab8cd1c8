// Finds how wide a column some rows leave room for.

import ./cells { Column, can_be_row, indent_for, needed_width, no_column, row_width }
import ./form { Field, Style }

// The widest column next to which each of these rows has the room that it needs.
pub fn room_left_by(rows: [[Field]], width: Int, style: Style) -> Int {
  claim result >= 0
  claim every column: Int {
    if column > 0 {
      fit_next_to(rows, column, width, style) == (column <= result)
    }
  }

  widest = rows.map(row => row_width(row, no_column, style)).max() else 0
  prove widest >= 0 and every row in rows { needed_width(row, no_column, style) <= widest }
  room_for_column(widest, width, style)
}

// An empty column has no gap after it, so it fits even where the gap wouldn't.
pub fn room_for_column(rest_of_row: Int, width: Int, style: Style) -> Int {
  max(width - rest_of_row - style.label_gap, 0)
}

// The rest of this file defines terms for claims.

// Each of the rows fits next to a column of this width.
pub spec fn fit_next_to(rows: [[Field]], column: Int, width: Int, style: Style) -> Bool {
  room = width - indent_for(column, style)
  room >= 0 and every row in rows { needed_width(row, no_column, style) <= room }
}

// A row that fits next to a wider column is still a good row there.
pub proof fn column_may_grow(row: [Field], narrow: Column, wide: Column, width: Int, style: Style) {
  require can_be_row(row, :beside(narrow), width, style), narrow.width <= wide.width
  require needed_width(row, :beside(wide), style) <= width
  claim can_be_row(row, :beside(wide), width, style)
}
