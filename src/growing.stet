// Grows a label column into the room that its rows leave.

import ./block { line_count, narrowest_width, natural_width }
import ./cells { Column, can_be_row, column_of, indent_for }
import ./column { ColumnNeeds, is_outlier_among }
import ./form { Field, Style }
import ./passage { Passage }
import ./room { column_may_grow, fit_next_to, room_left_by }
import ./wrapping { filling, more_room_never_adds_lines, unwrapped_width, words_fit }

// Each label asks for a width that there's room for, and the column takes the largest. Any label
// that the column was chosen for asks not to wrap. One that's in the column, and has to wrap, asks
// to take as few lines as it can.
pub fn grow_column(needs: ColumnNeeds, rows: [[Field]], width: Int, style: Style) -> Column {
  spec narrowest = column_of(needs.narrowest, style)
  proved require needs.narrowest >= 0 and narrowest.input_x <= width
  proved require every row in rows { can_be_row(row, :beside(narrowest), width, style) }
  claim result.width >= needs.narrowest and result.input_x == indent_for(result.width, style)
  claim result.input_x <= width
  claim every row in rows { can_be_row(row, :beside(result), width, style) }
  claim crushes_no_label(result.width, rows, needs.labels, width, style)

  room = room_left_by(rows, width, style)
  unwrapping = width_to_unwrap(needs, room, style)
  in_column = rows.map(row => row[0].label)
  column = column_of(width_for_fewest_lines(needs, in_column, unwrapping, room, style), style)
  prove every row in rows { can_be_row(row, :beside(column), width, style) } by {
    column_may_grow(row, narrowest, column, width, style)
  }

  column
}

// Only an outlier is worth wrapping, so the column grows for the others while there's room. An
// outlier gets as much of a short label's width as there's room for.
fn width_to_unwrap(needs: ColumnNeeds, room: Int, style: Style) -> Int {
  claim needs.narrowest <= result <= max(needs.narrowest, room)

  var column = needs.narrowest
  for width in needs.widths {
    if needs.is_outlier(width, style) {
      column = max(column, min(style.short_label_width, room))
    } else if width <= room {
      column = max(column, width)
    }
  }

  column
}

// The least width, from `at_least` up, in which each of these labels takes as few lines as it would
// with all of the room, unless it's an outlier.
fn width_for_fewest_lines(
  needs: ColumnNeeds,
  labels: [Passage],
  at_least: Int,
  room: Int,
  style: Style,
) -> Int {
  proved require 0 <= at_least <= room
  proved require every label in labels { words_fit(label.words, at_least) }
  claim at_least <= result <= room
  claim not would_gain_from(room, labels, result, needs.labels, style)
  claim result == at_least or would_gain_from(room, labels, result - 1, needs.labels, style)

  var column = at_least
  for at, label in labels {
    invariant every other in at_least..=room {
      would_gain_from(room, labels[..at], other, needs.labels, style) == (other < column)
    }

    width = natural_width(label)
    if width > column and not needs.is_outlier(width, style) {
      column = narrowest_width(label, column, line_count(label, room))
    }
  }

  column
}

// The rest of this file defines terms for claims.

// A label is crushed if it starts a row, isn't an outlier among the chosen labels, and would take
// fewer lines in some other column that the rows fit next to.
pub spec fn crushes_no_label(
  column: Int,
  rows: [[Field]],
  chosen: [Passage],
  width: Int,
  style: Style,
) -> Bool {
  opaque
  every row in rows {
    row.is_empty()
      or is_outlier_among(unwrapped_width(row[0].label.words), chosen, style)
      or every other in 1..=width {
        not fit_next_to(rows, other, width, style)
          or filling(row[0].label.words, column).lines <= filling(row[0].label.words, other).lines
      }
  }
}

// One of the labels that isn't an outlier would take fewer lines in this room than in the column.
spec fn would_gain_from(
  room: Int,
  labels: [Passage],
  column: Int,
  chosen: [Passage],
  style: Style,
) -> Bool {
  any label in labels {
    not is_outlier_among(unwrapped_width(label.words), chosen, style)
      and filling(label.words, room).lines < filling(label.words, column).lines
  }
}
