// Chooses the width of a label column.

import ./block { natural_width, narrowest_width }
import ./form { Style }
import ./passage { Passage }

// Returns a width of at most `room` in which two thirds of the labels need no wrapping, and the
// rest wrap between words to a few lines. Returns none if there's no such width.
pub fn column_width(labels: [Passage], room: Int, style: Style) -> Int? {
  claim if result is some(column) { 0 <= column <= room }

  widths = labels.filter(label => not label.is_empty()).map(label => natural_width(label)).sorted()
  typical = if widths.is_empty() { 0 } else { widths[(2 * widths.size - 1) / 3] }

  var column = typical
  for label in labels {
    column = narrowest_width(label, column, style.max_label_lines)
  }

  if column > room { return none }

  // Only an outlier is worth wrapping, so the column grows for the others while there's room.
  for width in widths {
    if width <= room and not is_outlier(width, typical, style) { column = max(column, width) }
  }

  column
}

fn is_outlier(width: Int, typical: Int, style: Style) -> Bool {
  width > style.short_label_width and width > typical + typical / 2
}
