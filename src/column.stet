// Chooses the width of a label column.

import ./block { line_count, natural_width, narrowest_width }
import ./form { Style }
import ./passage { Passage }
import ./wrapping { filling, more_room_never_adds_lines, unwrapped_width, words_fit, wraps_well }

// What some labels ask of their column.
pub data ColumnNeeds {
  widths: List<Int>,  // Of the labels that aren't empty, with no wrapping.
  typical: Int,

  // The least width in which a typical label needs no wrapping, and the longer ones wrap between
  // words to a few lines.
  narrowest: Int,
}

pub fn column_needs(labels: [Passage], style: Style) -> ColumnNeeds {
  claim result.narrowest >= 0 and result.typical >= 0
  claim every column: Int {
    if column >= 0 {
      suits_labels(column, labels, style) == (column >= result.narrowest)
    }
  }

  claim every label: Passage {
    is_ordinary(label, labels, style) == is_near(label, result.typical, style)
  }

  widths = labels.filter(label => not label.is_empty()).map(label => natural_width(label))
  prove widths == widths_of(labels)
  typical = typical_width(widths)
  prove fits_enough(typical, widths_of(labels))

  var column = typical
  for at, label in labels {
    invariant column >= typical
    invariant every other: Int {
      if other >= typical {
        all_wrap_well(labels[..at], other, style) == (other >= column)
      }
    }

    column = narrowest_width(label, column, style.max_label_lines)
  }

  ColumnNeeds { widths, typical, narrowest: column }
}

// Only an outlier is worth wrapping, so the column grows for the others while there's room. An
// outlier isn't crushed either, but gets as much of a short label's width as there's room for.
pub fn ColumnNeeds.width_in(self, room: Int, style: Style) -> Int {
  claim @narrowest <= result <= max(@narrowest, room)

  var column = @narrowest
  for width in @widths {
    if is_outlier(width, @typical, style) {
      column = max(column, min(style.short_label_width, room))
    } else if width <= room {
      column = max(column, width)
    }
  }

  column
}

// Widens a column just enough for each of these labels to take as few lines as it would with all of
// the room, unless it's an outlier.
pub fn ColumnNeeds.save_lines(
  self,
  labels: [Passage],
  column: Int,
  room: Int,
  style: Style,
) -> Int {
  proved require @typical >= 0
  proved require 0 <= column <= room and every label in labels { words_fit(label.words, column) }
  claim column <= result <= room
  claim have_fewest_lines(labels, result, room, @typical, style)
  claim result == column or not have_fewest_lines(labels, result - 1, room, @typical, style)

  var wider = column
  for at, label in labels {
    invariant every other in column..=room {
      have_fewest_lines(labels[..at], other, room, @typical, style) == (other >= wider)
    }

    width = natural_width(label)
    if width > wider and not is_outlier(width, @typical, style) {
      wider = narrowest_width(label, wider, line_count(label, room))
    }
  }

  wider
}

// The least width that fits two thirds of these, or the shorter of two.
fn typical_width(widths: [Int]) -> Int {
  proved require every width in widths { width >= 0 }
  claim result >= 0
  claim every column: Int {
    if column >= 0 { fits_enough(column, widths) == (column >= result) }
  }

  if widths.is_empty() { return 0 }

  in_order = widths.sorted()
  at = if widths.size == 2 { 0 } else { (2 * widths.size - 1) / 3 }
  prove every column: Int { fits_enough(column, widths) == (column >= in_order[at]) } by {
    count_wider(in_order, at, column)
  }

  in_order[at]
}

fn is_outlier(width: Int, typical: Int, style: Style) -> Bool {
  width > style.short_label_width and width > typical + typical / 2
}

// The rest of this file defines terms for claims.

// At most a third of the labels wrap, or one of two, and those wrap between words to a few lines.
pub spec fn suits_labels(column: Int, labels: [Passage], style: Style) -> Bool {
  opaque
  fits_enough(column, widths_of(labels)) and all_wrap_well(labels, column, style)
}

// The label isn't an outlier among these. It's short, or at most half as wide again as any column
// that fits enough of them.
pub spec fn is_ordinary(label: Passage, labels: [Passage], style: Style) -> Bool {
  opaque
  width = unwrapped_width(label.words)
  width <= style.short_label_width or every column in 0..width {
    not fits_enough(column, widths_of(labels)) or 2 * width <= 3 * column
  }
}

// The same, given their typical width.
pub spec fn is_near(label: Passage, typical: Int, style: Style) -> Bool {
  width = unwrapped_width(label.words)
  width <= style.short_label_width or 2 * width <= 3 * typical
}

// No label but an outlier takes more lines in the column than it would with all of the room.
pub spec fn have_fewest_lines(
  labels: [Passage],
  column: Int,
  room: Int,
  typical: Int,
  style: Style,
) -> Bool {
  every label in labels {
    not is_near(label, typical, style)
      or filling(label.words, column).lines <= filling(label.words, room).lines
  }
}

spec fn widths_of(labels: [Passage]) -> [Int] {
  labels.filter(label => label.words.size > 0).map(label => unwrapped_width(label.words))
}

spec fn fits_enough(column: Int, widths: [Int]) -> Bool {
  wrapped = widths.count(width => width > column)
  if widths.size == 2 { wrapped <= 1 } else { 3 * wrapped <= widths.size }
}

spec fn all_wrap_well(labels: [Passage], column: Int, style: Style) -> Bool {
  every label in labels { wraps_well(label.words, column, style.max_label_lines) }
}

proof fn count_wider(in_order: [Int], at: Int, column: Int) {
  require in_order.is_sorted(), 0 <= at < in_order.size
  claim (in_order.count(width => width > column) < in_order.size - at) == (column >= in_order[at])
}

pub proof fn wider_suits_labels(narrow: Int, wide: Int, labels: [Passage], style: Style) {
  require narrow <= wide, suits_labels(narrow, labels, style)
  claim suits_labels(wide, labels, style)

  prove every label in labels { wraps_well(label.words, wide, style.max_label_lines) }
}
