// Finds the narrowest column that suits some labels, and which of them are outliers.

import ./block { narrowest_width, natural_width }
import ./form { Style }
import ./passage { Passage }
import ./wrapping { more_room_never_adds_lines, unwrapped_width, wraps_well }

// What some labels ask of their column.
pub type ColumnNeeds {
  pub readonly labels: [Passage],
  pub readonly widths: List<Int>,  // Of the labels that aren't empty, with no wrapping.
  typical: Int,

  // The least width in which a typical label needs no wrapping, and the longer ones wrap between
  // words to a few lines.
  pub readonly narrowest: Int,
}
  claim @typical >= 0 and every column: Int {
    if column >= 0 {
      fits_enough(column, widths_of(@labels)) == (column >= @typical)
    }
  }

pub fn column_needs(labels: [Passage], style: Style) -> ColumnNeeds {
  claim result.labels == labels and result.narrowest >= 0
  claim every column: Int {
    if column >= 0 {
      suits_labels(column, labels, style) == (column >= result.narrowest)
    }
  }

  widths = labels.filter(label => not label.is_empty()).map(label => natural_width(label))
  prove widths == widths_of(labels)
  typical = typical_width(widths)

  var column = typical
  for at, label in labels {
    invariant column >= typical
    invariant every other: Int {
      if other >= typical {
        all_wrap_well(labels[..at], other, style) == (other >= column)
      }
    }

    column = narrowest_width(label, column, style.max_label_lines)
  }

  ColumnNeeds { labels, widths, typical, narrowest: column }
}

// Whether a label of this width is too long for the column to grow to.
pub fn ColumnNeeds.is_outlier(self, width: Int, style: Style) -> Bool {
  claim result == is_outlier_among(width, @labels, style)

  width > style.short_label_width and width > @typical + @typical / 2
}

// The least width that fits two thirds of these, or the shorter of two.
fn typical_width(widths: [Int]) -> Int {
  proved require every width in widths { width >= 0 }
  claim result >= 0
  claim every column: Int {
    if column >= 0 { fits_enough(column, widths) == (column >= result) }
  }

  if widths.is_empty() { return 0 }

  in_order = widths.sorted()
  at = if widths.size == 2 { 0 } else { (2 * widths.size - 1) / 3 }
  prove every column: Int { fits_enough(column, widths) == (column >= in_order[at]) } by {
    count_wider(in_order, at, column)
  }

  in_order[at]
}

// The rest of this file defines terms for claims.

// At most a third of the labels wrap, or one of two, and those wrap between words to a few lines.
pub spec fn suits_labels(column: Int, labels: [Passage], style: Style) -> Bool {
  opaque
  fits_enough(column, widths_of(labels)) and all_wrap_well(labels, column, style)
}

// A label of this width is an outlier among these if it isn't short, and is more than half as wide
// again as some column that fits enough of them.
pub spec fn is_outlier_among(width: Int, labels: [Passage], style: Style) -> Bool {
  opaque
  width > style.short_label_width and any column in 0..width {
    fits_enough(column, widths_of(labels)) and 2 * width > 3 * column
  }
}

spec fn widths_of(labels: [Passage]) -> [Int] {
  labels.filter(label => label.words.size > 0).map(label => unwrapped_width(label.words))
}

spec fn fits_enough(column: Int, widths: [Int]) -> Bool {
  wrapped = widths.count(width => width > column)
  if widths.size == 2 { wrapped <= 1 } else { 3 * wrapped <= widths.size }
}

spec fn all_wrap_well(labels: [Passage], column: Int, style: Style) -> Bool {
  every label in labels { wraps_well(label.words, column, style.max_label_lines) }
}

proof fn count_wider(in_order: [Int], at: Int, column: Int) {
  require in_order.is_sorted(), 0 <= at < in_order.size
  claim (in_order.count(width => width > column) < in_order.size - at) == (column >= in_order[at])
}

pub proof fn wider_suits_labels(narrow: Int, wide: Int, labels: [Passage], style: Style) {
  require narrow <= wide, suits_labels(narrow, labels, style)
  claim suits_labels(wide, labels, style)

  prove every label in labels { wraps_well(label.words, wide, style.max_label_lines) }
}
