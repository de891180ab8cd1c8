// Chooses whether a section's labels sit beside or above, and which of its fields share a row.

import ./cells { Column, Labels, added_width, column_of, row_width }
import ./column { column_width }
import ./form { Field, Section, Style }

// Labels go beside if every group then fits in one row, or failing that, if every field fits in a
// row of its own.
pub fn choose_labels(section: Section, width: Int, style: Style) -> Labels {
  if column_for(section.groups, width, style) is some(column) { return :beside(column) }

  // Once groups may be split, any label could end up in the column, so it has to suit them all.
  apart: List<List<Field>> = section.fields().map(field => [field])
  if column_for(apart, width, style) is some(column) { :beside(column) } else { :above }
}

// A column that leaves room for each of these rows, if there is one.
fn column_for(rows: [List<Field>], width: Int, style: Style) -> Column? {
  no_column = Labels.beside(Column { width: 0, input_x: 0 })
  needed = rows.map(row => row_width(row, no_column, style)).max() else 0
  labels = rows.filter_map(row => row.first()?.label)
  column_of(try column_width(labels, width - needed - style.label_gap, style), style)
}

// Splits a group into rows, each with as many fields as fit, and always at least one.
pub fn split_group(group: [Field], labels: Labels, width: Int, style: Style) -> List<[Field]> {
  var rows = List<[Field]>(), start = 0
  while start < group.size {
    end = start + count_that_fit(group[start..], labels, width, style)
    rows.push(group[start..end])
    start = end
  }

  rows
}

fn count_that_fit(fields: [Field], labels: Labels, width: Int, style: Style) -> Int {
  var used = row_width(fields[..1], labels, style)
  for count in 1..fields.size {
    used += added_width(fields[count], labels, style)
    if used > width { return count }
  }

  fields.size
}
