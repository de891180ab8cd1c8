// Chooses whether a section's labels sit beside or above, and which of its fields share a row.

import ./cells {
  Column, Labels, added_width, can_be_row, column_of, is_sound, needed_width, row_width,
}
import ./column { column_width }
import ./form { Field, Section, Style }

// Labels go beside if every group then fits in one row, or failing that, if every field fits in a
// row of its own.
pub fn choose_labels(section: Section, width: Int, style: Style) -> Labels {
  claim is_sound(result)
  claim every group in section.groups { each_fits(group, result, width, style) }

  if column_for(section.groups, width, style) is some(column) { return :beside(column) }

  // Once groups may be split, any label could end up in the column, so it has to suit them all.
  apart: List<List<Field>> = section.fields().map(field => [field])
  if column_for(apart, width, style) is some(column) { :beside(column) } else { :above }
}

// A column that leaves room for each of these rows, if there is one.
fn column_for(rows: [List<Field>], width: Int, style: Style) -> Column? {
  claim if result is some(column) {
    is_sound(:beside(column))
      and every row in rows { each_fits(row, :beside(column), width, style) }
  }

  no_column = Labels.beside(Column { width: 0, input_x: 0 })
  needed = rows.map(row => row_width(row, no_column, style)).max() else 0
  if needed > width { return none }

  // An empty column has no gap after it, so it fits even where the gap wouldn't.
  room = max(width - needed - style.label_gap, 0)
  labels = rows.filter_map(row => row.first()?.label)
  column_of(try column_width(labels, room, style), style)
}

// Splits each group into rows, with as many fields as fit, and always at least one.
pub fn split_groups(
  groups: [List<Field>],
  labels: Labels,
  width: Int,
  style: Style,
) -> List<[Field]> {
  proved require every group in groups { each_fits(group, labels, width, style) }
  claim every row in result { can_be_row(row, labels, width, style) }
  claim result.flat_map(row => row) == groups.flat_map(group => group)

  var rows = List<[Field]>()
  for at, group in groups {
    invariant rows.flat_map(row => row) == groups[..at].flat_map(each_group => each_group)

    var start = 0
    while start < group.size {
      invariant rows.flat_map(row => row)
        == groups[..at].flat_map(each_group => each_group) + group[..start]

      end = start + count_that_fit(group[start..], labels, width, style)
      rows.push(group[start..end])
      start = end
    }
  }

  rows
}

fn count_that_fit(fields: [Field], labels: Labels, width: Int, style: Style) -> Int {
  proved require fields.size > 0
  claim 1 <= result <= fields.size
  claim result == 1 or needed_width(fields[..result], labels, style) <= width

  var used = row_width(fields[..1], labels, style)
  for count in 1..fields.size {
    invariant used == needed_width(fields[..count], labels, style) and (count == 1 or used <= width)

    used += added_width(fields[count], labels, style)
    if used > width { return count }
  }

  fields.size
}

spec fn each_fits(fields: [Field], labels: Labels, width: Int, style: Style) -> Bool {
  every field in fields { can_be_row([field], labels, width, style) }
}
