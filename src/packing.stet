// Splits groups into rows.

import ./cells {
  Labels, added_width, can_be_row, cell_width, needed_width, no_column, room_for_cell, row_width,
}
import ./form { Field, Style }

// Splits each group into rows, with as many fields as fit, and always at least one. A list that
// doesn't fit in one row has a row for each choice, since uneven rows are easy to misread.
pub fn split_groups(
  groups: [List<Field>],
  labels: Labels,
  width: Int,
  style: Style,
) -> List<[Field]> {
  proved require every group in groups { can_be_rows(group, labels, width, style) }
  claim every row in result { can_be_row(row, labels, width, style) }
  claim result.flat_map(row => row) == groups.flat_map(group => group)
  claim if all_fit(groups, labels, width, style) { result.map(row => row.size) == sizes_of(groups) }
  claim if all_fit(groups, labels, width, style) {
    every group in groups { group.is_empty() or result.has(group) }
  }

  claim if labels is :beside(column) {
    result.map(row => row.size) == packing(groups, width - column.input_x, style)
  }

  spec room = if labels is :beside(column) { width - column.input_x } else { 0 }
  var rows = List<[Field]>()
  for at, group in groups {
    invariant labels is :above or rows.map(row => row.size) == packing(groups[..at], room, style)
    invariant rows.flat_map(row => row) == groups[..at].flat_map(each_group => each_group)
    invariant if all_fit(groups, labels, width, style) {
      rows.map(row => row.size) == sizes_of(groups[..at])
    }

    is_stacked = group.all(field => field.is_choice()) and row_width(group, labels, style) > width
    var start = 0
    while start < group.size {
      invariant rows.flat_map(row => row)
        == groups[..at].flat_map(each_group => each_group) + group[..start]
      invariant labels is :above
        or rows.map(row => row.size)
            + (if is_stacked {
              one_each(group[start..])
            } else {
              row_sizes(group[start..], room, style)
            })
          == packing(groups[..at], room, style) + group_rows(group, room, style)
      invariant start == 0 or start == group.size or needed_width(group, labels, style) > width

      end = start
        + if is_stacked { 1 } else { count_that_fit(group[start..], labels, width, style) }
      rows.push(group[start..end])
      start = end
    }
  }

  rows
}

fn count_that_fit(fields: [Field], labels: Labels, width: Int, style: Style) -> Int {
  proved require fields.size > 0
  claim 1 <= result <= fields.size
  claim result == 1 or needed_width(fields[..result], labels, style) <= width
  claim if needed_width(fields, labels, style) <= width { result == fields.size }
  claim if labels is :beside(column) {
    result == first_row_size(fields, width - column.input_x, style)
  }

  var used = cell_width(fields[0], labels, :shared, style)
  for count in 1..fields.size {
    invariant if count == 1 {
      used == room_for_cell(fields[0], labels, :shared, style)
    } else {
      used == needed_width(fields[..count], labels, style) <= width
    }

    used += added_width(fields[count], labels, style)
    if used > width { return count }
  }

  fields.size
}

// The rest of this file defines terms for claims.

// The group fits in one row, or else any of its fields could start one.
pub spec fn can_be_rows(group: [Field], labels: Labels, width: Int, style: Style) -> Bool {
  (can_be_row(group, labels, width, style) and needed_width(group, labels, style) <= width)
    or every field in group { can_be_row([field], labels, width, style) }
}

pub spec fn all_fit(groups: [List<Field>], labels: Labels, width: Int, style: Style) -> Bool {
  every group in groups { needed_width(group, labels, style) <= width }
}

// How many fields each group has, leaving out those with none.
pub spec fn sizes_of(groups: [List<Field>]) -> [Int] {
  groups.map(group => group.size).filter(size => size > 0)
}

// How many fields each row has, if the labels are beside. From here on, `room` is what the column
// and its gap leave of the form's width.
pub spec fn packing(groups: [List<Field>], room: Int, style: Style) -> [Int] {
  groups.flat_map(group => group_rows(group, room, style))
}

// A list, whose fields all have captions, has one row or else a row for each.
pub spec fn group_rows(group: [Field], room: Int, style: Style) -> [Int] {
  claim result.sum() == group.size and every size in result { size > 0 }

  is_list = every field in group { field.caption.words.size > 0 }
  if is_list and needed_width(group, no_column, style) > room { return one_each(group) }
  row_sizes(group, room, style)
}

spec fn one_each(fields: [Field]) -> [Int] { fields.map(_ => 1) }

// Each row is filled in turn.
pub spec fn row_sizes(fields: [Field], room: Int, style: Style) -> [Int] {
  claim result.sum() == fields.size and every size in result { size > 0 }

  if fields.is_empty() { return [] }
  first = first_row_size(fields, room, style)
  [first] + row_sizes(fields[first..], room, style)
}

// As many fields as fit, and always at least one.
pub spec fn first_row_size(fields: [Field], room: Int, style: Style) -> Int {
  claim min(1, fields.size) <= result <= fields.size
  claim result <= 1 or needed_width(fields[..result], no_column, style) <= room
  claim every more in result + 1..=fields.size {
    needed_width(fields[..more], no_column, style) > room
  }

  if fields.size <= 1 or needed_width(fields, no_column, style) <= room { return fields.size }
  first_row_size(fields[..fields.size - 1], room, style)
}
