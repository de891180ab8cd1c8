// Defines, for claims, how groups are split into rows beside a column. The `room` here is what the
// column and its gap leave of the form's width.

import ./cells { needed_width, no_column }
import ./form { Field, Style }

// How many fields each row has.
pub spec fn packing(groups: [List<Field>], room: Int, style: Style) -> [Int] {
  groups.flat_map(group => group_rows(group, room, style))
}

// A list, whose fields all have captions, has one row or else a row for each.
pub spec fn group_rows(group: [Field], room: Int, style: Style) -> [Int] {
  claim result.sum() == group.size and every size in result { size > 0 }

  is_list = every field in group { field.caption.words.size > 0 }
  if is_list and needed_width(group, no_column, style) > room { return one_each(group) }
  row_sizes(group, room, style)
}

pub spec fn one_each(fields: [Field]) -> [Int] { fields.map(_ => 1) }

// Each row is filled in turn.
pub spec fn row_sizes(fields: [Field], room: Int, style: Style) -> [Int] {
  claim result.sum() == fields.size and every size in result { size > 0 }

  if fields.is_empty() { return [] }
  first = first_row_size(fields, room, style)
  [first] + row_sizes(fields[first..], room, style)
}

// As many fields as fit, and always at least one.
pub spec fn first_row_size(fields: [Field], room: Int, style: Style) -> Int {
  claim min(1, fields.size) <= result <= fields.size
  claim result <= 1 or needed_width(fields[..result], no_column, style) <= room
  claim every more in result + 1..=fields.size {
    needed_width(fields[..more], no_column, style) > room
  }

  if fields.size <= 1 or needed_width(fields, no_column, style) <= room { return fields.size }
  first_row_size(fields[..fields.size - 1], room, style)
}
