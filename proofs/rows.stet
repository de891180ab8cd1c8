// The lemmas behind a_wider_window_never_adds_rows.

part of proved

proof fn best_rows_never_grow(
  narrow_sizes: [Int],
  wide_sizes: [Int],
  section: Section,
  narrow: Int,
  wide: Int,
  style: Style,
  at: Int,
) {
  require narrow <= wide, 0 <= at < section.groups.size
  require are_best_rows(narrow_sizes, section, narrow, style)
  require are_best_rows(wide_sizes, section, wide, style)
  claim rows_of_group(wide_sizes, section.groups, at)
    <= rows_of_group(narrow_sizes, section.groups, at)

  groups = section.groups
  prove if has_column(groups, narrow, style) { has_column(groups, wide, style) }
  prove every room: Int {
    rows_of_group(packing(groups, room, style), groups, at)
      == group_rows(groups[at], room, style).size
  } by {
    rows_of_packed_group(groups, at, room, style)
  }

  prove every less: Int {
    every more: Int {
      if less <= more {
        group_rows(groups[at], more, style).size <= group_rows(groups[at], less, style).size
      }
    }
  } by {
    group_rows_never_grow(groups[at], less, more, style)
  }

  // A group that fits has the fewest rows that it can. This step makes the proof much quicker.
  prove every room: Int {
    rows = group_rows(groups[at], room, style).size
    least = min(1, groups[at].size)
    rows >= least and (rows == least or needed_width(groups[at], no_column, style) > room)
  }
}

// A list that fits goes on fitting, and any other group fills its rows.
proof fn group_rows_never_grow(group: [Field], less: Int, more: Int, style: Style) {
  require less <= more
  claim group_rows(group, more, style).size <= group_rows(group, less, style).size

  more_room_never_adds_rows(group, 0, less, more, style)
}

proof fn rows_of_packed_group(groups: [List<Field>], at: Int, room: Int, style: Style) {
  require 0 <= at < groups.size
  claim rows_of_group(packing(groups, room, style), groups, at)
    == group_rows(groups[at], room, style).size

  // The group's rows are those up to its end, less those up to its start.
  groups_pack_apart(groups, at, room, style)
  groups_pack_apart(groups, at + 1, room, style)
}

// The first groups take the same rows whatever follows them.
proof fn groups_pack_apart(groups: [List<Field>], count: Int, room: Int, style: Style) {
  require 0 <= count <= groups.size
  claim rows_for(packing(groups, room, style), groups[..count].sum(group => group.size))
    == packing(groups[..count], room, style).size

  first = packing(groups[..count], room, style)
  packing_keeps_fields(groups[..count], room, style)
  whole_rows(first, packing(groups[count..], room, style))
}

proof fn packing_keeps_fields(groups: [List<Field>], room: Int, style: Style) {
  claim packing(groups, room, style).sum() == groups.sum(group => group.size)
  claim every size in packing(groups, room, style) { size > 0 }

  if groups.size > 0 { packing_keeps_fields(groups[..groups.size - 1], room, style) }
}

proof fn whole_rows(first: [Int], rest: [Int]) {
  require every size in first { size > 0 }
  claim rows_for(first + rest, first.sum()) == first.size

  if first.size > 0 { whole_rows(first[1..], rest) }
}

// With more room, each row ends no earlier than it did, even if it has a head start.
proof fn more_room_never_adds_rows(
  fields: [Field],
  ahead: Int,
  less: Int,
  more: Int,
  style: Style,
) {
  require 0 <= ahead <= fields.size, less <= more
  claim row_sizes(fields[ahead..], more, style).size <= row_sizes(fields, less, style).size

  if ahead < fields.size {
    end = first_row_size(fields, less, style)
    wide_end = ahead + first_row_size(fields[ahead..], more, style)
    if ahead < end { later_start_needs_less(fields[..end], ahead, style) }

    more_room_never_adds_rows(fields[end..], wide_end - end, less, more, style)
  }
}

proof fn later_start_needs_less(row: [Field], start: Int, style: Style) {
  require 0 <= start < row.size
  claim needed_width(row[start..], no_column, style) <= needed_width(row, no_column, style)
}
