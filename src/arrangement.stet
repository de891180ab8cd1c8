// Chooses whether a section's labels sit beside or above, and which of its fields share a row.

import ./cells {
  Column, Labels, can_be_row, column_of, indent_for, is_sound, needed_width, no_column,
  room_for_body, row_width,
}
import ./column { column_needs, is_ordinary, suits_labels, wider_suits_labels }
import ./form { Field, Section, Style }
import ./growing { grow_column, takes_fewest_lines }
import ./packing { all_fit, can_be_rows, packing, sizes_of, split_groups }
import ./passage { Passage }
import ./room { column_may_grow, fit_next_to, room_for_column }
import ./wrapping { unwrapped_width }

pub data Arrangement { labels: Labels, rows: List<[Field]> }

// Labels go beside if every group then fits in one row, or failing that, if every field fits in a
// row of its own.
pub fn arrange(section: Section, width: Int, style: Style) -> Arrangement {
  proved require width >= 0
  claim result.is_for(section, width, style)
  claim result.fits_its_column(width, style)
  claim result.saves_lines(chosen_labels(section, width, style), width, style)

  groups = section.groups
  if arrange_beside(groups, groups, width, style) is some(whole) { return whole }

  // Once groups may be split, any label could end up in the column, so it has to suit them all.
  apart: List<List<Field>> = section.fields().map(field => [field])
  if arrange_beside(groups, apart, width, style) is some(split) { return split }
  Arrangement { labels: :above, rows: split_groups(groups, :above, width, style) }
}

// Arranges the groups beside a column that leaves room for each of `units` in one row, if there is
// such a column. The units are the groups themselves, or else their single fields.
fn arrange_beside(
  groups: [List<Field>],
  units: [List<Field>],
  width: Int,
  style: Style,
) -> Arrangement? {
  from groups
  proved require width >= 0
  proved require units == groups or are_single_fields(units, groups)

  claim (result is not none) == has_column(units, width, style)
  claim if result is some(found) {
    found.holds(groups, width, style)
      and found.labels is :beside(column)
      and column.input_x <= width
      and is_column_for(column, units, width, style)
      and are_rows_for(found.rows.map(row => row.size), groups, units, width, style)
  }

  claim if result is some(found) { found.saves_lines(first_labels(units), width, style) }
  claim if result is some(found) and units == groups { found.keeps_whole(groups) }

  needed = units.map(unit => row_width(unit, no_column, style)).max() else 0
  if needed > width { return none }

  labels = units.filter_map(unit => unit.first()?.label)
  prove labels == first_labels(units)
  needs = column_needs(labels, style)
  if needs.narrowest > room_for_column(needed, width, style) { return none }

  // A group comes before an unwrapped label, so the column only grows into what the rows leave.
  narrowest = column_of(needs.narrowest, style)
  proof column_suits_groups(narrowest, groups, units, width, style)
  rows = split_groups(groups, :beside(narrowest), width, style)
  column = grow_column(needs, rows, width, style)
  proof units_fit_where_rows_do(column, rows, groups, units, width, style)
  Arrangement { labels: :beside(column), rows }
}

// The rest of this file defines terms for claims.

// This is the first arrangement that fits the section. If that's the very first, each group has one
// row.
pub spec fn Arrangement.is_for(self, section: Section, width: Int, style: Style) -> Bool {
  @holds(section.groups, width, style)
    and is_best_choice(@labels, section, width, style)
    and (not has_column(section.groups, width, style) or @keeps_whole(section.groups))
    and (@labels is :above or are_best_rows(@rows.map(row => row.size), section, width, style))
}

spec fn Arrangement.keeps_whole(self, groups: [List<Field>]) -> Bool {
  @rows.map(row => row.size) == sizes_of(groups)
    and every group in groups { group.is_empty() or @rows.has(group) }
}

// Each label in the column takes as few lines as the rows leave room for, unless it's an outlier
// among these.
pub spec fn Arrangement.saves_lines(self, among: [Passage], width: Int, style: Style) -> Bool {
  opaque
  @labels is :above or every row in @rows {
    row.is_empty()
      or not is_ordinary(row[0].label, among, style)
      or takes_fewest_lines(row[0].label, width_of_column(@labels), @rows, width, style)
  }
}

// The labels that a section's column is chosen for.
pub spec fn chosen_labels(section: Section, width: Int, style: Style) -> [Passage] {
  groups = section.groups
  first_labels(if has_column(groups, width, style) { groups[..] } else { each_alone(section) })
}

// If the labels are beside, the rows fit next to their column.
pub spec fn Arrangement.fits_its_column(self, width: Int, style: Style) -> Bool {
  if @labels is :beside(column) {
    column.width >= 0 and fit_next_to(@rows, column.width, width, style)
  } else {
    true
  }
}

// This is apart from column_width in lining_up.stet, so that a slip there can't change it too.
pub spec fn width_of_column(labels: Labels) -> Int {
  match labels {
    :beside(column) => column.width
    :above => 0
  }
}

// The rows have the groups' fields in order, and each has the room that it needs.
spec fn Arrangement.holds(self, groups: [List<Field>], width: Int, style: Style) -> Bool {
  is_sound(@labels)
    and @rows.flat_map(row => row) == groups.flat_map(group => group)
    and every row in @rows { can_be_row(row, @labels, width, style) }
}

// Labels are above only if no column at all would do, whether groups are whole or split. A column
// is chosen for split groups only if none would do for whole ones.
pub spec fn is_best_choice(labels: Labels, section: Section, width: Int, style: Style) -> Bool {
  opaque
  rows = if has_column(section.groups, width, style) {
    section.groups[..]
  } else {
    each_alone(section)
  }

  match labels {
    :beside(column) => is_column_for(column, rows, width, style)
    :above => not has_column(rows, width, style)
  }
}

// With labels beside, these are the sizes of the rows. The groups are packed next to the narrowest
// column that would do.
pub spec fn are_best_rows(sizes: [Int], section: Section, width: Int, style: Style) -> Bool {
  opaque
  groups = section.groups
  if has_column(groups, width, style) {
    are_rows_for(sizes, groups, groups, width, style)
  } else {
    are_rows_for(sizes, groups, each_alone(section), width, style)
  }
}

spec fn are_rows_for(
  sizes: [Int],
  groups: [List<Field>],
  units: [List<Field>],
  width: Int,
  style: Style,
) -> Bool {
  any column in 0..=width {
    suits_rows(column, units, width, style)
      and (every less in 0..column { not suits_labels(less, first_labels(units), style) })
      and sizes == packing(groups, width - indent_for(column, style), style)
  }
}

spec fn each_alone(section: Section) -> [List<Field>] {
  section.groups.flat_map(group => group).map(field => [field])
}

spec fn are_single_fields(units: [List<Field>], groups: [List<Field>]) -> Bool {
  (every group in groups {
    every field in group { units.has([field]) }
  })
    and every unit in units {
      unit.size == 1 and groups.flat_map(group => group).has(unit[0])
    }
}

pub spec fn has_column(rows: [List<Field>], width: Int, style: Style) -> Bool {
  any column in 0..=width { suits_rows(column, rows, width, style) }
}

spec fn is_column_for(column: Column, rows: [List<Field>], width: Int, style: Style) -> Bool {
  suits_rows(column.width, rows, width, style) and column.input_x == indent_for(column.width, style)
}

// A column of this width suits the first label of each row, and leaves every row the room that it
// needs.
spec fn suits_rows(column: Int, rows: [List<Field>], width: Int, style: Style) -> Bool {
  suits_labels(column, first_labels(rows), style) and every row in rows {
    indent_for(column, style) + needed_width(row, no_column, style) <= width
  }
}

spec fn first_labels(rows: [List<Field>]) -> [Passage] {
  rows.filter(row => row.size > 0).map(row => row[0].label)
}

proof fn column_suits_groups(
  column: Column,
  groups: [List<Field>],
  units: [List<Field>],
  width: Int,
  style: Style,
) {
  require units == groups or are_single_fields(units, groups)
  require is_column_for(column, units, width, style), column.width >= 0
  claim every group in groups { can_be_rows(group, :beside(column), width, style) }
  claim if units == groups { all_fit(groups, :beside(column), width, style) }

  prove every unit in units {
    unit.is_empty() or can_be_row(unit, :beside(column), width, style)
  }
}

proof fn units_fit_where_rows_do(
  column: Column,
  rows: [[Field]],
  groups: [List<Field>],
  units: [List<Field>],
  width: Int,
  style: Style,
) {
  require rows.flat_map(row => row) == groups.flat_map(group => group)
  require every row in rows { needed_width(row, :beside(column), style) <= width }
  require are_single_fields(units, groups)
    or every unit in units { unit.is_empty() or rows.has(unit) }
  require column.input_x <= width
  claim every unit in units {
    column.input_x + needed_width(unit, no_column, style) <= width
  }

  prove every row in rows {
    every field in row {
      column.input_x + room_for_body(field, :alone, style) <= width
    }
  }
}

// A column may be as wide as the rows leave room for.
pub proof fn wider_column_suits(
  own: Arrangement,
  wide: Column,
  section: Section,
  width: Int,
  style: Style,
) {
  require own.is_for(section, width, style)
  require own.labels is :beside(column) and 0 < column.width <= wide.width
  require wide.input_x == indent_for(wide.width, style) and wide.input_x <= width
  require every row in own.rows { needed_width(row, :beside(wide), style) <= width }
  claim Arrangement { labels: :beside(wide), rows: own.rows }.is_for(section, width, style)

  if own.labels is :beside(narrow) {
    prove every row in own.rows { can_be_row(row, :beside(wide), width, style) } by {
      column_may_grow(row, narrow, wide, width, style)
    }

    groups = section.groups
    units = if has_column(groups, width, style) { groups[..] } else { each_alone(section) }
    units_fit_where_rows_do(wide, own.rows, groups, units, width, style)
    wider_suits_labels(narrow.width, wide.width, first_labels(units), style)
  }
}

pub proof fn longest_label_suits(section: Section, width: Int, style: Style, longest: Int) {
  require 0 <= longest <= width
  require every group in section.groups {
    every field in group {
      unwrapped_width(field.label.words) <= longest
        and longest + style.label_gap + room_for_body(field, :alone, style) <= width
    }
  }

  claim not is_best_choice(:above, section, width, style)

  rows = each_alone(section)
  prove every label in first_labels(rows) { unwrapped_width(label.words) <= longest }
  prove suits_rows(longest, rows, width, style)
}
