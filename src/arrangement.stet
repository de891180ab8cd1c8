// Chooses whether a section's labels sit beside or above, and which of its fields share a row.
//
// A column is chosen for some *bundles*, which are fields that have to fit in one row next to it,
// and whose first label it has to suit. They're the section's groups, or else its single fields.
// They aren't the rows that are drawn, since single fields may still end up sharing one.

part proofs/arrangement

import ./cells {
  Column, Labels, can_be_row, column_of, indent_for, is_sound, needed_width, no_column,
  room_for_body, row_width,
}
import ./column { column_needs, suits_labels, wider_suits_labels }
import ./form { Field, Section, Style }
import ./growing { crushes_no_label, grow_column }
import ./packing { all_fit, can_be_rows, packing, sizes_of, split_groups }
import ./passage { Passage }
import ./room { column_may_grow, fit_next_to, room_for_column }
import ./wrapping { unwrapped_width }

pub data Arrangement { labels: Labels, rows: List<[Field]> }

// Labels go beside if every group then fits in one row, or failing that, if every field fits in a
// row of its own.
pub fn arrange(section: Section, width: Int, style: Style) -> Arrangement {
  proved require width >= 0
  claim result.is_for(section, width, style)
  claim result.fits_its_column(width, style)
  claim result.is_fully_grown(section, width, style)

  groups = section.groups
  if arrange_beside(groups, groups, width, style) is some(whole) { return whole }

  // Once groups may be split, any label could end up in the column, so it has to suit them all.
  apart: List<List<Field>> = section.fields().map(field => [field])
  if arrange_beside(groups, apart, width, style) is some(split) { return split }
  Arrangement { labels: :above, rows: split_groups(groups, :above, width, style) }
}

// Arranges the groups beside a column that suits these bundles, if there is one.
fn arrange_beside(
  groups: [List<Field>],
  bundles: [List<Field>],
  width: Int,
  style: Style,
) -> Arrangement? {
  from groups
  proved require width >= 0
  proved require bundles == groups or are_single_fields(bundles, groups)

  claim (result is not none) == has_column(bundles, width, style)
  claim if result is some(found) {
    found.holds(groups, width, style)
      and found.labels is :beside(column)
      and column.input_x <= width
      and is_column_for(column, bundles, width, style)
      and are_rows_for(found.rows.map(row => row.size), groups, bundles, width, style)
  }

  claim if result is some(found) {
    crushes_no_label(width_of_column(found.labels), found.rows, first_labels(bundles), width, style)
  }

  claim if result is some(found) and bundles == groups { found.keeps_whole(groups) }

  needed = bundles.map(bundle => row_width(bundle, no_column, style)).max() else 0
  if needed > width { return none }

  labels = bundles.filter_map(bundle => bundle.first()?.label)
  prove labels == first_labels(bundles)
  needs = column_needs(labels, style)
  if needs.narrowest > room_for_column(needed, width, style) { return none }

  // A group comes before an unwrapped label, so the column only grows into what the rows leave.
  narrowest = column_of(needs.narrowest, style)
  proof column_suits_groups(narrowest, groups, bundles, width, style)
  rows = split_groups(groups, :beside(narrowest), width, style)
  column = grow_column(needs, rows, width, style)
  proof bundles_fit_where_rows_do(column, rows, groups, bundles, width, style)
  Arrangement { labels: :beside(column), rows }
}

// The rest of this file defines terms for claims.

// This is the first arrangement that fits the section. If that's the very first, each group has one
// row.
pub spec fn Arrangement.is_for(self, section: Section, width: Int, style: Style) -> Bool {
  @holds(section.groups, width, style)
    and is_best_choice(@labels, section, width, style)
    and (not has_column(section.groups, width, style) or @keeps_whole(section.groups))
    and (@labels is :above or are_best_rows(@rows.map(row => row.size), section, width, style))
}

// The rows have the groups' fields in order, and each has the room that it needs.
spec fn Arrangement.holds(self, groups: [List<Field>], width: Int, style: Style) -> Bool {
  is_sound(@labels)
    and @rows.flat_map(row => row) == groups.flat_map(group => group)
    and every row in @rows { can_be_row(row, @labels, width, style) }
}

spec fn Arrangement.keeps_whole(self, groups: [List<Field>]) -> Bool {
  @rows.map(row => row.size) == sizes_of(groups)
    and every group in groups { group.is_empty() or @rows.has(group) }
}

// If the labels are beside, the rows fit next to their column.
pub spec fn Arrangement.fits_its_column(self, width: Int, style: Style) -> Bool {
  if @labels is :beside(column) {
    column.width >= 0 and fit_next_to(@rows, column.width, width, style)
  } else {
    true
  }
}

// If the labels are beside, their column is wide enough to crush none of them.
pub spec fn Arrangement.is_fully_grown(self, section: Section, width: Int, style: Style) -> Bool {
  chosen = chosen_labels(section, width, style)
  @labels is :above or crushes_no_label(width_of_column(@labels), @rows, chosen, width, style)
}

// Labels are above only if no column at all would do, whether groups are whole or split. A column
// is chosen for split groups only if none would do for whole ones.
pub spec fn is_best_choice(labels: Labels, section: Section, width: Int, style: Style) -> Bool {
  opaque
  bundles = bundles_of(section, width, style)
  match labels {
    :beside(column) => is_column_for(column, bundles, width, style)
    :above => not has_column(bundles, width, style)
  }
}

// With labels beside, these are the sizes of the rows. The groups are packed next to the narrowest
// column that would do.
pub spec fn are_best_rows(sizes: [Int], section: Section, width: Int, style: Style) -> Bool {
  opaque
  are_rows_for(sizes, section.groups, bundles_of(section, width, style), width, style)
}

spec fn are_rows_for(
  sizes: [Int],
  groups: [List<Field>],
  bundles: [List<Field>],
  width: Int,
  style: Style,
) -> Bool {
  any column in 0..=width {
    suits_bundles(column, bundles, width, style)
      and (every less in 0..column { not suits_labels(less, first_labels(bundles), style) })
      and sizes == packing(groups, width - indent_for(column, style), style)
  }
}

// The whole groups if there's a column for them, and otherwise the single fields.
spec fn bundles_of(section: Section, width: Int, style: Style) -> [List<Field>] {
  if has_column(section.groups, width, style) { section.groups[..] } else { each_alone(section) }
}

spec fn each_alone(section: Section) -> [List<Field>] {
  section.groups.flat_map(group => group).map(field => [field])
}

spec fn are_single_fields(bundles: [List<Field>], groups: [List<Field>]) -> Bool {
  (every group in groups {
    every field in group { bundles.has([field]) }
  })
    and every bundle in bundles {
      bundle.size == 1 and groups.flat_map(group => group).has(bundle[0])
    }
}

// The labels that a section's column is chosen for.
pub spec fn chosen_labels(section: Section, width: Int, style: Style) -> [Passage] {
  first_labels(bundles_of(section, width, style))
}

spec fn first_labels(bundles: [List<Field>]) -> [Passage] {
  bundles.filter(bundle => bundle.size > 0).map(bundle => bundle[0].label)
}

pub spec fn has_column(bundles: [List<Field>], width: Int, style: Style) -> Bool {
  any column in 0..=width { suits_bundles(column, bundles, width, style) }
}

spec fn is_column_for(column: Column, bundles: [List<Field>], width: Int, style: Style) -> Bool {
  suits_bundles(column.width, bundles, width, style)
    and column.input_x == indent_for(column.width, style)
}

// A column of this width suits the first label of each bundle, and each fits in one row next to it.
spec fn suits_bundles(column: Int, bundles: [List<Field>], width: Int, style: Style) -> Bool {
  suits_labels(column, first_labels(bundles), style) and every bundle in bundles {
    indent_for(column, style) + needed_width(bundle, no_column, style) <= width
  }
}

// This is apart from column_width in lining_up.stet, so that a slip there can't change it too.
pub spec fn width_of_column(labels: Labels) -> Int {
  match labels {
    :beside(column) => column.width
    :above => 0
  }
}
