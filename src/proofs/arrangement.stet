// The lemmas about choosing an arrangement.

part of arrangement

// Next to a column for the bundles, each group can be split into rows.
proof fn column_suits_groups(
  column: Column,
  groups: [List<Field>],
  bundles: [List<Field>],
  width: Int,
  style: Style,
) {
  require bundles == groups or are_single_fields(bundles, groups)
  require is_column_for(column, bundles, width, style), column.width >= 0
  claim every group in groups { can_be_rows(group, :beside(column), width, style) }
  claim if bundles == groups { all_fit(groups, :beside(column), width, style) }

  prove every bundle in bundles {
    bundle.is_empty() or can_be_row(bundle, :beside(column), width, style)
  }
}

// Each bundle is a row or a part of one, so it needs no more room.
proof fn bundles_fit_where_rows_do(
  column: Column,
  rows: [[Field]],
  groups: [List<Field>],
  bundles: [List<Field>],
  width: Int,
  style: Style,
) {
  require rows.flat_map(row => row) == groups.flat_map(group => group)
  require every row in rows { needed_width(row, :beside(column), style) <= width }
  require are_single_fields(bundles, groups)
    or every bundle in bundles { bundle.is_empty() or rows.has(bundle) }
  require column.input_x <= width
  claim every bundle in bundles {
    column.input_x + needed_width(bundle, no_column, style) <= width
  }

  prove every row in rows {
    every field in row {
      column.input_x + room_for_body(field, :alone, style) <= width
    }
  }
}

// A column may be as wide as the rows leave room for.
pub proof fn wider_column_suits(
  own: Arrangement,
  wide: Column,
  section: Section,
  width: Int,
  style: Style,
) {
  require own.is_for(section, width, style)
  require own.labels is :beside(column) and 0 < column.width <= wide.width
  require wide.input_x == indent_for(wide.width, style) and wide.input_x <= width
  require every row in own.rows { needed_width(row, :beside(wide), style) <= width }
  claim Arrangement { labels: :beside(wide), rows: own.rows }.is_for(section, width, style)

  if own.labels is :beside(narrow) {
    prove every row in own.rows { can_be_row(row, :beside(wide), width, style) } by {
      column_may_grow(row, narrow, wide, width, style)
    }

    bundles = bundles_of(section, width, style)
    bundles_fit_where_rows_do(wide, own.rows, section.groups, bundles, width, style)
    wider_suits_labels(narrow.width, wide.width, first_labels(bundles), style)
  }
}

// A column that's as wide as the longest label suits the single fields.
pub proof fn longest_label_suits(section: Section, width: Int, style: Style, longest: Int) {
  require 0 <= longest <= width
  require every group in section.groups {
    every field in group {
      unwrapped_width(field.label.words) <= longest
        and longest + style.label_gap + room_for_body(field, :alone, style) <= width
    }
  }

  claim not is_best_choice(:above, section, width, style)

  bundles = each_alone(section)
  prove every label in first_labels(bundles) { unwrapped_width(label.words) <= longest }
  prove suits_bundles(longest, bundles, width, style)
}
