// The lemmas behind the promises on a section's column. The claims in src/ are about the
// arrangement that's planned for a section, and these carry them over to what's placed.

part of proved

proof fn placed_label_is_not_crushed(
  placed: PlacedSection,
  planned: Arrangement,
  section: Section,
  width: Length,
  style: Style,
  row: Int,
  other: Length,
) {
  require planned.is_for(section, width, style), planned.is_fully_grown(section, width, style)
  require placed.matches(section, width, style), is_placed_as(placed, planned), other > 0

  claim if placed.labels is :beside(_)
      and 0 <= row < placed.rows.size
      and needs_at_most(placed, section, width - other - style.label_gap, style) {
    chosen = chosen_labels(section, width, style)
    section.groups.flat_map(group => group).get(placed.row_sizes()[..row].sum()) is some(first)
      and (is_outlier_among(unwrapped_width(first.label.words), chosen, style)
        or placed.rows[row].fields[0].label.lines.size <= filling(first.label.words, other).lines)
  }

  if placed.labels is :beside(column)
      and 0 <= row < placed.rows.size
      and needs_at_most(placed, section, width - other - style.label_gap, style) {
    // The planned row and the placed one start with the same field.
    row_starts_at(planned.rows, row)
    placed_row_starts_at(placed.rows, row)
    first = planned.rows[row][0]
    prove placed.rows[row].fields[0].matches(first, placed.labels, width, style)

    // Its label is drawn in no more lines than it fills in the section's column.
    prove placed.rows[row].fields[0].label.lines.size
      <= filling(first.label.words, column.width).lines

    // The other column is one of those that the section's was grown to be as good as.
    placed_rows_need_as_planned(placed, planned, section, style)
    prove needed_width(planned.rows[row], no_column, style) >= 0
    prove fit_next_to(planned.rows, other, width, style)
  }
}

// The sizes of the earlier rows add up to the position of a row's first field.
proof fn row_starts_at(rows: [[Field]], at: Int) {
  require 0 <= at < rows.size, rows[at].size > 0
  claim rows.flat_map(row => row).get(rows.map(row => row.size)[..at].sum()) == rows[at][0]

  if at > 0 { row_starts_at(rows[1..], at - 1) }
}

proof fn placed_row_starts_at(rows: [Row], at: Int) {
  require 0 <= at < rows.size
  claim rows.flat_map(row => row.fields).get(rows.map(row => row.fields.size)[..at].sum())
    == rows[at].fields[0]

  if at > 0 { placed_row_starts_at(rows[1..], at - 1) }
}

// `own` and `lined` are the arrangements with lining up off and on.
proof fn placed_column_is_shared(
  off: Layout,
  on: Layout,
  own: [Arrangement],
  lined: [Arrangement],
  sections: [Section],
  width: Length,
  style: Style,
  at: Int,
) {
  spec off_style = Style { ..style, line_up_sections: false }
  spec on_style = Style { ..style, line_up_sections: true }

  require 0 <= at < sections.size, are_lined_up(lined, own, width, on_style)
  require are_placed_as(off, own, sections, width, off_style)
  require are_placed_as(on, lined, sections, width, on_style)

  claim if width_of_column(off.sections[at].labels) == 0 {
    on.sections[at].labels == off.sections[at].labels
  } else {
    on.sections[at].labels is :beside(column)
      and needs_at_most(on.sections[at], sections[at], width - column.input_x, style)
      and any owner in 0..sections.size {
        off.sections[owner].labels == on.sections[owner].labels == :beside(column)
      }
  }

  // Columns of the same width have their inputs at the same position.
  prove every other in 0..own.size {
    if own[other].labels is :beside(column) { column.input_x == indent_for(column.width, style) }
  }

  // The setting makes no difference to the room that a row needs.
  placed_rows_need_as_planned(on.sections[at], lined[at], sections[at], style)
  prove every row in lined[at].rows {
    needed_width(row, no_column, style) == needed_width(row, no_column, on_style)
  }
}

// A placed section needs the room that its planned rows do.
proof fn placed_rows_need_as_planned(
  placed: PlacedSection,
  planned: Arrangement,
  section: Section,
  style: Style,
) {
  require is_placed_as(placed, planned)
  require planned.rows.flat_map(row => row) == section.groups.flat_map(group => group)
  claim every room: Int {
    needs_at_most(placed, section, room, style)
      == every row in planned.rows { needed_width(row, no_column, style) <= room }
  }

  rows_fit_by_size(planned.rows, style)
}

proof fn rows_fit_by_size(rows: [[Field]], style: Style) {
  claim every room: Int {
    rows_fit(rows.map(row => row.size), rows.flat_map(row => row), room, style)
      == every row in rows { needed_width(row, no_column, style) <= room }
  }

  if rows.size > 0 { rows_fit_by_size(rows[1..], style) }
}

spec fn is_placed_as(placed: PlacedSection, planned: Arrangement) -> Bool {
  placed.labels == planned.labels and placed.row_sizes() == planned.rows.map(row => row.size)
}

spec fn are_placed_as(
  form: Layout,
  plans: [Arrangement],
  sections: [Section],
  width: Int,
  style: Style,
) -> Bool {
  form.sections.size == plans.size == sections.size and every at in 0..plans.size {
    plans[at].is_for(sections[at], width, style) and is_placed_as(form.sections[at], plans[at])
  }
}
