// Stacks a section's title and rows.

import ./arrangement { Arrangement, are_best_rows, has_column, is_best_choice }
import ./block { Block, wrap }
import ./cells { Labels }
import ./form { Field, Section, Style }
import ./geometry { Length, spans }
import ./packing { sizes_of }
import ./passage { Passage }
import ./row { PlacedField, Row, match_declared, place_row }

// A section starts at the top of its title, even if that's empty.
pub type PlacedSection {
  pub readonly title: Block,
  pub readonly labels: Labels,
  pub readonly rows: List<Row>,
}
  claim every row in @rows { row.follows(@labels) }
  claim @title.is_tall_enough()
  claim @title.rect.height >= 0
    and every row in @rows { @title.rect.y + @title.rect.height <= row.top }
  claim every later in 0..@rows.size {
    every earlier in 0..later { @rows[earlier].bottom <= @rows[later].top }
  }

pub fn PlacedSection.top(self) -> Int { @title.rect.y }

pub fn PlacedSection.bottom(self) -> Int { @rows.last()?.bottom else @title.rect.bottom() }

// The section's fields, in reading order.
pub fn PlacedSection.fields(self) -> List<PlacedField> { @rows.flat_map(row => row.fields) }

internal fn PlacedSection.move_down(edit self, distance: Int) {
  claim @is_moved(old self, distance)

  @title.rect.y += distance
  for edit row in @rows { row.move_down(distance) }
}

// Replaces one field's error, and moves the later rows by as much as its own row grew.
internal fn PlacedSection.set_error(edit self, row: Int, at: Int, message: Passage, style: Style) {
  claim @has_grown_at(old self, row, at, @bottom_edge() - (old self).bottom_edge())
  claim @rows[row].fields[at].shows_error(message, style)

  bottom = @rows[row].bottom
  @rows[row].set_error(at, message, style)
  growth = @rows[row].bottom - bottom
  for later in row + 1..@rows.size { @rows[later].move_down(growth) }
}

pub fn place_section(
  section: Section,
  arrangement: Arrangement,
  top: Int,
  width: Length,
  style: Style,
) -> PlacedSection {
  proved require arrangement.is_for(section, width, style)
  claim result.title.rect.y == top
    and result.is_within(width)
    and result.matches(section, width, style)
  claim result.is_arranged(section, width, style) and result.follows(arrangement)

  Arrangement { labels, rows: planned } = arrangement
  title = wrap(section.title, 0, top, width)

  var rows = List<Row>()
  var y = title.rect.bottom() + (if title.is_empty() { 0 } else { style.row_gap })
  for at, fields in planned {
    invariant match_declared(
      rows.flat_map(row => row.fields),
      planned[..at].flat_map(row => row),
      labels,
      width,
      style,
    )

    invariant keep_text_whole(rows, planned[..at].flat_map(row => row), labels, width, style)

    // The prover can find this one, but only after a long search.
    invariant rows.map(row => row.fields.size) == planned[..at].map(row => row.size)

    row = place_row(fields, labels, y, width, style)
    y = row.bottom + style.row_gap
    rows.push(row)
  }

  PlacedSection { title, labels, rows }
}

// The rest of this file defines terms for claims.

// What bottom returns, in arithmetic that can't overflow.
pub spec fn PlacedSection.bottom_edge(self) -> Int {
  if @rows.size == 0 { @title.rect.y + @title.rect.height } else { @rows[@rows.size - 1].bottom }
}

pub spec fn PlacedSection.is_within(self, width: Int) -> Bool {
  spans(@title.rect, 0, width) and every row in @rows { row.is_within(width) }
}

// The title shows, and read row by row, the fields are those that were declared, with their help
// and captions as whole as they can be.
pub spec fn PlacedSection.matches(self, section: Section, width: Int, style: Style) -> Bool {
  @title.shows(section.title, width)
    and match_declared(
      @rows.flat_map(row => row.fields),
      section.groups.flat_map(group => group),
      @labels,
      width,
      style,
    )
    and keep_text_whole(@rows, section.groups.flat_map(group => group), @labels, width, style)
}

spec fn keep_text_whole(
  rows: [Row],
  fields: [Field],
  labels: Labels,
  width: Int,
  style: Style,
) -> Bool {
  last = rows.last() else return fields.is_empty()
  start = fields.size - last.fields.size
  start >= 0
    and last.keeps_text_whole(fields[start..], labels, width, style)
    and keep_text_whole(rows[..rows.size - 1], fields[..start], labels, width, style)
}

// How many fields each row has.
pub spec fn PlacedSection.row_sizes(self) -> [Int] { @rows.map(row => row.fields.size) }

internal spec fn PlacedSection.follows(self, arrangement: Arrangement) -> Bool {
  @labels == arrangement.labels and @row_sizes() == arrangement.rows.map(row => row.size)
}

// The section has the first arrangement that fits. If that's the very first, each group has one
// row.
pub spec fn PlacedSection.is_arranged(self, section: Section, width: Int, style: Style) -> Bool {
  opaque
  is_best_choice(@labels, section, width, style)
    and (not has_column(section.groups, width, style) or @row_sizes() == sizes_of(section.groups))
    and (@labels is :above or are_best_rows(@row_sizes(), section, width, style))
}

// Everything is lower by `distance`, and otherwise the same.
pub spec fn PlacedSection.is_moved(self, before: PlacedSection, distance: Int) -> Bool {
  @labels == before.labels
    and @title.is_moved(before.title, distance)
    and @rows.size == before.rows.size
    and every at in 0..@rows.size { @rows[at].is_moved(before.rows[at], distance) }
}

// One field's error may differ, and the rows after its own are lower by `growth`. All else is the
// same.
pub spec fn PlacedSection.has_grown_at(
  self,
  before: PlacedSection,
  row: Int,
  field: Int,
  growth: Int,
) -> Bool {
  @labels == before.labels
    and @title == before.title
    and 0 <= row < @rows.size == before.rows.size
    and (every at in 0..row { @rows[at] == before.rows[at] })
    and @rows[row].top == before.rows[row].top
    and @rows[row].bottom == before.rows[row].bottom + growth
    and @rows[row].has_same_fields(before.rows[row], field)
    and every at in row + 1..@rows.size { @rows[at].is_moved(before.rows[at], growth) }
}
