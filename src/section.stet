// Stacks a section's title and rows.

import ./arrangement { choose_labels, split_groups }
import ./block { Block, wrap }
import ./cells { Labels }
import ./form { Section, Style }
import ./geometry { Length }
import ./passage { Passage }
import ./row { PlacedField, Row, place_row }

// A section starts at the top of its title, even if that's empty.
pub type PlacedSection {
  pub readonly title: Block,
  pub readonly labels: Labels,
  pub readonly rows: List<Row>,
}

pub fn PlacedSection.top(self) -> Int { @title.rect.y }

pub fn PlacedSection.bottom(self) -> Int { @rows.last()?.bottom else @title.rect.bottom() }

// The section's fields, in reading order.
pub fn PlacedSection.fields(self) -> List<PlacedField> { @rows.flat_map(row => row.fields) }

internal fn PlacedSection.move_down(edit self, distance: Int) {
  @title.rect.y += distance
  for edit row in @rows { row.move_down(distance) }
}

// Replaces one field's error, and moves the later rows by as much as its own row grew.
internal fn PlacedSection.set_error(edit self, row: Int, at: Int, message: Passage, style: Style) {
  bottom = @rows[row].bottom
  @rows[row].set_error(at, message, style)
  growth = @rows[row].bottom - bottom
  for later in row + 1..@rows.size { @rows[later].move_down(growth) }
}

pub fn place_section(section: Section, top: Int, width: Length, style: Style) -> PlacedSection {
  labels = choose_labels(section, width, style)
  title = wrap(section.title, 0, top, width)

  var rows = List<Row>()
  var y = title.rect.bottom() + (if title.is_empty() { 0 } else { style.row_gap })
  for fields in split_groups(section.groups, labels, width, style) {
    row = place_row(fields, labels, y, width, style)
    y = row.bottom + style.row_gap
    rows.push(row)
  }

  PlacedSection { title, labels, rows }
}
