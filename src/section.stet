// Stacks a section's title and rows.

import ./arrangement { choose_labels, split_group }
import ./block { Block, wrap }
import ./cells { Labels, divide_row }
import ./form { Section, Style }
import ./row { PlacedField, Row, place_row }

// A section starts at the top of its title, even if that's empty.
pub type PlacedSection {
  pub readonly title: Block,
  pub readonly labels: Labels,
  pub readonly rows: List<Row>,
}

pub fn PlacedSection.top(self) -> Int { @title.rect.y }

pub fn PlacedSection.bottom(self) -> Int { @rows.last()?.bottom else @title.rect.bottom() }

// The section's fields, in reading order.
pub fn PlacedSection.fields(self) -> List<PlacedField> { @rows.flat_map(row => row.fields) }

pub fn place_section(section: Section, top: Int, width: Int, style: Style) -> PlacedSection {
  labels = choose_labels(section, width, style)
  title = wrap(section.title, 0, top, width)

  var rows = List<Row>()
  var y = title.rect.bottom() + (if title.is_empty() { 0 } else { style.row_gap })
  for fields in section.groups.flat_map(group => split_group(group, labels, width, style)) {
    row = place_row(fields, divide_row(fields, labels, width, style), labels, y, style)
    y = row.bottom + style.row_gap
    rows.push(row)
  }

  PlacedSection { title, labels, rows }
}
