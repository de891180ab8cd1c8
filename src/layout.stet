// Stacks a form's sections.

import ./form { Section, Style }
import ./geometry { Length }
import ./row { PlacedField }
import ./section { PlacedSection, place_section }

pub type FormError = duplicate_id(Text)

pub FormError is Shown {
  fn text(self) -> Text {
    match self {
      :duplicate_id(id) => "two fields have the id \"{id}\""
    }
  }
}

// A form at one width. It has a section for each that was declared, in the same order.
pub type Layout { pub readonly width: Length, pub readonly sections: List<PlacedSection> }

pub fn Layout.height(self) -> Int { @sections.last()?.bottom() else 0 }

// All of the fields, in reading order.
pub fn Layout.fields(self) -> List<PlacedField> { @sections.flat_map(section => section.fields()) }

pub fn Layout.field(self, id: Str) -> read PlacedField? {
  for section in @sections {
    for row in section.rows {
      if row.fields.find_where(field => field.id == id) is some(at) { return row.fields[at] }
    }
  }

  none
}

pub fn place_form(sections: [Section], width: Length, style: Style) -> Layout fails FormError {
  if duplicate_id(sections) is some(id) { fail :duplicate_id(id) }

  var placed = List<PlacedSection>(), y = 0
  for section in sections {
    gap = if y == 0 or section.is_empty() { 0 } else { style.section_gap }
    next = place_section(section, y + gap, width, style)
    y = next.bottom()
    placed.push(next)
  }

  Layout { width, sections: placed }
}

fn duplicate_id(sections: [Section]) -> Text? {
  var seen = Set<Text>()
  for section in sections {
    for group in section.groups {
      for field in group {
        if seen.has(field.id) { return field.id }
        seen.add(field.id)
      }
    }
  }

  none
}
