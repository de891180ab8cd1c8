// Stacks a form's sections.

import ./form { Section, Style }
import ./geometry { Length, Rect }
import ./passage { Passage }
import ./row { PlacedField }
import ./section { PlacedSection, place_section }

pub type FormError = duplicate_id(Text) | unknown_id(Text)

pub FormError is Shown {
  fn text(self) -> Text {
    match self {
      :duplicate_id(id) => "two fields have the id \"{id}\""
      :unknown_id(id) => "no field has the id \"{id}\""
    }
  }
}

// A form at one width. It has a section for each that was declared, in the same order.
pub type Layout {
  pub readonly width: Length,
  pub readonly sections: List<PlacedSection>,
  style: Style,
}

// Where a field is, by the positions of its section, its row and itself.
data Place { section: Int, row: Int, field: Int }

pub fn Layout.height(self) -> Int { @sections.last()?.bottom() else 0 }

// All of the fields, in reading order.
pub fn Layout.fields(self) -> List<PlacedField> { @sections.flat_map(section => section.fields()) }

pub fn Layout.field(self, id: Str) -> read PlacedField? {
  place = try @find(id)
  @sections[place.section].rows[place.row].fields[place.field]
}

// Where to draw one of the layout's rectangles in a language that reads from right to left.
pub fn Layout.mirror(self, rect: Rect) -> Rect { Rect { ..rect, x: @width - rect.right() } }

// Shows a message below a field, in place of any error that it had. Only the rows below the field's
// own can move. It takes time in proportion to the size of the form.
pub fn Layout.show_error(edit self, id: Str, message: Passage) fails FormError {
  place = @find(id) else fail :unknown_id(id)

  bottom = @sections[place.section].bottom()
  @sections[place.section].set_error(place.row, place.field, message, @style)
  growth = @sections[place.section].bottom() - bottom
  for later in place.section + 1..@sections.size { @sections[later].move_down(growth) }
}

// Takes a field's error away, if it has one.
pub fn Layout.hide_error(edit self, id: Str) fails FormError { @show_error(id, Passage {}) }

fn Layout.find(self, id: Str) -> Place? {
  for section, placed in @sections {
    for row, placed_row in placed.rows {
      if placed_row.fields.find_where(field => field.id == id) is some(field) {
        return Place { section, row, field }
      }
    }
  }

  none
}

pub fn place_form(sections: [Section], width: Length, style: Style) -> Layout fails FormError {
  if duplicate_id(sections) is some(id) { fail :duplicate_id(id) }

  var placed = List<PlacedSection>(), y = 0
  for section in sections {
    gap = if y == 0 or section.is_empty() { 0 } else { style.section_gap }
    next = place_section(section, y + gap, width, style)
    y = next.bottom()
    placed.push(next)
  }

  Layout { width, sections: placed, style }
}

fn duplicate_id(sections: [Section]) -> Text? {
  var seen = Set<Text>()
  for section in sections {
    for group in section.groups {
      for field in group {
        if seen.has(field.id) { return field.id }
        seen.add(field.id)
      }
    }
  }

  none
}
