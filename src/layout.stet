// Stacks a form's sections.

import ./arrangement { Arrangement, arrange }
import ./form { Section, Style }
import ./geometry { Length, Rect }
import ./lining_up { are_lined_up, line_up, widening_suits }
import ./passage { Passage }
import ./row { PlacedField }
import ./section { PlacedSection, place_section }

pub type FormError = duplicate_id(Text) | unknown_id(Text)

pub FormError is Shown {
  fn text(self) -> Text {
    match self {
      :duplicate_id(id) => "two fields have the id \"{id}\""
      :unknown_id(id) => "no field has the id \"{id}\""
    }
  }
}

// A form at one width. It has a section for each that was declared, in the same order.
pub type Layout {
  pub readonly width: Length,
  pub readonly sections: List<PlacedSection>,
  style: Style,
}
  claim every section in @sections { section.title.rect.y >= 0 and section.is_within(@width) }
  claim every later in 0..@sections.size {
    every earlier in 0..later {
      @sections[earlier].bottom_edge() <= @sections[later].title.rect.y
    }
  }

// Where a field is, by the positions of its section, its row and itself.
pub data Place { section: Int, row: Int, field: Int }

// The form ends where its last section does.
pub fn Layout.height(self) -> Int {
  claim result == if @sections.last() is some(last) { last.bottom_edge() } else { 0 }

  @sections.last()?.bottom() else 0
}

// All of the fields, in reading order.
pub fn Layout.fields(self) -> List<PlacedField> {
  claim result == @sections.flat_map(section => section.rows.flat_map(row => row.fields))

  @sections.flat_map(section => section.fields())
}

pub fn Layout.field(self, id: Str) -> read PlacedField? {
  claim (result is not none) == @has_field(id)
  claim if result is some(field) { field.id == id }

  place = try @find(id)
  @sections[place.section].rows[place.row].fields[place.field]
}

// Where to draw one of the layout's rectangles in a language that reads from right to left.
pub fn Layout.mirror(self, rect: Rect) -> Rect {
  // It's as far from the right edge as it was from the left, and otherwise the same.
  claim @width - (result.x + result.width) == rect.x and Rect { ..result, x: rect.x } == rect

  Rect { ..rect, x: @width - rect.right() }
}

// Shows a message below a field, in place of any error that it had. Only the rows below the field's
// own can move. It takes time in proportion to the size of the form.
pub fn Layout.show_error(edit self, id: Str, message: Passage) fails FormError {
  claim fails == not (old self).has_field(id)
  claim if fails error { error == :unknown_id(id) }
  claim if fails { self == old self } else { @differs_only_below(old self, id) }
  claim if (old self).find(id) is some(own) { @shows_error_at(own, message) }

  place = @find(id) else fail :unknown_id(id)

  bottom = @sections[place.section].bottom()
  @sections[place.section].set_error(place.row, place.field, message, @style)
  growth = @sections[place.section].bottom() - bottom
  for later in place.section + 1..@sections.size { @sections[later].move_down(growth) }
}

// Takes a field's error away, if it has one.
pub fn Layout.hide_error(edit self, id: Str) fails FormError {
  claim fails == not (old self).has_field(id)
  claim if fails error { error == :unknown_id(id) }
  claim if fails { self == old self } else { @differs_only_below(old self, id) }
  claim if (old self).find(id) is some(own) { @shows_error_at(own, Passage {}) }

  @show_error(id, Passage {})
}

// Which section and row a field is in.
pub fn Layout.find(self, id: Str) -> Place? {
  claim (result is not none) == @has_field(id)
  claim if result is some(place) { @has_field_at(place, id) }

  for section, placed in @sections {
    for row, placed_row in placed.rows {
      if placed_row.fields.find_where(field => field.id == id) is some(field) {
        return Place { section, row, field }
      }
    }
  }

  none
}

pub fn place_form(sections: [Section], width: Length, style: Style) -> Layout fails FormError {
  claim succeeds == have_distinct_ids(sections)
  claim if fails error { error is :duplicate_id(id) and is_repeated(id, sections) }
  claim if succeeds { result.width == width and result.matches(sections, style) }
  claim if succeeds { result.follows(arrange_all(sections, width, style)) }

  if first_repeat(ids_of(sections)) is some(id) { fail :duplicate_id(id) }

  arrangements = arrange_all(sections, width, style)
  var placed = List<PlacedSection>(), y = 0, has_content = false
  for at, section in sections {
    invariant y >= 0 and placed.size == at
    invariant every done in placed {
      done.title.rect.y >= 0 and done.bottom_edge() <= y and done.is_within(width)
    }

    // A section of no height still needs its gap, since an error could make it grow.
    gap = if has_content and not section.is_empty() { style.section_gap } else { 0 }
    if not section.is_empty() { has_content = true }

    next = place_section(section, arrangements[at], y + gap, width, style)
    y = next.bottom()
    placed.push(next)
  }

  Layout { width, sections: placed, style }
}

// Each section is arranged by itself. Lining them up then only widens columns.
pub fn arrange_all(sections: [Section], width: Int, style: Style) -> List<Arrangement> {
  proved require width >= 0
  claim result.size == sections.size
  claim every at in 0..sections.size { result[at].is_for(sections[at], width, style) }
  claim every at in 0..sections.size { result[at].is_fully_grown(sections[at], width, style) }

  spec own = sections.map(section => arrange(section, width, style))
  claim if style.line_up_sections { are_lined_up(result, own, width, style) } else { result == own }

  var arrangements = sections.map(section => arrange(section, width, style))
  if style.line_up_sections {
    line_up(edit arrangements, width, style)
    prove every at in 0..sections.size {
      arrangements[at].is_for(sections[at], width, style)
        and arrangements[at].is_fully_grown(sections[at], width, style)
    } by {
      widening_suits(arrangements[at], own[at], sections[at], width, style)
    }
  }

  arrangements
}

fn ids_of(sections: [Section]) -> List<Text> {
  sections.flat_map(section => section.groups.flat_map(group => group.map(field => field.id)))
}

fn first_repeat(ids: [Text]) -> Text? {
  claim (result is none) == are_distinct(ids)
  claim if result is some(id) { appears_twice(id, ids) }

  var seen = Set<Text>()
  for at, id in ids {
    invariant are_distinct(ids[..at])
      and every other: Text { seen.has(other) == ids[..at].has(other) }

    if seen.has(id) { return id }
    seen.add(id)
  }

  none
}

// The rest of this file defines terms for claims.

pub spec fn have_distinct_ids(sections: [Section]) -> Bool { are_distinct(declared_ids(sections)) }

pub spec fn is_repeated(id: Text, sections: [Section]) -> Bool {
  appears_twice(id, declared_ids(sections))
}

// This lists the ids for itself, so that a slip in ids_of can't change it too.
spec fn declared_ids(sections: [Section]) -> [Text] {
  sections.flat_map(section => section.groups.flat_map(group => group.map(field => field.id)))
}

spec fn appears_twice(id: Text, ids: [Text]) -> Bool {
  any at in 0..ids.size { ids[at] == id and ids[..at].has(id) }
}

spec fn are_distinct(ids: [Text]) -> Bool {
  every later in 0..ids.size {
    every earlier in 0..later { ids[earlier] != ids[later] }
  }
}

pub spec fn Layout.matches(self, sections: [Section], style: Style) -> Bool {
  @style == style and @sections.size == sections.size and every at in 0..sections.size {
    @sections[at].matches(sections[at], @width, style)
      and @sections[at].is_arranged(sections[at], @width, style)
  }
}

internal spec fn Layout.follows(self, arrangements: [Arrangement]) -> Bool {
  @sections.size == arrangements.size
    and every at in 0..arrangements.size { @sections[at].follows(arrangements[at]) }
}

pub spec fn Layout.has_field(self, id: Str) -> Bool {
  any section in @sections {
    any row in section.rows {
      any field in row.fields { field.id == id }
    }
  }
}

pub spec fn Layout.has_field_at(self, place: Place, id: Str) -> Bool {
  @sections.get(place.section) is some(section)
    and section.rows.get(place.row) is some(row)
    and row.fields.get(place.field) is some(field)
    and field.id == id
}

pub spec fn Layout.shows_error_at(self, place: Place, message: Passage) -> Bool {
  @sections.get(place.section) is some(section)
    and section.rows.get(place.row) is some(row)
    and row.fields.get(place.field) is some(field)
    and field.shows_error(message, @style)
}

// Only this field's error differs, and what comes after its row has moved by as much as that grew.
pub spec fn Layout.differs_only_below(self, before: Layout, id: Str) -> Bool {
  place = before.find(id) else return false
  if @width != before.width or @style != before.style { return false }
  if @sections.size != before.sections.size { return false }

  own = place.section
  growth = @sections[own].bottom_edge() - before.sections[own].bottom_edge()
  (every at in 0..own { @sections[at] == before.sections[at] })
    and @sections[own].has_grown_at(before.sections[own], place.row, place.field, growth)
    and every at in own + 1..@sections.size { @sections[at].is_moved(before.sections[at], growth) }
}
