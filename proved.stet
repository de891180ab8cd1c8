// This file is only here for its proofs. The claims in src/ describe rows and sections, and these
// say what follows for the rectangles that somebody sees.

import ./src/geometry { Rect, is_above, is_left_of, spans }
import ./src/layout { Layout, Place }
import ./src/passage { Passage }
import ./src/row { PlacedField }

pub type Part = label | input | help | error

spec fn rect_of(field: PlacedField, part: Part) -> Rect {
  match part {
    :label => field.label.rect
    :input => field.input
    :help => field.help.rect
    :error => field.error.rect
  }
}

spec fn field_at(form: Layout, place: Place) -> PlacedField? {
  section = try form.sections.get(place.section)
  (try section.rows.get(place.row)).fields.get(place.field)
}

// No part of a later field covers, or comes before, any part of an earlier one.
pub proof fn fields_read_in_order(form: Layout, a: Place, b: Place, a_part: Part, b_part: Part) {
  claim if field_at(form, a) is some(earlier) and field_at(form, b) is some(later) {
    if a.section < b.section or (a.section == b.section and a.row < b.row) {
      is_above(rect_of(earlier, a_part), rect_of(later, b_part))
    } else if a.section == b.section and a.row == b.row and a.field < b.field {
      is_left_of(rect_of(earlier, a_part), rect_of(later, b_part))
    }
  }
}

pub proof fn nothing_sticks_out(form: Layout, place: Place, part: Part) {
  claim if field_at(form, place) is some(field) {
    spans(rect_of(field, part), 0, form.width)
      and rect_of(field, part).y >= 0
      and rect_of(field, part).y + rect_of(field, part).height <= form.height()
  }
}

// Apart from the error itself, whatever moves goes straight up or down, and ends up below the
// error.
pub fn show_error_and_watch(
  edit form: Layout,
  id: Str,
  message: Passage,
  place: Place,
  part: Part,
) {
  claim if succeeds and (old form).find(id) is some(own) and (place != own or part != :error) {
    if field_at(old form, place) is some(before) {
      field_at(form, place) is some(after)
        and field_at(form, own) is some(shown)
        and stays_or_is_below(rect_of(after, part), rect_of(before, part), shown.error.rect)
    }
  }

  form.show_error(id, message)
}

spec fn stays_or_is_below(after: Rect, before: Rect, error: Rect) -> Bool {
  after == before or (after.is_moved(before, after.y - before.y) and is_above(error, after))
}
