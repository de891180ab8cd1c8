// Sections that share their label columns.

import random
import reflow { Field, Layout, Length, Section, Style, lay_out }
import ../src/helpers {
  box, columns_of, corner, field, input_corners, input_xs, lines_of, rows_of, stretching, text,
  ungrouped,
}
import ./forms { Form, Small, Width }
import ./checks { expect_readable, shape_of }

fn lined_up(sections: [Section], width: Length) -> Layout {
  lay_out(sections, width, Style { line_up_sections: true })
}

fn address() -> Section {
  street = stretching(field("Street", 200))
  Section { title: text("Address"), groups: [[field("Name", 200)], [street]] }
}

fn contact() -> Section {
  Section { title: text("Contact"), groups: [[field("Email address", 200)], [field("Phone", 200)]] }
}

test "sections share the widest column, and an input that stretches gives up the difference" {
  layout = lined_up([address(), contact()], 600)
  expect columns_of(layout) == [91, 91]
  expect input_corners(layout) == [(103, 30), (103, 70), (103, 156), (103, 196)]
  expect layout.fields()[1].input.width == 497
  expect layout.sections.all(section => section.title.rect.x == 0)

  plain = lay_out([address(), contact()], 600)
  expect columns_of(plain) == [42, 91]
  expect input_corners(plain) == [(54, 30), (54, 70), (103, 156), (103, 196)]
  expect plain.fields()[1].input.width == 546
}

test "it makes no difference which section comes first" {
  layout = lined_up([contact(), address()], 600)
  expect columns_of(layout) == [91, 91]
  expect input_xs(layout) == [103, 103, 103, 103]
}

test "labels wrap in the wider column" {
  sections = [
    ungrouped([field("Name", 200), field("Instructions for driver", 200), field("City", 200)]),
    ungrouped([field("Preferred contact language", 200)]),
  ]

  layout = lined_up(sections, 600)
  expect columns_of(layout) == [182, 182]
  expect layout.fields().all(placed => placed.label.lines.size == 1)
  expect input_corners(layout) == [(194, 0), (194, 40), (194, 80), (194, 136)]
  expect layout.height() == 164

  plain = lay_out(sections, 600)
  expect columns_of(plain) == [120, 182] and plain.fields()[1].label.lines.size == 2
  expect plain.height() == 177
}

test "a section whose labels are above takes no part" {
  remarks = ungrouped([field("Anything else we should know", 380)])
  layout = lined_up([address(), remarks, contact()], 400)
  expect layout.sections[1].labels is :above and corner(layout.fields()[2].input) == (0, 148)
  expect columns_of(layout) == [91, none, 91]
  expect input_xs(layout) == [103, 103, 0, 103, 103]
  expect layout.fields()[1].input.width == 297
}

test "a column of no width takes no part, and a caption wraps in the room that's left" {
  terms = box("I agree to the terms of service and the privacy policy")
  sections = [
    ungrouped([field("Name", 200), terms]),
    ungrouped([box("Play sounds")]),
    ungrouped([field("Email address", 200)]),
  ]

  layout = lined_up(sections, 440)
  expect input_corners(layout) == [(103, 0), (103, 40), (0, 104), (103, 150)]

  caption = layout.fields()[1].caption
  expect corner(caption.rect) == (129, 40)
  expect lines_of(caption) == ["I agree to the terms of service and the", "privacy policy"]
}

fn city_and_email() -> List<Section> {
  [
    Section { groups: [[field("City", 160), field("Postal code", 80)]] },
    ungrouped([field("Email address", 200)]),
  ]
}

test "the rest of a row moves right, and so does its error" {
  var layout = lined_up(city_and_email(), 600)
  expect input_corners(layout) == [(103, 0), (368, 0), (103, 56)]
  expect corner(layout.fields()[1].label.rect) == (279, 5)

  layout.show_error("Postal code", text("Enter five digits."))
  expect corner(layout.fields()[1].error.rect) == (368, 32)
  expect input_corners(layout) == [(103, 0), (368, 0), (103, 78)]
}

test "a section keeps its own column if its input would be squeezed, and the others line up" {
  (input_width, column) = each((297, 91), (298, 21))
  layout = lined_up([address(), ungrouped([field("URL", input_width)]), contact()], 400)
  expect columns_of(layout) == [91, column, 91]
  expect layout.fields()[2].input.width == input_width
}

test "a section keeps its own column and its row if an error would lose its room" {
  expect columns_of(lined_up(city_and_email(), 464)) == [91, 91]

  layout = lined_up(city_and_email(), 463)
  expect rows_of(layout) == "City Postal code | Email address"
  expect layout.sections == lay_out(city_and_email(), 463).sections
}

test "a section whose group is split lines up too" {
  layout = lined_up(city_and_email(), 320)
  expect rows_of(layout) == "City | Postal code | Email address"
  expect columns_of(layout) == [91, 91]
}

test "a form with no columns has nothing to line up" {
  expect lined_up([], 600).height() == 0

  sections = [Section { title: text("Empty"), groups: [[]] }, ungrouped([box("Play sounds")])]
  expect lined_up(sections, 600).sections == lay_out(sections, 600).sections
}

fn long_question() -> List<Section> {
  [
    ungrouped([field("Name", 200), field("City", 200)]),
    ungrouped([field("How did you first hear about our company and its products?", 100)]),
    ungrouped([field("Email address", 200)]),
  ]
}

fn edges_of(layout: Layout) -> List<Int> {
  layout.sections.map(section => section.fields()[0].input.x)
}

test "sections with no room for the widest column line up among themselves" {
  expect edges_of(lined_up(long_question(), each(520, 600))) == [103, 418, 103]
  expect edges_of(lined_up(long_question(), 620)) == [418, 418, 418]
}

test "those that are still left line up too, in whatever order they come" {
  (note_width, note_x) = each((520, 54), (550, 40))
  sections =
    long_question() + [ungrouped([field("Street", 520)]), ungrouped([field("Note", note_width)])]
  expect edges_of(lined_up(sections, 600)) == [103, 418, 103, 54, note_x]
  expect edges_of(lined_up(sections.reversed(), 600)) == [note_x, 54, 103, 418, 103]
}

test "a column that its own section gave up is shared by no other" {
  sections = long_question() + [ungrouped([field("Preferred contact language", 100)])]
  expect edges_of(lined_up(sections, 600)) == [103, 418, 103, 418]
}

test "a narrower column has no room for a wider one" (fields: List<(Small, Small)>) {
  var sections = List<Section>()
  for at, (letters, input) in fields {
    sections.push(ungrouped([Field { ..field("a".repeat(letters), 100 + 7 * input), id: "{at}" }]))
  }

  inputs = lined_up(sections, 500).fields().map(placed => placed.input).filter(input => input.x > 0)
  for input in inputs {
    expect input.right() <= 500
    expect inputs.all(other => other.x <= input.x or other.x + input.width > 500)
  }
}

test "a column saves its lines before the sections are lined up" {
  visit = [stretching(field("Name", 200)), field("City", 200), field("Date of the visit", 200)]
  sections = [ungrouped([field("Email", 200)]), ungrouped(visit)]
  layout = lay_out(sections, 330, Style { line_up_sections: true })
  expect input_xs(layout) == [75, 75, 75, 75]
}

fn ids_by_row(section: reflow.PlacedSection) -> List<List<Text>> {
  section.rows.map(row => row.fields.map(placed => placed.id))
}

test "lining up narrows no column, changes no row and squeezes nothing" {
  var rng = random.new(each(0..300))
  form = forms.lined_up(edit rng)
  (sections, style, width) = (form.sections(), form.style(), 150 + rng.below(550))
  layout = lay_out(sections, width, style)
  plain = lay_out(sections, width, Style { ..style, line_up_sections: false })
  expect_readable(layout)

  for at, after in layout.sections {
    before = plain.sections[at]
    expect ids_by_row(after) == ids_by_row(before)
    if before.labels is :beside(own) and own.width > 0 {
      expect after.labels is :beside(column) and column.width >= own.width
    } else {
      expect after.labels == before.labels and shape_of(after) == shape_of(before)
    }

    declared = sections[at].fields()
    for number, placed in after.fields() {
      expect placed.input.width >= min(declared[number].input.width, width)
      expect placed.right - placed.error.rect.x >= min(style.min_error_width, width)
    }
  }
}

test "a section's column doesn't depend on the order of the sections" {
  var rng = random.new(each(0..100))
  form = forms.lined_up(edit rng)
  width = 150 + rng.below(550)
  forward = lay_out(form.sections(), width, form.style()).sections
  backward = lay_out(form.sections().reversed(), width, form.style()).sections
  expect forward.map(section => section.labels)
    == backward.reversed().map(section => section.labels)
}

test "with plenty of room, lined-up sections have one edge" (form: Form) {
  layout = lay_out(form.sections(), 10_000, Style { ..form.style(), line_up_sections: true })
  edges = layout.sections.flat_map(section => section.rows).map(row => row.fields[0].input.x)
  expect edges.all(x => x == 0 or x == edges.max())
}

test "unless it's lined up, a section is laid out as it would be alone" (form: Form, width: Width) {
  (sections, style) = (form.sections(), Style { ..form.style(), line_up_sections: false })
  for at, placed in lay_out(sections, width, style).sections {
    alone = lay_out([sections[at]], width, style).sections[0]
    expect placed.labels == alone.labels and shape_of(placed) == shape_of(alone)
  }
}
