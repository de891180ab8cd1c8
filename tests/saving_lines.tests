// A column grows to save its labels a line. The first three tests are the owner's worked examples.
// All use the default style, and every character is 7 wide.

import reflow { Field, Section, Style, lay_out }
import ../src/helpers { column_of, field, input_xs, lines_of, rows_of, stretching, ungrouped }

fn ending_with(label: Str) -> Section {
  ungrouped([stretching(field("Name", 200)), field("City", 200), field(label, 200)])
}

test "a short label isn't crushed while there's room to spare" {
  layout = lay_out([ending_with("Date of the visit")], 330)
  expect column_of(layout) == 63 and layout.height() == 121
  expect input_xs(layout) == [75, 75, 75]
  expect layout.fields()[0].input.width == 255
  expect lines_of(layout.fields()[2].label) == ["Date of", "the visit"]
}

test "the column grows as soon as there's room to save a line" {
  (width, column) = each((274, 42), (275, 63), (331, 119))
  expect column_of(lay_out([ending_with("Date of the visit")], width)) == column
}

test "the column grows no further for an outlier, or where that saves no line" {
  expect column_of(lay_out([ending_with("Date of next visit")], 330)) == 118
  expect column_of(lay_out([ending_with("Email address")], 300)) == 49
}

test "a label in the middle of a row doesn't count" {
  groups: List<List<Field>> = [
    [field("Name", 300), field("City", 300)],
    [field("Day", 96), field("Date of the visit", 96)],
  ]

  layout = lay_out([Section { groups }], 420)
  expect rows_of(layout) == "Name | City | Day Date of the visit"
  expect column_of(layout) == 42
}

test "a column saves its lines before the sections are lined up" {
  sections = [ungrouped([field("Email", 200)]), ending_with("Date of the visit")]
  layout = lay_out(sections, 330, Style { line_up_sections: true })
  expect input_xs(layout) == [75, 75, 75, 75]
}
