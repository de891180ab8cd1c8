// How wide a section's label column is.

import reflow { Column, Field, Section, Style, lay_out }
import ../src/helpers {
  column_of, field, input_xs, large_field, lines_of, rows_of, stretching, ungrouped,
}

// The column of a section with these labels, whose inputs leave it this much room, or none if the
// labels go above.
fn column_for(labels: [Str], room: Int, style: Style = Style {}) -> Int? {
  fields = List.filled_by(labels.size, at => Field { ..large_field(labels[at], 100), id: "{at}" })
  column_of(lay_out([ungrouped(fields)], room + 100, Style { ..style, label_gap: 0 }))
}

test "the column fits the longest label, if that's much like the others" {
  expect column_for(["First name", "Family name", "Name at birth"], 500) == 130
  expect column_for(["Age", "Sex", "Middle name"], 500) == 110
}

test "an outlier widens the column only to a short label's width" {
  labels = ["First name", "Family name", "Name as it is on your card"]
  expect column_for(labels, 500) == 120 and column_for(labels, 115) == 115
  expect column_for(labels, 500, Style { short_label_width: 50 }) == 110
}

test "a third of the labels may wrap to leave room for the inputs" {
  labels = ["First name", "Family name", "Name at birth"]
  expect column_for(labels, each(110, 129)) == 110
  expect column_for(labels, 109) is none
  expect column_for(labels, 130) == 130
}

test "the longer of two labels may wrap, and empty ones don't make them more" {
  labels = ["", "Card number", "Name", ""]
  expect column_for(labels, each(60, 109)) == 60 and column_for(labels, 110) == 110
  expect column_for(["Name at birth", "Name on the card"], 129) is none
}

test "the column grows until an outlier fits in a few lines" {
  labels = ["Age", "Sex", "How did you first hear about us"]
  expect column_for(labels, 110) == 110 and column_for(labels, 109) is none
  expect column_for(labels, 500, Style { max_label_lines: 2 }) == 170
  expect column_for(labels, 500, Style { max_label_lines: 1 }) == 310
}

test "the column never splits a word" {
  labels = ["Name", "Ort", "Sozialversicherungsnummer"]
  expect column_for(labels, 250) == 250 and column_for(labels, 249) is none
}

test "a label's own line breaks may exceed the limit on lines" {
  expect column_for(["a\nb\nc\nd e"], 500) == 30
}

test "empty labels don't count" {
  expect column_for(["", "", "", "Name as it is on your card"], 500) == 260
  expect column_for([""], 0) == 0 and column_for([""], -1) is none
}

fn contact() -> Section {
  Section {
    groups: [
      [field("Street address", 300)],
      [field("City", 160), field("Zip", 80)],
      [field("Phone", 200), field("Email", 200)],
    ],
  }
}

test "a label stays wrapped if unwrapping it would split another group" {
  layout = lay_out([contact()], each(366..=414))
  expect rows_of(layout) == "Street address | City Zip | Phone | Email"
  expect column_of(layout) == 49 and input_xs(layout) == [61, 61, 270, 61, 61]
  expect layout.fields()[0].label.lines.size == 2
}

test "the column grows once every row still fits" {
  layout = lay_out([contact()], 415)
  expect rows_of(layout) == "Street address | City Zip | Phone | Email"
  expect column_of(layout) == 98 and input_xs(layout) == [110, 110, 319, 110, 110]
}

fn question() -> Field {
  field("How did you first hear about our company and its products?", 200)
}

test "a long label wraps in a section of two" {
  section = ungrouped([field("Name", 200), question()])
  layout = lay_out([section], each(366, 600, 1000))
  expect column_of(layout) == 154 and input_xs(layout) == [166, 166]
  expect lines_of(layout.fields()[1].label)
    == ["How did you first hear", "about our company and", "its products?"]

  expect column_of(lay_out([section], 365)) is none
}

test "a lone label is never an outlier" {
  expect column_of(lay_out([ungrouped([question()])], 600)) is none
  expect column_of(lay_out([ungrouped([question()])], 1000)) == 406
}

test "the longer of two short labels wraps only to stay beside" {
  section = ungrouped([field("Name", 200), field("Card number", 200)])
  (width, column, lines) = each((289, 77, 1), (260, 42, 2))
  layout = lay_out([section], width)
  expect column_of(layout) == column
  expect layout.fields().map(placed => placed.label.lines.size) == [1, lines]

  expect column_of(lay_out([section], 253)) is none
}

test "an outlier gets a short label's width, or as much as the rows leave" {
  section = ungrouped(["Name", "City", "Confirm email address"].map(label => field(label, 200)))
  layout = lay_out([section], 2000)
  expect column_of(layout) == 120 and input_xs(layout) == [132, 132, 132]
  expect lines_of(layout.fields()[2].label) == ["Confirm email", "address"]

  expect [300, 261, 260].map(width => column_of(lay_out([section], width))) == [88, 49, none]
}

test "an outlier takes no more lines than the caller allows" {
  (max_label_lines, column) = each((1, 310), (2, 170), (3, 110), (4, 90), (5, 80))
  question = large_field("How did you first hear about us", 100)
  section = ungrouped([large_field("Age", 100), large_field("Sex", 100), question])
  style = Style { max_label_lines, short_label_width: 50 }
  layout = lay_out([section], 600, style)

  expect layout.sections[0].labels == :beside(Column { width: column, input_x: column + 12 })
  expect layout.fields()[2].label.lines.size <= max_label_lines
  expect lay_out([section], column + 111, style).sections[0].labels is :above
}

test "a column never splits a group to grow for an outlier" {
  groups: List<List<Field>> = [
    [large_field("Age", 100)],
    [large_field("Name on the card", 100)],
    [large_field("City", 150), large_field("Zip", 100)],
  ]

  layout = lay_out([Section { groups }], 400)
  expect rows_of(layout) == "Age | Name on the card | City Zip"
  expect layout.sections[0].labels == :beside(Column { width: 80, input_x: 92 })
}

fn ending_with(label: Str) -> Section {
  ungrouped([stretching(field("Name", 200)), field("City", 200), field(label, 200)])
}

test "a short label isn't crushed while there's room to spare" {
  layout = lay_out([ending_with("Date of the visit")], 330)
  expect column_of(layout) == 63 and layout.height() == 121
  expect input_xs(layout) == [75, 75, 75]
  expect layout.fields()[0].input.width == 255
  expect lines_of(layout.fields()[2].label) == ["Date of", "the visit"]
}

test "the column grows as soon as there's room to save a line" {
  (width, column) = each((274, 42), (275, 63), (331, 119))
  expect column_of(lay_out([ending_with("Date of the visit")], width)) == column
}

test "the column grows no further for an outlier, or where that saves no line" {
  expect column_of(lay_out([ending_with("Date of next visit")], 330)) == 118
  expect column_of(lay_out([ending_with("Email address")], 300)) == 49
}

test "a label in the middle of a row doesn't count" {
  groups: List<List<Field>> = [
    [field("Name", 300), field("City", 300)],
    [field("Day", 96), field("Date of the visit", 96)],
  ]

  layout = lay_out([Section { groups }], 420)
  expect rows_of(layout) == "Name | City | Day Date of the visit"
  expect column_of(layout) == 42
}

test "a label column makes room for an indent" {
  fields = ["Nom", "Ort", "Fix:\n    Postleitzahl"].map(label => field(label, 200))
  expect lines_of(lay_out([ungrouped(fields)], 324).fields()[2].label)
    == ["Fix:", "    Postleitzahl"]
  expect lay_out([ungrouped(fields)], 323).sections[0].labels is :above
}
