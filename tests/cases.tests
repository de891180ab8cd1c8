// The owner's worked examples. They use the default style, and every character is 7 wide.

import reflow { Field, Font, Input, Layout, Length, Passage, Section, lay_out }
import ../src/helpers { rows_of }

fn text(words: Str) -> Passage {
  Font { line_height: 20, baseline: 15 }.measure(words, part => 7 * part.char_count())
}

fn field(label: Str, width: Length) -> Field {
  Field { id: label, label: text(label), input: Input { width, height: 30, baseline: 20 } }
}

// The width of the first section's column, or none if its labels are above.
fn column_of(layout: Layout) -> Int? {
  if layout.sections[0].labels is :beside(column) { column.width } else { none }
}

fn input_xs(layout: Layout) -> List<Int> { layout.fields().map(placed => placed.input.x) }

fn contact() -> Section {
  Section {
    groups: [
      [field("Street address", 300)],
      [field("City", 160), field("Zip", 80)],
      [field("Phone", 200), field("Email", 200)],
    ],
  }
}

test "a label stays wrapped if unwrapping it would split another group" {
  layout = lay_out([contact()], each(366..=414))
  expect rows_of(layout) == "Street address | City Zip | Phone | Email"
  expect column_of(layout) == 49 and input_xs(layout) == [61, 61, 270, 61, 61]
  expect layout.fields()[0].label.lines.size == 2
}

test "the column grows once every row still fits" {
  layout = lay_out([contact()], 415)
  expect rows_of(layout) == "Street address | City Zip | Phone | Email"
  expect column_of(layout) == 98 and input_xs(layout) == [110, 110, 319, 110, 110]
}
