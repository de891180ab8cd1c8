// The owner's worked examples. They use the default style, and every character is 7 wide.

import reflow { Field, Section, lay_out }
import ../src/helpers {
  column_of, field, input_xs, lines_of, rows_of, stretching, text, title_of, ungrouped,
}

fn contact() -> Section {
  Section {
    groups: [
      [field("Street address", 300)],
      [field("City", 160), field("Zip", 80)],
      [field("Phone", 200), field("Email", 200)],
    ],
  }
}

test "a label stays wrapped if unwrapping it would split another group" {
  layout = lay_out([contact()], each(366..=414))
  expect rows_of(layout) == "Street address | City Zip | Phone | Email"
  expect column_of(layout) == 49 and input_xs(layout) == [61, 61, 270, 61, 61]
  expect layout.fields()[0].label.lines.size == 2
}

test "the column grows once every row still fits" {
  layout = lay_out([contact()], 415)
  expect rows_of(layout) == "Street address | City Zip | Phone | Email"
  expect column_of(layout) == 98 and input_xs(layout) == [110, 110, 319, 110, 110]
}

fn question() -> Field {
  field("How did you first hear about our company and its products?", 200)
}

test "a long label wraps in a section of two" {
  section = ungrouped([field("Name", 200), question()])
  layout = lay_out([section], each(366, 600, 1000))
  expect column_of(layout) == 154 and input_xs(layout) == [166, 166]
  expect lines_of(layout.fields()[1].label)
    == ["How did you first hear", "about our company and", "its products?"]

  expect column_of(lay_out([section], 365)) is none
}

test "a lone label is never an outlier" {
  expect column_of(lay_out([ungrouped([question()])], 600)) is none
  expect column_of(lay_out([ungrouped([question()])], 1000)) == 406
}

test "the longer of two short labels wraps only to stay beside" {
  section = ungrouped([field("Name", 200), field("Card number", 200)])
  (width, column, lines) = each((289, 77, 1), (260, 42, 2))
  layout = lay_out([section], width)
  expect column_of(layout) == column
  expect layout.fields().map(placed => placed.label.lines.size) == [1, lines]

  expect column_of(lay_out([section], 253)) is none
}

test "an outlier gets a short label's width, or as much as the rows leave" {
  section = ungrouped(["Name", "City", "Confirm email address"].map(label => field(label, 200)))
  layout = lay_out([section], 2000)
  expect column_of(layout) == 120 and input_xs(layout) == [132, 132, 132]
  expect lines_of(layout.fields()[2].label) == ["Confirm email", "address"]

  expect [300, 261, 260].map(width => column_of(lay_out([section], width))) == [88, 49, none]
}

const address = "accounts.payable@northwind.example.com"

fn invoice() -> Field {
  Field { ..field("Invoice", 120), help: text("Write to {address}") }
}

test "help takes spare width to keep a word whole, and its input doesn't grow" {
  layout = lay_out([Section { groups: [[invoice(), field("Year", 56)]] }], each(479, 2000))
  [first, year] = layout.fields() else panic("there are two fields")
  expect lines_of(first.help) == ["Write to", address]
  expect first.input.x == 61 and first.input.width == 120
  expect year.label.rect.x == 343 and year.input.x == 383
}

test "help gets nothing if the row can't spare enough" {
  layout = lay_out([Section { groups: [[invoice(), field("Year", 56)]] }], 478)
  expect lines_of(layout.fields()[0].help)
    == ["Write to accounts.payable@no", "rthwind.example.com"]
  expect input_xs(layout) == [61, 317]
}

test "help comes before an input that stretches" {
  name = stretching(field("Name", 120))
  layout = lay_out([Section { groups: [[name, invoice()]] }], 600)
  expect input_xs(layout) == [40, 334] and layout.fields()[0].input.width == 217
  expect lines_of(layout.fields()[1].help) == ["Write to", address]
}

test "a word that's cut at a space doesn't start the next line with it" {
  expect title_of(text("« Télécharger »"), 96).lines.map(line => (line.text, line.width))
    == [("« Télécharger", 91), ("»", 7)]
}

test "a word that's cut at a space doesn't end its line with it" {
  expect title_of(text("Adresse :"), each(56, 49)).lines.map(line => (line.text, line.width))
    == [("Adresse", 49), (":", 7)]
}
