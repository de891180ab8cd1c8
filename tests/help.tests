// The room that help gets, and the spare width that it takes to keep its words whole.

import reflow { Field, Section, Style, lay_out }
import ../src/helpers {
  box, field, grouped, input_xs, large_field, lines_of, stretching, text, ungrouped,
}
import ./forms { Form }

test "help text keeps the next field at a distance" {
  group = [large_field("PIN", 100, help: "Four digits or more"), large_field("Again", 100)]
  [pin, again] = lay_out([Section { groups: [group] }], 600).fields() else panic("there are two")
  expect pin.help.lines.size == 1 and again.label.rect.x == pin.help.rect.right() + 16
}

const address = "accounts.payable@northwind.example.com"

fn invoice() -> Field {
  Field { ..field("Invoice", 120), help: text("Write to {address}") }
}

test "help takes spare width to keep a word whole, and its input doesn't grow" {
  layout = lay_out([Section { groups: [[invoice(), field("Year", 56)]] }], each(479, 2000))
  [first, year] = layout.fields() else panic("there are two fields")
  expect lines_of(first.help) == ["Write to", address]
  expect first.input.x == 61 and first.input.width == 120
  expect year.label.rect.x == 343 and year.input.x == 383
}

test "help gets nothing if the row can't spare enough" {
  layout = lay_out([Section { groups: [[invoice(), field("Year", 56)]] }], 478)
  expect lines_of(layout.fields()[0].help)
    == ["Write to accounts.payable@no", "rthwind.example.com"]
  expect input_xs(layout) == [61, 317]
}

test "help asks for room for its longest word's indent too" {
  section = grouped([field("Invoice", 120, help: "Write to:\n    {address}"), field("Year", 56)])
  (wide, narrow) = (lay_out([section], 507), lay_out([section], 506))
  expect lines_of(wide.fields()[0].help) == ["Write to:", "    {address}"]
  expect lines_of(narrow.fields()[0].help)
    == ["Write to:", "accounts.payable@northwind.e", "xample.com"]
  expect input_xs(wide)[1] == 411 and input_xs(narrow)[1] == 317
}

test "lining up leaves less to spare, and so may cut a word of help" {
  sections = [ungrouped([invoice()]), ungrouped([field("Preferred contact language", 200)])]
  plain = lay_out(sections, 400).fields()[0].help
  expect lines_of(plain) == ["Write to {address}"] and plain.rect.x == 61

  lined_up = lay_out(sections, 400, Style { line_up_sections: true }).fields()[0].help
  expect lines_of(lined_up) == ["Write to accounts.payable@nor", "thwind.example.com"]
  expect lined_up.rect.x == 194
}

test "help comes before an input that stretches" {
  name = stretching(field("Name", 120))
  layout = lay_out([Section { groups: [[name, invoice()]] }], 600)
  expect input_xs(layout) == [40, 334] and layout.fields()[0].input.width == 217
  expect lines_of(layout.fields()[1].help) == ["Write to", address]
}

test "fields take width for their help in order, and one that can't leaves it for the next" {
  group = [
    large_field("a", 100, help: "x".repeat(26)),
    large_field("b", 100, help: "x".repeat(22)),
    large_field("c", 100),
  ]

  (spare, rooms) = each((19, [200, 200]), (59, [200, 220]), (79, [260, 200]), (80, [260, 220]))
  layout = lay_out([Section { groups: [group] }], 598 + spare)
  expect layout.fields()[..2].map(placed => placed.right - placed.input.x) == rooms
}

test "under a label that's above, help takes only what the label's width doesn't give it" {
  group = [
    large_field("The account to be billed", 100, help: "x".repeat(26)),
    large_field("Year", 100),
  ]
  (width, year_x, help_lines) = each((375, 256, 2), (376, 276, 1))
  layout = lay_out([Section { groups: [[large_field("Wide", width)], group] }], width)
  expect layout.sections[0].labels is :above and layout.fields()[2].input.x == year_x
  expect layout.fields()[1].help.lines.size == help_lines
}

test "a choice's help takes spare width for its longest word, from the caption's edge" {
  group = [box("Copy", help: "x".repeat(30)), field("", 100)]
  (width, next_x, help_lines) = each((351, 242, 2), (352, 252, 1))
  [choice, next] = lay_out([grouped(group)], width).fields() else panic("there are two fields")
  expect next.input.x == next_x and choice.help.lines.size == help_lines
}

test "with plenty of room, no word of any help is cut" (form: Form) {
  sections = form.cramped().sections()
  layout = lay_out(sections, 10_000, form.cramped().style())
  for field in sections.flat_map(section => section.fields()) {
    help = layout.field(field.id)?.help else panic("every field is placed")
    expect field.help.words.all(word => help.lines.any(line => line.text.contains(word.text)))
    expect not help.overflows()
  }
}
