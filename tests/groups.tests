// Which fields share a row.

import random
import reflow { Column, Field, Font, Input, Section, lay_out }
import ../src/helpers {
  column_of, field, grouped, input_xs, large_field, large_width, lines_of, rows_of, ungrouped,
}
import ./forms { Form, Width }
import ./checks { rows_per_group }

fn address() -> Section {
  Section {
    groups: [
      [large_field("Street", 240)],
      [large_field("City", 150), large_field("Postcode", 100)],
    ],
  }
}

test "a group shares a row, and only its first label is in the column" {
  layout = lay_out([address()], 430)
  expect rows_of(layout) == "Street | City Postcode"
  expect layout.sections[0].labels == :beside(Column { width: 60, input_x: 72 })
  expect layout.fields().map(placed => (placed.label.rect.x, placed.input.x))
    == [(0, 72), (0, 72), (238, 330)]
}

test "a group that doesn't fit is split, and the column suits the label that joins it" {
  layout = lay_out([address()], each(332, 429))
  expect rows_of(layout) == "Street | City | Postcode"
  expect input_xs(layout) == [92, 92, 92]
}

test "a group may stay whole next to a column that was chosen for all of the labels" {
  layout = lay_out([grouped([field("Name of the account holder", 100), field("PIN", 50)])], 400)
  expect rows_of(layout) == "Name of the account holder PIN" and column_of(layout) == 120
  expect lines_of(layout.fields()[0].label) == ["Name of the", "account holder"]
  expect input_xs(layout) == [132, 281] and layout.height() == 41
}

test "a section of any size splits a group before it moves its labels above" {
  more: List<List<Field>> =
    List.filled_by(each(0, 3, 200), number => [large_field("{number}", 100)])
  section = lay_out([Section { groups: address().groups + more }], 429).sections[0]
  expect section.labels == :beside(Column { width: 80, input_x: 92 })
  expect section.rows.size == 3 + more.size
}

test "a group shares a row with its labels above too" {
  layout = lay_out([address()], each(266, 331))
  expect layout.sections[0].labels is :above and rows_of(layout) == "Street | City Postcode"
  expect layout.fields().map(placed => (placed.label.rect.x, placed.input.x))
    == [(0, 0), (0, 0), (166, 166)]

  expect rows_of(lay_out([address()], 265)) == "Street | City | Postcode"
}

test "a group whose first label is empty needs no room for a column or its gap" {
  range = Section { groups: [[large_field("", 100), large_field("to", 100)]] }
  layout = lay_out([range], each(248, 259, 260))
  expect layout.sections[0].labels == :beside(Column { width: 0, input_x: 0 })
  expect input_xs(layout) == [0, 148]
  expect lay_out([range], 247).sections[0].rows.size == 2
}

test "a long group fills each row in turn" {
  group = ["a", "b", "c", "d", "e"].map(label => large_field(label, 100))
  expect rows_of(lay_out([Section { groups: [group] }], 300)) == "a b | c d | e"
}

test "fields that don't belong together never share a row" {
  expect rows_of(lay_out([ungrouped([large_field("a", 100), large_field("b", 100)])], 5000))
    == "a | b"
}

test "inputs of different heights share a baseline" {
  tall = Field { ..large_field("Note", 100), input: Input { width: 100, height: 80, baseline: 26 } }
  layout = lay_out(
    [Section { groups: [[large_field("Wide", 600)], [large_field("Day", 100), tall]] }],
    each(600, 900),
  )
  [_, day, note] = layout.fields() else panic("there are three fields")
  expect day.baseline == note.baseline and day.input.y == note.input.y + 6
  expect day.label.baseline() == note.label.baseline()
}

test "labels above a shared row have one baseline, whatever their fonts" {
  large = Font { line_height: 40, baseline: 32 }.measure("Month", large_width)
  group = [large_field("Day", 100), Field { ..large_field("Month", 100), label: large }]
  layout = lay_out([Section { groups: [[large_field("Wide", 300)], group] }], 300)
  [_, day, month] = layout.fields() else panic("there are three fields")

  expect layout.sections[0].labels is :above
  expect day.label.baseline() == 98 and month.label.baseline() == 98
  expect day.input.y == 110 and month.input.y == 110
}

test "only fields of one group share a row" (form: Form, width: Width) {
  groups = form.sections().flat_map(section => section.groups)
  for row in lay_out(form.sections(), width, form.style()).sections
      .flat_map(section => section.rows) {
    expect groups.any(group => row.fields.all(placed => group.any(field => field.id == placed.id)))
  }
}

test "while labels stay beside, a wider window never gives a group more rows" {
  var rng = random.new(each(0..40))
  plain = forms.crowded(edit rng)
  form = if each(false, true) { plain.with_choices(edit rng) } else { plain }
  for section in form.sections() {
    var narrower: List<Int>? = none
    for width in 100..600 {
      placed = lay_out([section], width, form.style()).sections[0]
      if placed.labels is :above { continue }

      counts = rows_per_group(placed, section)
      if narrower is some(before) {
        for at, count in counts { expect count <= before[at] }
      }

      narrower = counts
    }
  }
}
