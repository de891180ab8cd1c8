// Whether labels sit beside their inputs or above them, and how they line up.

import reflow { Column, Field, Input, Rect, Section, lay_out }
import ../src/helpers { box, column_of, field, input_xs, large_field, lines_of, ungrouped }
import ./forms { Form, Small, Width }

fn person() -> Section {
  ungrouped([
    large_field("First name", 200),
    large_field("Name as it is on your card", 150),
    large_field("Age", 50),
  ])
}

test "labels sit beside their inputs, which start at one position" {
  layout = lay_out([person()], 600)
  expect layout.sections[0].labels == :beside(Column { width: 120, input_x: 132 })
  expect layout.fields().map(placed => (placed.input.x, placed.input.width))
    == [(132, 200), (132, 150), (132, 50)]
}

test "an outlier wraps, with its first line on the input's baseline" {
  [_, card, age] = lay_out([person()], 600).fields() else panic("there are three fields")
  expect lines_of(card.label) == ["Name as it", "is on your", "card"]
  expect card.input.y == 42 and card.baseline == 62 and card.label.baseline() == 62
  expect age.input.y == card.label.rect.bottom() + 12
}

test "an input moves down to meet a taller label's baseline" {
  toggle = Field { ..large_field("Wi-Fi", 0), input: Input { width: 20, height: 10, baseline: 10 } }
  placed = lay_out([ungrouped([toggle])], 600).fields()[0]
  expect placed.label.rect.y == 0 and placed.input == Rect { x: 62, y: 5, width: 20, height: 10 }
}

test "labels move above just when an input would be squeezed" {
  expect lay_out([person()], 312).sections[0].labels is :beside(_)
  expect lay_out([person()], 311).sections[0].labels is :above
}

test "labels move above when help text would be squeezed" {
  section =
    ungrouped([large_field("Sync", 20, help: "Keeps your settings the same on all your devices")])
  expect lay_out([section], 252).sections[0].labels is :beside(_)
  expect lay_out([section], 251).sections[0].labels is :above
}

test "labels go above if a group has to split, and no column suits them all" {
  groups: List<List<Field>> = [
    [field("Name", 360)],
    [field("Ort", 96), field("Postleitzahlenbereich", 80)],
  ]
  beside = lay_out([Section { groups }], 440)
  expect column_of(beside) == 28 and input_xs(beside) == [40, 40, 311]

  list: List<Field> = [box("Standard"), box("Express"), box("Collect in store")]
  above = lay_out([Section { groups: groups + [list] }], 440)
  expect column_of(above) is none and above.height() == 142
  expect above.sections[0].rows[2].fields.map(placed => placed.input.x) == [0, 138, 276]
}

test "each section decides for itself" {
  layout = lay_out([person(), ungrouped([large_field("PIN", 60)])], 250)
  expect layout.sections.map(section => section.labels)
    == [:above, :beside(Column { width: 30, input_x: 42 })]
}

test "mirrored for right-to-left text, the inputs all end at one position" {
  layout = lay_out([person()], 600)
  expect layout.fields().all(placed => layout.mirror(placed.input).right() == 468)
  expect layout.mirror(layout.fields()[2].label.rect)
    == Rect { x: 570, y: 124, width: 30, height: 20 }
}

test "labels beside their inputs line up, and most aren't wrapped" (form: Form, width: Width) {
  sections = form.sections()
  for at, section in lay_out(sections, width, form.style()).sections {
    if section.labels is :above { continue }
    expect section.rows.all(row => row.fields[0].input.x == section.rows[0].fields[0].input.x)

    var labels = 0, wrapped = 0
    for number, placed in section.fields() {
      if placed.label.is_empty() { continue }
      expect placed.label.baseline() == placed.baseline and not placed.label.overflows()
      expect placed.label.rect.right() + form.style().label_gap <= placed.input.x
        or placed.label.rect.width == 0

      words = sections[at].fields()[number].label.words
      own_lines = 1 + words[..words.size - 1].count(word => word.ends_line)
      expect placed.label.lines.size <= max(form.max_label_lines, own_lines)
      labels += 1
      if placed.label.lines.size > own_lines { wrapped += 1 }
    }

    expect 3 * wrapped <= labels or (labels == 2 and wrapped == 1)
  }
}

test "the labels in a row share a baseline" (form: Form, width: Width) {
  layout = lay_out(form.sections(), width, form.style())
  for row in layout.sections.flat_map(section => section.rows) {
    labels = row.fields.map(placed => placed.label).filter(label => not label.is_empty())
    expect labels.all(label => label.baseline() == labels[0].baseline())
  }
}

test "a wider window never moves labels above" (form: Form, width: Width, more: Small) {
  wider = lay_out(form.sections(), width + more, form.style())
  for at, section in lay_out(form.sections(), width, form.style()).sections {
    expect section.labels is :above or wider.sections[at].labels is :beside(_)
  }
}

test "with plenty of room, labels are beside and groups are whole" (form: Form) {
  for at, section in lay_out(form.sections(), 10_000, form.style()).sections {
    expect section.labels is :beside(_)
    expect section.rows.size == form.sections()[at].groups.count(group => not group.is_empty())
  }
}
