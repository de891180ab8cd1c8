// Whether labels sit beside their inputs or above them, and how they line up.

import reflow { Column, Field, Input, Rect, Section, lay_out }
import ../src/helpers { large_field, lines_of, ungrouped }

fn person() -> Section {
  ungrouped([
    large_field("First name", 200),
    large_field("Name as it is on your card", 150),
    large_field("Age", 50),
  ])
}

test "labels sit beside their inputs, which start at one position" {
  layout = lay_out([person()], 600)
  expect layout.sections[0].labels == :beside(Column { width: 120, input_x: 132 })
  expect layout.fields().map(placed => (placed.input.x, placed.input.width))
    == [(132, 200), (132, 150), (132, 50)]
}

test "an outlier wraps, with its first line on the input's baseline" {
  [_, card, age] = lay_out([person()], 600).fields() else panic("there are three fields")
  expect lines_of(card.label) == ["Name as it", "is on your", "card"]
  expect card.input.y == 42 and card.baseline == 62 and card.label.baseline() == 62
  expect age.input.y == card.label.rect.bottom() + 12
}

test "an input moves down to meet a taller label's baseline" {
  toggle = Field { ..large_field("Wi-Fi", 0), input: Input { width: 20, height: 10, baseline: 10 } }
  placed = lay_out([ungrouped([toggle])], 600).fields()[0]
  expect placed.label.rect.y == 0 and placed.input == Rect { x: 62, y: 5, width: 20, height: 10 }
}

test "labels move above just when an input would be squeezed" {
  expect lay_out([person()], 312).sections[0].labels is :beside(_)
  expect lay_out([person()], 311).sections[0].labels is :above
}

test "labels move above when help text would be squeezed" {
  section =
    ungrouped([large_field("Sync", 20, help: "Keeps your settings the same on all your devices")])
  expect lay_out([section], 252).sections[0].labels is :beside(_)
  expect lay_out([section], 251).sections[0].labels is :above
}

test "each section decides for itself" {
  layout = lay_out([person(), ungrouped([large_field("PIN", 60)])], 250)
  expect layout.sections.map(section => section.labels)
    == [:above, :beside(Column { width: 30, input_x: 42 })]
}

test "mirrored for right-to-left text, the inputs all end at one position" {
  layout = lay_out([person()], 600)
  expect layout.fields().all(placed => layout.mirror(placed.input).right() == 468)
  expect layout.mirror(layout.fields()[2].label.rect)
    == Rect { x: 570, y: 124, width: 30, height: 20 }
}
