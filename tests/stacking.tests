// How sections, rows and the parts of a field are stacked.

import reflow { Rect, lay_out }
import ../src/helpers { large_field, large_text, ungrouped }

test "a narrow form stacks each label, input and help" {
  layout = lay_out(
    [ungrouped([large_field("Name", 140, help: "As on your passport"), large_field("City", 100)])],
    150,
  )
  [name, city] = layout.fields() else panic("there are two fields")

  expect name.label.rect == Rect { x: 0, y: 0, width: 40, height: 20 }
  expect name.input == Rect { x: 0, y: 24, width: 140, height: 30 } and name.baseline == 44
  expect name.help.rect == Rect { x: 0, y: 58, width: 100, height: 40 }
  expect city.label.rect.y == 110 and city.input.y == 134
  expect layout.height() == 164
}

test "an input is cut down only to the width of the form" {
  width = each(0, 1, 139)
  expect lay_out([ungrouped([large_field("Name", 140)])], width).fields()[0].input.width == width
}

test "an empty label takes no room" {
  layout = lay_out([ungrouped([large_field("", 140)])], each(140, 900))
  expect layout.fields()[0].input == Rect { x: 0, y: 0, width: 140, height: 30 }
}

test "titles wrap, and sections are set apart" {
  first = ungrouped([large_field("Name", 140)], title: large_text("About the account holder"))
  layout = lay_out([first, ungrouped([large_field("City", 140)])], 150)
  expect layout.sections[0].title.rect == Rect { x: 0, y: 0, width: 140, height: 40 }
  expect layout.sections[0].rows[0].top == 52 and layout.sections[0].bottom() == 106
  expect layout.sections[1].top() == 134 and layout.sections[1].rows[0].top == 134
}

test "empty sections and groups take no room" {
  name = ungrouped([large_field("Name", 140)])
  empty = reflow.Section { groups: [[]] }
  layout = lay_out([empty, name, empty], 150)
  expect layout.sections.size == 3 and layout.fields() == lay_out([name], 150).fields()
  expect layout.height() == 54 and lay_out([], 150).height() == 0
}
