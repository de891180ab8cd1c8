// Finding a field by its id.

import reflow { Field, lay_out }
import ../src/helpers { large_field, large_text, ungrouped }

test "a field is found by its id" {
  layout =
    lay_out([ungrouped([large_field("Name", 140)]), ungrouped([large_field("City", 100)])], 150)
  expect layout.field("City")?.input.width == 100 and layout.field("Town") is none
  expect layout.find("City") == reflow.Place { section: 1, row: 0, field: 0 }
}

test "two fields can't have the same id" {
  again = Field { ..large_field("Name", 100), label: large_text("Other") }
  expect lay_out(
    [ungrouped([large_field("Name", 140)]), ungrouped([again])],
    150,
  ) fails :duplicate_id("Name")
}

test "a failure's message names the id" {
  expect "{reflow.FormError.duplicate_id("zip")}" == `two fields have the id "zip"`
  expect "{reflow.FormError.unknown_id("zip")}" == `no field has the id "zip"`
}
