// Every field shows in full and in the declared order, and nothing overlaps or sticks out.

import reflow { Field, Section, Style, lay_out }
import ./forms { Change, Form, Width }
import ./checks { expect_readable, expect_shown }

test "a form reads in the declared order, whatever errors show" (
  form: Form,
  width: Width,
  changes: List<Change>,
) {
  var layout = lay_out(form.sections(), width, form.style())
  expect_readable(layout)
  for change in changes { _ = change.apply(edit layout) }
  expect_readable(layout)

  declared = form.sections().flat_map(section => section.fields())
  expect layout.fields().map(placed => placed.id) == declared.map(field => field.id)
}

test "inputs keep their size, and no text is lost" (form: Form, width: Width) {
  layout = lay_out(form.sections(), width, form.style())
  for field in form.sections().flat_map(section => section.fields()) {
    placed = layout.field(field.id) else panic("every field is placed")
    expect placed.input.width >= min(field.input.width, width)
    expect (field.input.stretches and field.caption.is_empty())
      or placed.input.width <= field.input.width
    expect placed.input.height == field.input.height
    expect placed.baseline == placed.input.y + field.input.baseline
    expect_shown(placed.label, field.label)
    expect_shown(placed.caption, field.caption)
    expect_shown(placed.help, field.help)
    expect placed.error.is_empty()
  }

  for at, section in form.sections() { expect_shown(layout.sections[at].title, section.title) }
}

test "the largest lengths don't overflow" (
  width: reflow.Length,
  style: Style,
  a: Field,
  b: Field,
  c: Field,
) {
  group = [Field { ..a, id: "a" }, Field { ..b, id: "b" }, Field { ..c, id: "c" }]
  var layout = lay_out([Section { title: a.help, groups: [group] }], width, style)
  layout.show_error("b", c.label)
  expect_readable(layout)
}
