// Showing and hiding errors.

import reflow { Field, Input, Layout, Length, Passage, Rect, Section, Style, lay_out }
import ../src/helpers {
  field, grouped, input_xs, large_field, large_text, lines_of, rows_of, text, ungrouped,
}
import ./forms { Change, Form, Width }
import ./checks { expect_shown, rectangles }

fn form() -> Layout {
  city = large_field("City", 150, help: "Or the nearest town or village")
  address = Section {
    groups: [
      [large_field("Street", 240)],
      [city, large_field("Zip", 60)],
      [large_field("Land", 150)],
    ],
  }

  lay_out([address, ungrouped([large_field("Phone", 150)], title: large_text("Contact"))], 430)
}

fn input_tops(layout: Layout) -> List<Int> { layout.fields().map(placed => placed.input.y) }

test "an error goes below the help, and pushes down only the later rows" {
  var layout = form()
  expect input_tops(layout) == [0, 42, 42, 128, 218]

  layout.show_error("City", large_text("Required"))
  expect layout.field("City")?.error.rect == Rect { x: 72, y: 120, width: 80, height: 20 }
  expect layout.field("City")?.help == form().field("City")?.help
  expect input_tops(layout) == [0, 42, 42, 152, 242]
  expect layout.sections[1].title.rect.y == 210 and layout.height() == 272
}

test "an error that fits in its row's height moves nothing" {
  var layout = form()
  layout.show_error("Zip", large_text("Required"))
  expect input_tops(layout) == input_tops(form()) and layout.height() == form().height()
}

test "an error that's far too wide wraps, and leaves the arrangement alone" {
  var layout = form()
  layout.show_error("Zip", large_text("Postleitzahlenbereich unbekannt"))
  expect lines_of(layout.fields()[2].error) == ["Postleitza", "hlenbereic", "h", "unbekannt"]
  expect rows_of(layout) == "Street | City Zip | Land | Phone"
  expect layout.sections[0].labels == form().sections[0].labels
}

test "a narrow input keeps room for an error" {
  layout = lay_out([Section { groups: [[large_field("Day", 30), large_field("Month", 30)]] }], 600)
  expect layout.fields()[0].right - layout.fields()[0].input.x == 96
}

fn code_with_error(message: Str, width: Length, style: Style = Style {}) -> Layout {
  var layout = lay_out([grouped([field("Code", 80), field("City", 160)])], width, style)
  layout.show_error("Code", text(message))
  layout
}

test "a word of an error is cut even in a wide window, unless the style keeps room for it" {
  message = "Postleitzahlenbereich ungültig"
  plain = code_with_error(message, 2000)
  expect lines_of(plain.fields()[0].error) == ["Postleitzahle", "nbereich", "ungültig"]
  expect input_xs(plain)[1] == 192

  roomy = code_with_error(message, 2000, Style { min_error_width: 147 })
  expect lines_of(roomy.fields()[0].error) == ["Postleitzahlenbereich", "ungültig"]
  expect input_xs(roomy)[1] == 243
}

test "each line of an error keeps its indent only if its word then fits" {
  layout = code_with_error("Fix these:\n    Postleitzahl\n    Ort", 600)
  expect lines_of(layout.fields()[0].error) == ["Fix these:", "Postleitzahl", "    Ort"]
}

test "a new error replaces the old, and hiding it puts everything back" {
  var layout = form(), direct = form()
  layout.show_error("Street", large_text("One\nTwo\nThree"))
  layout.show_error("Street", large_text("Required"))
  direct.show_error("Street", large_text("Required"))
  expect layout == direct

  layout.hide_error("Street")
  layout.hide_error("Phone")
  expect layout == form()
}

test "an error for an unknown field is refused" {
  var layout = form()
  expect layout.show_error("Town", large_text("Required")) fails :unknown_id("Town")
  expect layout.hide_error("Town") fails :unknown_id("Town")
  expect layout == form()
}

test "a long error keeps every line, and its row makes room for them all" {
  numbers = List.filled_by(each(1, 5, 300), number => "{number}")
  var layout = form()
  layout.show_error("Street", large_text(numbers.join("\n")))

  error = layout.field("Street")?.error else panic("the field is there")
  expect lines_of(error) == numbers
  expect error.rect.y == 34 and error.rect.height == 20 * numbers.size
  expect layout.sections[0].rows[1].top == error.rect.bottom() + 12
}

test "an error in a section of no height is set apart from the next section" {
  hidden = Field {
    id: "token",
    label: large_text(""),
    input: Input { width: 0, height: 0, baseline: 0 },
  }

  var layout = lay_out([ungrouped([hidden]), ungrouped([large_field("Name", 100)])], 400)
  layout.show_error("token", large_text("Expired"))
  expect layout.sections[0].bottom() == 24 and layout.sections[1].top() == 52
}

test "each field shows all of its latest error" (form: Form, width: Width, changes: List<Change>) {
  var layout = lay_out(form.sections(), width, form.style())
  var latest = Map<Text, Passage>()
  for change in changes {
    id = change.apply(edit layout) else return
    latest[id] = change.error()
  }

  for placed in layout.fields() {
    expect_shown(placed.error, latest.get(placed.id) else Passage {})
  }
}

test "an error moves only what lies below it" (form: Form, width: Width, changes: List<Change>) {
  plain = lay_out(form.sections(), width, form.style())
  var layout = copy plain
  for change in changes {
    before = copy layout
    id = change.apply(edit layout) else return
    error = layout.field(id)?.error.rect else panic("the field is still there")
    growth = layout.height() - before.height()

    old_rects = rectangles(before)
    for at, rect in rectangles(layout) {
      if rect == error or rect == old_rects[at] { continue }
      expect rect.y >= error.bottom()
        and rect == Rect { ..old_rects[at], y: old_rects[at].y + growth }
    }
  }

  for field in plain.fields() { layout.hide_error(field.id) }
  expect layout == plain
}
