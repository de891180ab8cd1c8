// Check boxes, switches and other fields that have a caption.

import random
import reflow { Field, Input, Layout, Length, Rect, lay_out }
import ../src/helpers {
  box, column_of, corner, field, grouped, input_corners, lines_of, stretching, text, ungrouped,
}
import ./forms { Form, Width }

test "a caption wraps after its box, and help starts at its edge" {
  section = ungrouped([
    box("Send me an email when someone replies to my comment"),
    box("Play sounds", help: "Only while the app is open."),
    box("Show previews"),
  ])

  layout = lay_out([section], 320)
  fields = layout.fields()
  expect input_corners(layout) == [(0, 0), (0, 48), (0, 100)]
  expect fields.map(placed => corner(placed.caption.rect)) == [(26, 0), (26, 48), (26, 100)]
  expect lines_of(fields[0].caption) == ["Send me an email when someone replies to", "my comment"]
  expect corner(fields[1].help.rect) == (26, 70) and layout.height() == 118
}

const terms = "I agree to the terms of service and the privacy policy"

fn sign_up(width: Length) -> Layout {
  lay_out([ungrouped([field("Name", 200), field("Email", 200), box(terms)])], width)
}

test "a caption doesn't widen the column, and its box lines up with the other inputs" {
  (width, lines) = each((600, 1), (320, 2), (247, 3))
  layout = sign_up(width)
  caption = layout.fields()[2].caption
  expect column_of(layout) == 35 and layout.fields().all(placed => placed.input.x == 47)
  expect corner(caption.rect) == (73, 80) and caption.lines.size == lines
  expect lines_of(sign_up(320).fields()[2].caption)
    == ["I agree to the terms of service and", "the privacy policy"]
}

test "a caption stays beside its box when the labels go above" {
  layout = sign_up(246)
  agree = layout.fields()[2]
  expect column_of(layout) is none and corner(agree.input) == (0, 124)
  expect corner(agree.caption.rect) == (26, 124) and agree.caption.lines.size == 2
}

test "an error goes below the caption, and nothing else moves" {
  before = sign_up(320)
  var layout = copy before
  layout.show_error(terms, text("Tick this box to go on."))

  var fields = layout.fields()
  expect corner(fields[2].error.rect) == (73, 120)
  expect before.height() == 116 and layout.height() == 138
  fields[2].error = before.fields()[2].error
  expect fields == before.fields()
}

test "a choice never stretches, and leaves the spare width to an input that does" {
  group = [stretching(box("Other")), stretching(field("", 120))]
  [choice, other] = lay_out([grouped(group)], 400).fields() else panic("there are two fields")
  expect choice.input == Rect { x: 0, y: 5, width: 18, height: 18 }
  expect corner(choice.caption.rect) == (26, 5)
  expect other.input == Rect { x: 138, y: 0, width: 262, height: 28 }

  narrow = lay_out([grouped(group)], 257)
  expect narrow.fields().map(placed => placed.input)
    == [Rect { x: 0, y: 0, width: 18, height: 18 }, Rect { x: 0, y: 30, width: 257, height: 28 }]
}

fn mobile_data(width: Length) -> Layout {
  input = Input { width: 51, height: 31, baseline: 20 }
  lay_out([grouped([Field { ..box("Use mobile data", help: "May cost more."), input }])], width)
}

test "a caption and its help get what's left of a narrow form" {
  placed = mobile_data(155).fields()[0]
  expect corner(placed.input) == (0, 0) and corner(placed.caption.rect) == (59, 6)
  expect lines_of(placed.caption) == ["Use mobile", "data"]
  expect corner(placed.help.rect) == (59, 46) and placed.help.lines.size == 2
}

test "a caption and its help drop below the input if less than an error's room is left" {
  placed = mobile_data(154).fields()[0]
  expect corner(placed.caption.rect) == (0, 35) and placed.caption.lines.size == 1
  expect corner(placed.help.rect) == (0, 57) and placed.help.lines.size == 1
}

fn remember(width: Length) -> Layout {
  input = Input { width: 12, height: 12, baseline: 10 }
  choice = Field { ..box("Benachrichtigungseinstellungen merken"), input }
  lay_out([ungrouped([field("Name", 120), choice])], width)
}

test "a caption needs room for its longest word, and its row makes room for its height" {
  layout = remember(270)
  choice = layout.fields()[1]
  expect column_of(layout) == 28
  expect corner(choice.input) == (40, 44) and corner(choice.caption.rect) == (60, 40)
  expect lines_of(choice.caption) == ["Benachrichtigungseinstellungen", "merken"]
}

test "the labels go above before a word of a caption is cut" {
  (width, first, second) = each(
    (269, "Benachrichtigungseinstellungen", "merken"),
    (200, "Benachrichtigungseinstell", "ungen merken"),
  )

  layout = remember(width)
  choice = layout.fields()[1]
  expect column_of(layout) is none and lines_of(choice.caption) == [first, second]
  expect corner(choice.input) == (0, 66) and corner(choice.caption.rect) == (20, 62)
}

test "a choice shares a row only if its caption needn't wrap" {
  (width, rows, lines) = each((520, 1, 1), (519, 2, 1), (186, 2, 3))
  layout = lay_out([grouped([box(terms), field("", 100)])], width)
  expect column_of(layout) == 0 and layout.sections[0].rows.size == rows
  expect layout.fields()[0].caption.lines.size == lines
}

test "the column grows until a caption has only its least width" {
  section = ungrouped([field("Name", 100), field("Card number", 100), box(terms)])
  expect [275, 274, 240, 239].map(width => column_of(lay_out([section], width)))
    == [77, 42, 42, none]
}

test "an error goes below an input that ends lower than its caption" {
  var layout = mobile_data(400)
  layout.show_error("Use mobile data", text("No signal."))
  placed = layout.fields()[0]
  expect corner(placed.help.rect) == (59, 35) and corner(placed.error.rect) == (59, 57)
}

test "a caption that has dropped takes no room above its input" {
  dot = Field { ..box("Remember me"), input: Input { width: 12, height: 12, baseline: 10 } }
  (width, input, caption) = each((116, (0, 4), (20, 0)), (115, (0, 0), (0, 16)))
  placed = lay_out([grouped([dot])], width).fields()[0]
  expect corner(placed.input) == input and corner(placed.caption.rect) == caption
}

test "a field whose caption is blank isn't a choice" {
  blank = Field { ..stretching(field("Name", 120)), caption: text(" ") }
  expect not blank.is_choice()
  expect lay_out([grouped([blank])], 400).fields()[0].input.width == 360
}

test "a caption follows its input on its baseline, unless the form is too narrow" (
  form: Form,
  width: Width,
) {
  style = form.style()
  layout = lay_out(form.sections(), width, style)
  for field in form.sections().flat_map(section => section.fields()) {
    if field.caption.is_empty() { continue }
    placed = layout.field(field.id) else panic("every field is placed")
    if width >= field.input.width + style.caption_gap + style.min_error_width {
      expect placed.caption.rect.x == placed.input.right() + style.caption_gap
      expect placed.caption.baseline() == placed.baseline
    }

    expect placed.right - placed.error.rect.x >= min(style.min_error_width, width)
  }
}

test "a caption wraps only in a row of its own, and is never cut while labels are beside" {
  var rng = random.new(each(0..300))
  form = forms.crowded(edit rng).with_choices(edit rng)
  for section in form.sections() {
    placed = lay_out([section], rng.below(500), form.style()).sections[0]
    for row in placed.rows {
      for choice in row.fields {
        declared =
          section.fields().first_where(field => field.id == choice.id) else panic("it was declared")
        words = declared.caption.words
        if words.is_empty() { continue }

        lines = choice.caption.lines
        own_lines = 1 + words[..words.size - 1].count(word => word.ends_line)
        expect row.fields.size == 1 or lines.size == own_lines
        expect placed.labels is :above
          or words.all(word => lines.any(line => line.text.contains(word.text)))
      }
    }
  }
}
