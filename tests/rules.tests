// Tries the rules in NOTES.md on generated forms, judging only by what a caller would draw.

import random
import reflow { Block, Field, Layout, Passage, PlacedField, Rect, Section, Style, lay_out }
import ./forms { Change, Form, Small, Width }

fn parts_of(field: PlacedField) -> List<Rect> {
  [field.label.rect, field.input, field.caption.rect, field.help.rect, field.error.rect]
}

fn rectangles(layout: Layout) -> List<Rect> {
  layout.sections.flat_map(section => [section.title.rect] + section.fields().flat_map(parts_of))
}

fn expect_readable(layout: Layout) {
  rects = rectangles(layout)
  for at, rect in rects {
    expect 0 <= rect.x <= rect.right() <= layout.width
    expect 0 <= rect.y <= rect.bottom() <= layout.height()
    expect rects[at + 1..].all(later => later.x >= rect.right() or later.y >= rect.bottom())
  }

  // A later field is wholly below an earlier one, or else to its right on the same baseline.
  fields = layout.fields()
  for at, field in fields {
    for later in fields[at + 1..] {
      is_below = parts_of(field).all(a => parts_of(later).all(b => b.y >= a.bottom()))
      is_right = parts_of(field).all(a => parts_of(later).all(b => b.x >= a.right()))
      expect is_below or (is_right and later.baseline == field.baseline)
    }
  }
}

test "a form reads in the declared order, whatever errors show" (
  form: Form,
  width: Width,
  changes: List<Change>,
) {
  var layout = lay_out(form.sections(), width, form.style())
  expect_readable(layout)
  for change in changes { _ = change.apply(edit layout) }
  expect_readable(layout)

  declared = form.sections().flat_map(section => section.fields())
  expect layout.fields().map(placed => placed.id) == declared.map(field => field.id)
}

test "inputs keep their size, and no text is lost" (form: Form, width: Width) {
  layout = lay_out(form.sections(), width, form.style())
  for field in form.sections().flat_map(section => section.fields()) {
    placed = layout.field(field.id) else panic("every field is placed")
    expect placed.input.width >= min(field.input.width, width)
    expect (field.input.stretches and field.caption.is_empty())
      or placed.input.width <= field.input.width
    expect placed.input.height == field.input.height
    expect placed.baseline == placed.input.y + field.input.baseline
    expect_shown(placed.label, field.label)
    expect_shown(placed.caption, field.caption)
    expect_shown(placed.help, field.help)
    expect placed.error.is_empty()
  }

  for at, section in form.sections() { expect_shown(layout.sections[at].title, section.title) }
}

// The block has all of the passage's text, and its rectangle is just tall enough for it.
fn expect_shown(block: Block, passage: Passage) {
  drawn = block.lines.map(line => line.text).join("")
  expect drawn.replace(" ", "").replace("-", "") == passage.words.map(word => word.text).join("")
  expect block.font == passage.font
  expect block.rect.height == block.lines.size * passage.font.line_height
}

test "each field shows all of its latest error" (form: Form, width: Width, changes: List<Change>) {
  var layout = lay_out(form.sections(), width, form.style())
  var latest = Map<Text, Passage>()
  for change in changes {
    id = change.apply(edit layout) else return
    latest[id] = change.error()
  }

  for placed in layout.fields() {
    expect_shown(placed.error, latest.get(placed.id) else Passage {})
  }
}

test "labels beside their inputs line up, and most aren't wrapped" (form: Form, width: Width) {
  sections = form.sections()
  for at, section in lay_out(sections, width, form.style()).sections {
    if section.labels is :above { continue }
    expect section.rows.all(row => row.fields[0].input.x == section.rows[0].fields[0].input.x)

    var labels = 0, wrapped = 0
    for number, placed in section.fields() {
      if placed.label.is_empty() { continue }
      expect placed.label.baseline() == placed.baseline and not placed.label.overflows()
      expect placed.label.rect.right() + form.style().label_gap <= placed.input.x
        or placed.label.rect.width == 0

      words = sections[at].fields()[number].label.words
      own_lines = 1 + words[..words.size - 1].count(word => word.ends_line)
      expect placed.label.lines.size <= max(form.max_label_lines, own_lines)
      labels += 1
      if placed.label.lines.size > own_lines { wrapped += 1 }
    }

    expect 3 * wrapped <= labels or (labels == 2 and wrapped == 1)
  }
}

test "the labels in a row share a baseline" (form: Form, width: Width) {
  layout = lay_out(form.sections(), width, form.style())
  for row in layout.sections.flat_map(section => section.rows) {
    labels = row.fields.map(placed => placed.label).filter(label => not label.is_empty())
    expect labels.all(label => label.baseline() == labels[0].baseline())
  }
}

test "a caption follows its input on its baseline, unless the form is too narrow" (
  form: Form,
  width: Width,
) {
  style = form.style()
  layout = lay_out(form.sections(), width, style)
  for field in form.sections().flat_map(section => section.fields()) {
    if field.caption.is_empty() { continue }
    placed = layout.field(field.id) else panic("every field is placed")
    if width >= field.input.width + style.caption_gap + style.min_error_width {
      expect placed.caption.rect.x == placed.input.right() + style.caption_gap
      expect placed.caption.baseline() == placed.baseline
    }

    expect placed.right - placed.error.rect.x >= min(style.min_error_width, width)
  }
}

test "a caption wraps only in a row of its own, and is never cut while labels are beside" {
  var rng = random.new(each(0..300))
  form = forms.crowded(edit rng).with_choices(edit rng)
  for section in form.sections() {
    placed = lay_out([section], rng.below(500), form.style()).sections[0]
    for row in placed.rows {
      for choice in row.fields {
        declared =
          section.fields().first_where(field => field.id == choice.id) else panic("it was declared")
        words = declared.caption.words
        if words.is_empty() { continue }

        lines = choice.caption.lines
        own_lines = 1 + words[..words.size - 1].count(word => word.ends_line)
        expect row.fields.size == 1 or lines.size == own_lines
        expect placed.labels is :above
          or words.all(word => lines.any(line => line.text.contains(word.text)))
      }
    }
  }
}

test "only fields of one group share a row" (form: Form, width: Width) {
  groups = form.sections().flat_map(section => section.groups)
  for row in lay_out(form.sections(), width, form.style()).sections
      .flat_map(section => section.rows) {
    expect groups.any(group => row.fields.all(placed => group.any(field => field.id == placed.id)))
  }
}

test "a wider window never moves labels above" (form: Form, width: Width, more: Small) {
  wider = lay_out(form.sections(), width + more, form.style())
  for at, section in lay_out(form.sections(), width, form.style()).sections {
    expect section.labels is :above or wider.sections[at].labels is :beside(_)
  }
}

fn rows_per_group(placed: reflow.PlacedSection, section: Section) -> List<Int> {
  section.groups.map(group => {
    placed.rows.count(row => group.any(field => field.id == row.fields[0].id))
  })
}

test "while labels stay beside, a wider window never gives a group more rows" {
  var rng = random.new(each(0..40))
  plain = forms.crowded(edit rng)
  form = if each(false, true) { plain.with_choices(edit rng) } else { plain }
  for section in form.sections() {
    var narrower: List<Int>? = none
    for width in 100..600 {
      placed = lay_out([section], width, form.style()).sections[0]
      if placed.labels is :above { continue }

      counts = rows_per_group(placed, section)
      if narrower is some(before) {
        for at, count in counts { expect count <= before[at] }
      }

      narrower = counts
    }
  }
}

test "a list never runs two choices on one row and the rest on another" {
  var rng = random.new(each(0..300))
  form = forms.crowded(edit rng).with_choices(edit rng)
  for section in form.sections() {
    counts = rows_per_group(lay_out([section], rng.below(700), form.style()).sections[0], section)
    for at, group in section.groups {
      if group.all(field => field.is_choice()) {
        expect counts[at] == 1 or counts[at] == group.size
      }
    }
  }
}

fn ids_by_row(section: reflow.PlacedSection) -> List<List<Text>> {
  section.rows.map(row => row.fields.map(placed => placed.id))
}

// The section's rectangles, measured down from its own top.
fn shape_of(section: reflow.PlacedSection) -> List<Rect> {
  section.fields().flat_map(parts_of).map(rect => Rect { ..rect, y: rect.y - section.top() })
}

test "lining up narrows no column, changes no row and squeezes nothing" {
  var rng = random.new(each(0..300))
  form = forms.lined_up(edit rng)
  (sections, style, width) = (form.sections(), form.style(), 150 + rng.below(550))
  layout = lay_out(sections, width, style)
  plain = lay_out(sections, width, Style { ..style, line_up_sections: false })
  expect_readable(layout)

  for at, after in layout.sections {
    before = plain.sections[at]
    expect ids_by_row(after) == ids_by_row(before)
    if before.labels is :beside(own) and own.width > 0 {
      expect after.labels is :beside(column) and column.width >= own.width
    } else {
      expect after.labels == before.labels and shape_of(after) == shape_of(before)
    }

    declared = sections[at].fields()
    for number, placed in after.fields() {
      expect placed.input.width >= min(declared[number].input.width, width)
      expect placed.right - placed.error.rect.x >= min(style.min_error_width, width)
    }
  }
}

test "a section's column doesn't depend on the order of the sections" {
  var rng = random.new(each(0..100))
  form = forms.lined_up(edit rng)
  width = 150 + rng.below(550)
  forward = lay_out(form.sections(), width, form.style()).sections
  backward = lay_out(form.sections().reversed(), width, form.style()).sections
  expect forward.map(section => section.labels)
    == backward.reversed().map(section => section.labels)
}

test "with plenty of room, lined-up sections have one edge" (form: Form) {
  layout = lay_out(form.sections(), 10_000, Style { ..form.style(), line_up_sections: true })
  edges = layout.sections.flat_map(section => section.rows).map(row => row.fields[0].input.x)
  expect edges.all(x => x == 0 or x == edges.max())
}

test "unless it's lined up, a section is laid out as it would be alone" (form: Form, width: Width) {
  (sections, style) = (form.sections(), Style { ..form.style(), line_up_sections: false })
  for at, placed in lay_out(sections, width, style).sections {
    alone = lay_out([sections[at]], width, style).sections[0]
    expect placed.labels == alone.labels and shape_of(placed) == shape_of(alone)
  }
}

test "with plenty of room, no word of any help is cut" (form: Form) {
  sections = form.cramped().sections()
  layout = lay_out(sections, 10_000, form.cramped().style())
  for field in sections.flat_map(section => section.fields()) {
    help = layout.field(field.id)?.help else panic("every field is placed")
    expect field.help.words.all(word => help.lines.any(line => line.text.contains(word.text)))
    expect not help.overflows()
  }
}

test "with plenty of room, labels are beside and groups are whole" (form: Form) {
  for at, section in lay_out(form.sections(), 10_000, form.style()).sections {
    expect section.labels is :beside(_)
    expect section.rows.size == form.sections()[at].groups.count(group => not group.is_empty())
  }
}

test "an error moves only what lies below it" (form: Form, width: Width, changes: List<Change>) {
  plain = lay_out(form.sections(), width, form.style())
  var layout = copy plain
  for change in changes {
    before = copy layout
    id = change.apply(edit layout) else return
    error = layout.field(id)?.error.rect else panic("the field is still there")
    growth = layout.height() - before.height()

    old_rects = rectangles(before)
    for at, rect in rectangles(layout) {
      if rect == error or rect == old_rects[at] { continue }
      expect rect.y >= error.bottom()
        and rect == Rect { ..old_rects[at], y: old_rects[at].y + growth }
    }
  }

  for field in plain.fields() { layout.hide_error(field.id) }
  expect layout == plain
}

test "the largest lengths don't overflow" (
  width: reflow.Length,
  style: Style,
  a: Field,
  b: Field,
  c: Field,
) {
  group = [Field { ..a, id: "a" }, Field { ..b, id: "b" }, Field { ..c, id: "c" }]
  var layout = lay_out([Section { title: a.help, groups: [group] }], width, style)
  layout.show_error("b", c.label)
  expect_readable(layout)
}
