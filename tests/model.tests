// Compares lay_out with a slow, plain model of the rules in README.md and NOTES.md. The model calls
// none of the package's code, and it finds a column by trying every width.

import random
import reflow { Block, Column, Field, Labels, Passage, Row, Section, Style, lay_out }
import ./forms { Change, Form, Width }

// How many lines a passage takes, or none if one of its words doesn't fit.
fn lines_in(passage: Passage, room: Int) -> Int? {
  var lines = 0, next_x: Int? = none
  for word in passage.words {
    needed = word.width + word.hyphen.width
    if needed > room { return none }

    var x = 0
    if next_x is some(next) and next + needed <= room { x = next } else { lines += 1 }
    next_x = if word.ends_line { none } else { x + word.width + word.space.width }
  }

  lines
}

fn own_lines(passage: Passage) -> Int? { lines_in(passage, 1_000_000) }

fn unwrapped_width(passage: Passage) -> Int {
  own = own_lines(passage)
  var room = 0
  while lines_in(passage, room) != own { room += 1 }
  room
}

fn has_caption(field: Field) -> Bool { field.caption.words.size > 0 }

fn stretches(field: Field) -> Bool { field.input.stretches and not has_caption(field) }

// The room for a field's input, caption and messages.
fn body_width(field: Field, is_alone: Bool, style: Style) -> Int {
  help = min(unwrapped_width(field.help), style.min_help_width)
  if not has_caption(field) {
    return max(field.input.width, max(help, style.min_error_width))
  }

  var caption = unwrapped_width(field.caption)
  if is_alone { caption = min(caption, style.min_caption_width) }
  while lines_in(field.caption, caption) is none { caption += 1 }
  field.input.width + style.caption_gap + max(caption, max(help, style.min_error_width))
}

// How far a caption is from its input's left edge, or none if there's no caption beside the input.
fn caption_offset(field: Field, width: Int, style: Style) -> Int? {
  offset = field.input.width + style.caption_gap
  if has_caption(field) and width - offset >= style.min_error_width { offset } else { none }
}

fn with_gap(label_width: Int, style: Style) -> Int {
  if label_width == 0 { 0 } else { label_width + style.label_gap }
}

// How far the input of a row's field is from its label's left edge.
fn indent(row: [Field], at: Int, labels: Labels, style: Style) -> Int {
  match labels {
    :above => 0
    :beside(column) if at == 0 => column.input_x
    :beside(_) => with_gap(unwrapped_width(row[at].label), style)
  }
}

fn least_width(row: [Field], at: Int, labels: Labels, style: Style) -> Int {
  label = if labels is :above { unwrapped_width(row[at].label) } else { 0 }
  max(label, indent(row, at, labels, style) + body_width(row[at], row.size == 1, style))
}

fn row_width(row: [Field], labels: Labels, style: Style) -> Int {
  var total = style.field_gap * (row.size - 1)
  for at in 0..row.size { total += least_width(row, at, labels, style) }
  total
}

fn fits_two_thirds(widths: [Int], column: Int) -> Bool {
  3 * widths.count(width => width <= column) >= 2 * widths.size
}

fn wraps_well(label: Passage, column: Int, style: Style) -> Bool {
  lines = lines_in(label, column) else return false
  lines <= style.max_label_lines or own_lines(label) == lines
}

fn beside(column: Int, style: Style) -> Labels {
  :beside(Column { width: column, input_x: with_gap(column, style) })
}

fn all_fit(rows: [List<Field>], column: Int, width: Int, style: Style) -> Bool {
  rows.all(row => row_width(row, beside(column, style), style) <= width)
}

data Plan { labels: Labels, rows: List<List<Field>> }

// The plan with a column for the first labels of these bundles, if any leaves room for them.
fn plan_beside(section: Section, bundles: [List<Field>], width: Int, style: Style) -> Plan? {
  labels = bundles.map(bundle => bundle[0].label).filter(label => not label.is_empty())
  widths = labels.map(unwrapped_width)

  var typical = 0
  while not fits_two_thirds(widths, typical) { typical += 1 }
  if widths is [first, second] { typical = min(first, second) }

  var narrowest = typical
  while not labels.all(label => wraps_well(label, narrowest, style)) { narrowest += 1 }
  if not all_fit(bundles, narrowest, width, style) { return none }

  rows = rows_for(section, beside(narrowest, style), width, style)
  outliers = widths.filter(label => label > style.short_label_width and 2 * label > 3 * typical)
  var chosen = narrowest, room = narrowest
  for column in narrowest..=width {
    is_wanted = (widths.has(column) and not outliers.has(column))
      or (not outliers.is_empty() and column <= style.short_label_width)
    if not all_fit(rows, column, width, style) { continue }
    room = column
    if is_wanted { chosen = column }
  }

  ordinary = rows.map(row => row[0].label).filter(label => not outliers.has(unwrapped_width(label)))
  while ordinary.any(label => lines_in(label, chosen) != lines_in(label, room)) { chosen += 1 }

  Plan { labels: beside(chosen, style), rows }
}

fn plan_for(section: Section, width: Int, style: Style) -> Plan {
  whole = section.groups.filter(group => not group.is_empty())
  apart: List<List<Field>> = whole.flat_map(group => group).map(field => [field])
  plan_beside(section, whole, width, style)
    else plan_beside(section, apart, width, style)
    else Plan { labels: :above, rows: rows_for(section, :above, width, style) }
}

// The width of a plan's column, unless its labels are above or its column has no width.
fn column_to_line_up(plan: Plan) -> Int? {
  if plan.labels is :beside(column) and column.width > 0 { column.width } else { none }
}

// The widest column goes to each section whose rows fit next to it, and so on with those that are
// left.
fn plans_for(sections: [Section], width: Int, style: Style) -> List<Plan> {
  var plans = sections.map(section => plan_for(section, width, style))
  if not style.line_up_sections { return plans }

  var left =
    List.filled_by(plans.size, at => at).filter(at => column_to_line_up(plans[at]) is not none)
  while left.filter_map(at => column_to_line_up(plans[at])).max() is some(widest) {
    joining = left.filter(at => all_fit(plans[at].rows, widest, width, style))
    for at in joining { plans[at].labels = beside(widest, style) }
    left.retain(at => not joining.has(at))
  }

  plans
}

fn rows_for(section: Section, labels: Labels, width: Int, style: Style) -> List<List<Field>> {
  var rows = List<List<Field>>()
  for group in section.groups {
    if group.all(has_caption) and row_width(group, labels, style) > width {
      for choice in group { rows.push([choice]) }
      continue
    }

    var row = List<Field>()
    for field in group {
      if not row.is_empty() and row_width(row + [field], labels, style) > width {
        rows.push(replace(edit row, []))
      }

      row.push(field)
    }

    if not row.is_empty() { rows.push(row) }
  }

  rows
}

// The width of each field, once those that could have taken enough to keep their help's words
// whole.
fn widths_with_help(row: [Field], labels: Labels, width: Int, style: Style) -> List<Int> {
  var widths = List<Int>(), spare = max(width - row_width(row, labels, style), 0)
  for at, field in row {
    least = least_width(row, at, labels, style)
    room = least - indent(row, at, labels, style) - (caption_offset(field, width, style) else 0)
    var more = 0
    while lines_in(field.help, room + more) is none { more += 1 }
    if more > spare { more = 0 }
    spare -= more
    widths.push(least + more)
  }

  widths
}

// Each field starts a gap after the last, and the inputs that stretch share the spare width.
fn expect_across(placed: Row, row: [Field], labels: Labels, width: Int, style: Style) {
  widths = widths_with_help(row, labels, width, style)
  spare = max(width - widths.sum() - style.field_gap * (row.size - 1), 0)
  stretching = row.count(stretches)

  var left = 0
  for at, field in placed.fields {
    expect field.left == left and field.label.rect.x == left
    expect field.input.x == left + indent(row, at, labels, style)

    text_x = field.input.x + (caption_offset(row[at], width, style) else 0)
    expect [field.caption, field.help, field.error].all(block => block.rect.x == text_x)

    extra = field.right - left - min(widths[at], width)
    if stretches(row[at]) {
      expect field.input.right() == field.right and (extra - spare / stretching) is 0 | 1
    } else {
      expect field.input.width == min(row[at].input.width, width)
      expect extra == if stretching == 0 and at == row.size - 1 { spare } else { 0 }
    }

    label_room = if at == 0 and labels is :beside(column) {
      column.width
    } else {
      field.right - left
    }

    expect_wrapped(field.label, row[at].label, label_room)
    expect_wrapped(field.caption, row[at].caption, field.right - text_x)
    expect_wrapped(field.help, row[at].help, field.right - text_x)
    left = field.right + style.field_gap
  }

  expect left - style.field_gap == width
}

// A block uses all of its room before it takes another line, and is as wide as its longest.
fn expect_wrapped(block: Block, passage: Passage, room: Int) {
  if lines_in(passage, room) is some(lines) { expect block.lines.size == lines }
  expect block.rect.width == min(block.lines.map(line => line.width).max() else 0, room)
}

// A row is no taller than what it holds, with the style's gaps between the parts.
fn expect_down(row: Row, declared: [Field], labels: Labels, width: Int, style: Style) {
  label_top = row.fields.map(field => field.label.rect.y).min() else panic("a row has a field")
  body_top = row.fields.map(field => min(field.input.y, field.caption.rect.y)).min()
    else panic("a row has a field")
  expect row.top == min(label_top, body_top)

  if labels is :above {
    shown = row.fields.filter(field => not field.label.is_empty())
    expect body_top
      == (shown.map(field => field.label.rect.bottom() + style.stack_gap).max() else row.top)
  }

  for at, field in row.fields {
    if caption_offset(declared[at], width, style) is none {
      expect field.caption.rect.y == field.input.bottom() + gap_for(field.caption, style.stack_gap)
    } else {
      expect field.caption.baseline() == field.baseline
    }

    lower = max(field.input.bottom(), field.caption.rect.bottom())
    expect field.help.rect.y == lower + gap_for(field.help, style.stack_gap)
    expect field.error.rect.y == field.help.rect.bottom() + gap_for(field.error, style.stack_gap)
  }

  expect row.fields.map(field => max(field.label.rect.bottom(), field.error.rect.bottom())).max()
    == row.bottom
}

fn gap_for(block: Block, gap: Int) -> Int {
  if block.is_empty() { 0 } else { gap }
}

fn has_content(section: reflow.PlacedSection) -> Bool {
  not section.rows.is_empty() or not section.title.is_empty()
}

fn expect_as_modeled(form: Form, width: Width, changes: [Change]) {
  sections = form.sections()
  style = form.style()
  var layout = lay_out(sections, width, style)
  for change in changes {
    id = change.apply(edit layout) else break
    field = layout.field(id) else panic("the field is still there")
    expect_wrapped(field.error, change.error(), field.right - field.error.rect.x)
  }

  plans = plans_for(sections, width, style)
  var y = 0
  for at, placed in layout.sections {
    Plan { labels, rows } = plans[at]
    expect placed.labels == labels
    expect placed.rows.map(row => row.fields.map(field => field.id))
      == rows.map(row => row.map(field => field.id))

    if has_content(placed) and layout.sections[..at].any(has_content) { y += style.section_gap }
    expect placed.title.rect.x == 0 and placed.title.rect.y == y
    expect_wrapped(placed.title, sections[at].title, width)
    y += placed.title.rect.height

    for number, row in placed.rows {
      if number > 0 or not placed.title.is_empty() { y += style.row_gap }
      expect row.top == y
      expect_across(row, rows[number], labels, width, style)
      expect_down(row, rows[number], labels, width, style)
      y = row.bottom
    }
  }

  expect layout.height() == y
}

test "a generated form is laid out as the model says" (
  form: Form,
  width: Width,
  changes: List<Change>,
) {
  expect_as_modeled(form, width, changes)
}

test "a crowded form is laid out as the model says" {
  var rng = random.new(each(0..300))
  form = forms.crowded(edit rng)
  expect_as_modeled(form, rng.below(500), forms.random_changes(edit rng))
}

test "a form whose help is short of room is laid out as the model says" {
  var rng = random.new(each(0..300))
  form = forms.crowded(edit rng).cramped()
  expect_as_modeled(form, rng.below(300), forms.random_changes(edit rng))
}

test "a form with many choices is laid out as the model says" {
  var rng = random.new(each(0..300))
  form = forms.crowded(edit rng).with_choices(edit rng)
  expect_as_modeled(form, rng.below(each(150, 700)), forms.random_changes(edit rng))
}

test "choices whose help is short of room are laid out as the model says" {
  var rng = random.new(each(0..300))
  form = forms.crowded(edit rng).with_choices(edit rng).cramped()
  expect_as_modeled(form, rng.below(400), forms.random_changes(edit rng))
}

test "sections that are lined up are laid out as the model says" {
  var rng = random.new(each(0..300))
  form = forms.lined_up(edit rng)
  shown = if each(false, true) { form.cramped() } else { form }
  expect_as_modeled(shown, 150 + rng.below(550), forms.random_changes(edit rng))
}
