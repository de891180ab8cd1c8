// What several tests check of a generated form, judging only by what a caller would draw.

import reflow { Block, Layout, Passage, PlacedField, PlacedSection, Rect, Section }

fn parts_of(field: PlacedField) -> List<Rect> {
  [field.label.rect, field.input, field.caption.rect, field.help.rect, field.error.rect]
}

pub fn rectangles(layout: Layout) -> List<Rect> {
  layout.sections.flat_map(section => [section.title.rect] + section.fields().flat_map(parts_of))
}

pub fn expect_readable(layout: Layout) {
  rects = rectangles(layout)
  for at, rect in rects {
    expect 0 <= rect.x <= rect.right() <= layout.width
    expect 0 <= rect.y <= rect.bottom() <= layout.height()
    expect rects[at + 1..].all(later => later.x >= rect.right() or later.y >= rect.bottom())
  }

  // A later field is wholly below an earlier one, or else to its right on the same baseline.
  fields = layout.fields()
  for at, field in fields {
    for later in fields[at + 1..] {
      is_below = parts_of(field).all(a => parts_of(later).all(b => b.y >= a.bottom()))
      is_right = parts_of(field).all(a => parts_of(later).all(b => b.x >= a.right()))
      expect is_below or (is_right and later.baseline == field.baseline)
    }
  }
}

// The section's rectangles, measured down from its own top.
pub fn shape_of(section: PlacedSection) -> List<Rect> {
  section.fields().flat_map(parts_of).map(rect => Rect { ..rect, y: rect.y - section.top() })
}

// The block has all of the passage's text, and its rectangle is just tall enough for it.
pub fn expect_shown(block: Block, passage: Passage) {
  drawn = block.lines.map(line => line.text).join("")
  expect drawn.replace(" ", "").replace("-", "") == passage.words.map(word => word.text).join("")
  expect block.font == passage.font
  expect block.rect.height == block.lines.size * passage.font.line_height
}

pub fn rows_per_group(placed: PlacedSection, section: Section) -> List<Int> {
  section.groups.map(group => {
    placed.rows.count(row => group.any(field => field.id == row.fields[0].id))
  })
}
