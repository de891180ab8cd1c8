// What the tests share: two fonts, ways to declare a form, and ways to read a layout back.

import unicode
import ../reflow { lay_out }
import ./block { Block }
import ./form { Field, Input, Section }
import ./geometry { Length, Rect }
import ./layout { Layout }
import ./passage { Font, Passage }

// Measures text in the font of the owner's worked examples. Its lines are 18 high, and every
// character is 7 wide, except that the invisible ones and the word joiner have no width.
pub fn text(words: Str) -> Passage {
  Font { line_height: 18, baseline: 14 }.measure(
    words,
    part => 7 * part.chars.filter(c => not invisible.has(c) and c != '\u{2060}').size,
  )
}

// A field whose id is its label. Its input is 28 high, with a baseline 19 below its top.
pub fn field(label: Str, width: Length, help: Str = "") -> Field {
  input = Input { width, height: 28, baseline: 19 }
  Field { id: label, label: text(label), input, help: text(help) }
}

// A check box of 18 by 18, whose id is its caption.
pub fn box(caption: Str, label: Str = "", help: Str = "") -> Field {
  input = Input { width: 18, height: 18, baseline: 14 }
  Field { id: caption, label: text(label), input, caption: text(caption), help: text(help) }
}

// Measures text in a larger font, whose round numbers are easy to add up. Its lines are 20 high,
// and its letters are 10 wide, or 20 if they're Chinese or Japanese.
pub fn large_text(words: Str) -> Passage {
  Font { line_height: 20, baseline: 15 }.measure(words, large_width)
}

pub fn large_width(words: Str) -> Length { 10 * unicode.display_width(words) }

// A field in the larger font. Its input is 30 high, with a baseline 20 below its top.
pub fn large_field(label: Str, width: Length, help: Str = "") -> Field {
  input = Input { width, height: 30, baseline: 20 }
  Field { id: label, label: large_text(label), input, help: large_text(help) }
}

pub fn stretching(plain: Field) -> Field {
  Field { ..plain, input: Input { ..plain.input, stretches: true } }
}

// A section whose fields are all in one group.
pub fn grouped(fields: [Field]) -> Section { Section { groups: [fields] } }

// A section in which no two fields belong together.
pub fn ungrouped(fields: [Field], title: Passage = Passage {}) -> Section {
  Section { title, groups: fields.map(member => [member]) }
}

// The ids of a form's fields, with a space between those in one row and a | between rows.
pub fn rows_of(layout: Layout) -> Text {
  rows = layout.sections.flat_map(section => section.rows)
  rows.map(row => row.fields.map(placed => placed.id).join(" ")).join(" | ")
}

// The width of each section's column, or none where its labels are above.
pub fn columns_of(layout: Layout) -> List<Int?> {
  layout.sections.map(section => {
    if section.labels is :beside(column) { some(column.width) } else { none }
  })
}

// The same for the first section.
pub fn column_of(layout: Layout) -> Int? { columns_of(layout)[0] }

pub fn corner(rect: Rect) -> (Int, Int) { (rect.x, rect.y) }

pub fn input_corners(layout: Layout) -> List<(Int, Int)> {
  layout.fields().map(placed => corner(placed.input))
}

pub fn input_xs(layout: Layout) -> List<Int> { layout.fields().map(placed => placed.input.x) }

pub fn lines_of(block: Block) -> List<Text> { block.lines.map(line => line.text) }

// How a title is placed in a form of this width.
pub fn title_of(title: Passage, width: Length) -> Block {
  lay_out([Section { title, groups: [] }], width).sections[0].title
}

pub fn title_lines(title: Str, width: Length) -> List<Text> {
  lines_of(title_of(text(title), width))
}

// These are Unicode's own lists, so they can't share a slip in the package's.
pub const joiners = with_property("Join_Control") + ['\u{34f}']
pub const selectors = with_property("Variation_Selector")
pub const direction_marks = with_property("Bidi_Control")
pub const invisible = Set.of(joiners + selectors + direction_marks)

pub fn without_invisible(words: Str) -> Text {
  words.chars.filter(c => not invisible.has(c)).map(c => "{c}").join("")
}

// Whether a character is neither blank nor invisible, and so may never be lost.
// tests/invisible.tests says which of the invisible ones are kept.
pub fn is_visible(c: Char) -> Bool {
  not c.is_space() and c is not '\u{ad}' | '\u{200b}' and not invisible.has(c)
}

// Every character that has one of Unicode's properties.
pub fn with_property(name: Str) -> List<Char> {
  var chars = List<Char>()
  for range in (unicode.property_ranges(name) else panic("Unicode has this property")).chunks(2) {
    for code in range[0]..=range[1] {
      chars.push(Char.of(u32(code)) else panic("only characters have it"))
    }
  }

  chars
}
