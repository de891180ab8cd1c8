import unicode
import ./form { Field, Input, Section }
import ./geometry { Length }
import ./layout { Layout }
import ./passage { Font, Passage }

pub fn width_of(words: Str) -> Length { 10 * unicode.display_width(words) }

// Measures text in a font whose letters are all 10 wide, in lines that are 20 high.
pub fn text(words: Str) -> Passage {
  Font { line_height: 20, baseline: 15 }.measure(words, width_of)
}

// A field whose id is its label. Its input is 30 high, with a baseline 20 below its top.
pub fn field(label: Str, width: Length, help: Str = "") -> Field {
  Field {
    id: label,
    label: text(label),
    input: Input { width, height: 30, baseline: 20 },
    help: text(help),
  }
}

// A section in which no two fields belong together.
pub fn ungrouped(fields: [Field], title: Str = "") -> Section {
  Section { title: text(title), groups: fields.map(field => [field]) }
}

// The ids of a form's fields, with a space between those in one row and a | between rows.
pub fn rows_of(layout: Layout) -> Text {
  rows = layout.sections.flat_map(section => section.rows)
  rows.map(row => row.fields.map(placed => placed.id).join(" ")).join(" | ")
}

// Every character that has one of Unicode's properties.
pub fn with_property(name: Str) -> List<Char> {
  var chars = List<Char>()
  for range in (unicode.property_ranges(name) else panic("Unicode has this property")).chunks(2) {
    for code in range[0]..=range[1] {
      chars.push(Char.of(u32(code)) else panic("only characters have it"))
    }
  }

  chars
}
