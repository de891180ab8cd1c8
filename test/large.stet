// Lays out forms far larger than any screen's, and prints how long that takes.

import reflow { Field, Font, Input, Passage, Section, Style, Word, lay_out }

const field_count = 20_000

data WrongLayout { what: Text }

fn text(words: Str) -> Passage {
  Font { line_height: 20, baseline: 15 }.measure(words, part => 7 * part.size)
}

fn numbered_field(number: Int) -> Field {
  Field {
    id: "{number}",
    label: text(
      if number % 5 == 0 { "A label that is much longer than most" } else { "Label {number}" }
    ),
    input: Input { width: 60 + number % 90, height: 30, baseline: 20, stretches: number % 3 == 0 },
    help: text(if number % 4 == 0 { "Some help that may have to be wrapped" } else { "" }),
  }
}

fn try_form(name: Str, sections: [Section], style: Style = Style {}) {
  for width in [0, 200, 900, 0x7fff_ffff] {
    start = Clock.monotonic()
    var layout = lay_out(sections, width, style)
    laid_out = Clock.monotonic()
    for number in 0..100 {
      layout.show_error("{number}", text("This field is required"))
    }

    Console.print(
      "{name} at {width}: {laid_out - start}, and 100 errors {Clock.monotonic() - laid_out}"
    )

    fields = layout.fields()
    if fields.size != field_count { fail WrongLayout { what: "{name} lost a field" } }
    for number, field in fields {
      if field.id != "{number}" or field.input.right() > width {
        fail WrongLayout { what: "{name} misplaced field {number}" }
      }
    }
  }
}

// Only the last section has the widest column.
fn try_lining_up(fields: [Field]) {
  var sections = fields.map(field => Section { groups: [[field]] })
  sections[field_count - 1].groups[0][0].label = text("word ".repeat(20))
  style = Style { line_up_sections: true }
  try_form("lined-up sections", sections, style)

  // This leaves just the 200 that the fields with help need.
  if lay_out(sections, 905, style).fields().any(field => field.input.x != 705) {
    fail WrongLayout { what: "a section wasn't lined up" }
  }
}

// Each section has a different column, and no room for a wider one.
fn try_ragged_sections() {
  width = field_count + 112
  sections = List.filled_by(field_count, number => {
    label = Passage { words: [Word { text: "Label", width: number + 1 }] }
    input = Input { width: width - number - 13, height: 30, baseline: 20 }
    Section { groups: [[Field { id: "{number}", label, input }]] }
  })

  start = Clock.monotonic()
  layout = lay_out(sections, width, Style { line_up_sections: true })
  Console.print("ragged sections: {Clock.monotonic() - start}")

  for number, field in layout.fields() {
    if field.input.x != number + 13 {
      fail WrongLayout { what: "section {number} didn't keep its column" }
    }
  }
}

fn try_long_text() {
  essay = text("word ".repeat(100_000))
  field = Field { ..numbered_field(0), label: essay, caption: essay, help: essay }
  var layout = lay_out([Section { title: essay, groups: [[field]] }], 200)
  layout.show_error("0", essay)

  placed = layout.fields()[0]
  for block in [layout.sections[0].title, placed.label, placed.caption, placed.help, placed.error] {
    if block.lines.sum(line => line.text.count("word")) != 100_000 {
      fail WrongLayout { what: "a long text lost some of its words" }
    }
  }
}

// French sets a colon off by a space, so all of this is one word.
fn try_long_gap() {
  title = text("Adresse{" ".repeat(1_000_000)}:")
  start = Clock.monotonic()
  layout = lay_out([Section { title, groups: [] }], 200)
  Console.print("a long gap: {Clock.monotonic() - start}")

  if layout.sections[0].title.lines.map(line => line.text) != ["Adresse", ":"] {
    fail WrongLayout { what: "a long gap wasn't left out at its break" }
  }
}

// Invisible characters wait for a letter, or join many emoji into one.
fn try_invisible_text() {
  for piece in [" \u{200e}", "\u{200e}\u{301}", "💻\u{200d}"] {
    start = Clock.monotonic()
    words = text("a{piece.repeat(200_000)}b").words
    Console.print("invisible characters: {Clock.monotonic() - start}")

    if words.map(word => word.text).join("") != "a{piece.trim().repeat(200_000)}b" {
      fail WrongLayout { what: "an invisible character was lost" }
    }
  }
}

fn main() {
  fields = List.filled_by(field_count, numbered_field)
  try_form("one group", [Section { groups: [fields] }])
  try_form("pairs", [Section { groups: fields.chunks(2).map(pair => copy pair) }])
  try_form("many sections", fields.map(field => Section { groups: [[field]] }))

  var essay = copy fields
  essay[0].label = text("word ".repeat(100_000))
  try_form("a long label", [Section { groups: [essay] }])

  help = text("Write to accounts.payable@northwind.example.com")
  try_form("long words", [Section { groups: [fields.map(field => Field { ..field, help })] }])

  var choices = fields.map(field => Field { ..field, caption: text("Choice {field.id}") })
  try_form("one list", [Section { groups: [choices] }])

  // Only its last field shows that this group isn't a list.
  choices[field_count - 1].caption = text("")
  try_form("nearly a list", [Section { groups: [choices] }])

  try_lining_up(fields)
  try_ragged_sections()
  try_long_text()
  try_long_gap()
  try_invisible_text()
}
