# reflow
Lays out forms that survive narrow windows and long translations. You list sections of fields, and get back rectangles for their labels, inputs and messages, with the baselines aligned. It draws nothing itself, so it suits a canvas, a native window or a terminal.

    Name          ______________________________________________        Name
                                                                        ________________________
    City          ___________________  Postal code  ________
                                                    ! Enter five        City
                                                    digits.             ________________________
    Instructions  ______________________________________________
    for the       ______________________________________________        Postal code
    driver                                                              ________

## Using it
Add this folder to your project with `stet add DIR forms/reflow`.

```stet
import forms/reflow { Field, Font, Input, Passage, Section }

// Ask your own font for the widths. Here every character is 8 pixels wide.
fn text(words: Str) -> Passage {
  Font { line_height: 18, baseline: 14 }.measure(words, part => 8 * part.char_count())
}

fn field(id: Str, label: Str, width: reflow.Length) -> Field {
  Field { id, label: text(label), input: Input { width, height: 28, baseline: 19 } }
}

fn main() {
  address = Section {
    title: text("Address"),
    groups: [
      [field("street", "Street", 300)],
      [field("city", "City", 160), field("code", "Postal code", 80)],
    ],
  }

  var layout = reflow.lay_out([address], 480)
  layout.show_error("code", text("Enter five digits."))

  for placed in layout.fields() {
    Console.print("{placed.id}: input at {placed.input.x}, {placed.input.y}")
    for block in [placed.label, placed.help, placed.error] {
      for at, line in block.lines {
        Console.print("  \"{line.text}\" at {block.rect.x}, on baseline {block.baseline(at)}")
      }
    }
  }
}
```

When the window's width changes, call `lay_out` again and show the errors again. The measured text can be reused.

| Call | What it does |
|-|-|
| `font.measure(text, width_of)` | Makes a `Passage`. If your toolkit measures words for you, build one from `Word`s instead. |
| `lay_out(sections, width, style)` | Returns a `Layout`, and fails only if two fields have the same id. `Style` is optional, and its defaults suit pixels. |
| `layout.show_error(id, message)`, `layout.hide_error(id)` | Change one field's error. They fail if no field has that id. |
| `layout.sections`, `layout.height()` | Each section has a `title`, its `rows`, and `labels`, which is `:beside(column)` or `:above`. |
| `layout.fields()`, `layout.field(id)`, `layout.find(id)` | Every field in reading order, one field, or which section and row it's in. |
| `layout.mirror(rect)` | Where to draw a rectangle in a right-to-left language. Align lines of text with its right edge. |
| `block.overflows()` | Whether a letter, or a `Word` that has no `letters`, is too wide for its rectangle. |

A `Field` may also have `help`, and an `Input` may say `stretches: true` to fill its row. Lengths are whole numbers below 2^31, in any unit. For fractions of a pixel, use a unit such as 1/64 of one. src/form.stet describes each setting of `Style`.

demo/ draws a form in the terminal, in English or German:

    stet build demo/main.stet -o tmp/demo
    tmp/demo 64 en
    tmp/demo 40 de

## How it chooses
Each section takes the first of these that squeezes no input and leaves room for its messages.

1. Labels beside, with each group in one row.
2. Labels beside, with groups split where they don't fit.
3. Labels above, with groups again sharing rows where they fit.

The label column fits at least two thirds of the labels without wrapping, and grows for the others while there's room, unless they're outliers. Those wrap between words, to at most three lines by default.

## What's proved
These hold for every layout, whichever errors show, in calls that return.
- Only repeated ids make `lay_out` fail, and only an unknown id makes `show_error` fail, which then changes nothing.
- A section's rows hold the declared fields in the declared order. Every part of a field is to the right of all the earlier fields in its row, and below all those in earlier rows and sections.
- In a section whose labels are beside, the first input of every row starts at exactly the same position.
- Showing an error changes only that field's error, and moves the later rows and sections vertically, all by as much as its row grew. Whatever moves ends up below the error.
- An input has its declared height, and at least its expected width, unless the whole form is narrower than that.
- A field's rectangles don't overlap each other or another field's, and they all lie inside the form.
- The inputs in a row share a baseline, and so does the first line of each label that's beside them.

The rest is only tested, by examples and on generated forms: which of the three arrangements is chosen, the column's width, which fields share a row, the gaps and stretching, that a block holds the right text and loses none of it, that a row grows no more than it has to and shrinks back when its error is hidden, `fields`, `field` and `mirror`. Overflow and indexes are checked at run time where they aren't proved, as are the range of a length and that a baseline lies within its line or input.

test/large.stet lays out forms of 20,000 fields, which take about a tenth of a second each.
