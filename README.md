# reflow
reflow is a Stet package that lays out settings screens and entry forms, so that they survive narrow windows and long translations. You list sections of fields, and it gives you back rectangles for their labels, inputs and messages, with the baselines aligned. It draws nothing itself, so it suits a canvas, a native window or a terminal.

Here is one form in a wide window and in a narrow one.

    Name            ____________________________________________        Name
                                                                        ________________________
    City            _________________  Postal code  ________
                                                    ! Enter five        City
                                                    digits.             ________________________
    Instructions    ____________________________________________
    for the driver  ____________________________________________        Postal code
                                                                        ________

## Laying out a form
Add this folder to your project with `stet add DIR forms/reflow`, where DIR is the folder's path. Laying out a form then takes four steps.

1. Measure each piece of text with your own font. That gives a `Passage`, which can be wrapped to any width.
2. Declare your fields in sections. Put those that belong together, such as a city and its postal code, in one group. Only fields of one group share a row.
3. Call `lay_out` with the width that you have.
4. Draw each input in its rectangle, and each line of text on its baseline.

This program lays out an address, shows an error on one field, and prints what you would draw.

```stet
import forms/reflow { Block, Field, Font, Input, Passage, Section }

// Ask your own font for the widths. Here every character is 8 pixels wide.
fn text(words: Str) -> Passage {
  Font { line_height: 18, baseline: 14 }.measure(words, part => 8 * part.char_count())
}

fn field(id: Str, label: Str, width: reflow.Length) -> Field {
  Field { id, label: text(label), input: Input { width, height: 28, baseline: 19 } }
}

fn main() {
  address = Section {
    title: text("Address"),
    groups: [
      [field("street", "Street", 300)],
      [field("city", "City", 160), field("code", "Postal code", 80)],
    ],
  }

  var layout = reflow.lay_out([address], 480)
  layout.show_error("code", text("Enter five digits."))

  for section in layout.sections {
    draw_text(section.title)
    for placed in section.fields() {
      Console.print("input {placed.id} at {placed.input.x}, {placed.input.y}")
      for block in [placed.label, placed.caption, placed.help, placed.error] { draw_text(block) }
    }
  }
}

fn draw_text(block: Block) {
  for at, line in block.lines {
    Console.print("text \"{line.text}\" at {block.rect.x}, on baseline {block.baseline(at)}")
  }
}
```

It prints this:

```text
text "Address" at 0, on baseline 14
input street at 60, 30
text "Street" at 0, on baseline 49
input city at 60, 70
text "City" at 0, on baseline 89
input code at 336, 70
text "Postal code" at 236, on baseline 89
text "Enter five digits." at 336, on baseline 116
```

The first inputs both start at x = 60, and the city shares its row with the postal code. When the window's width changes, call `lay_out` again and show the errors again. You can reuse the measured text.

| Call | What it does |
|-|-|
| `font.measure(text, width_of)` | It finds where the text may wrap, and returns a `Passage`. |
| `lay_out(sections, width, style)` | It returns a `Layout`, and fails only if two fields have the same id. You may leave out the `Style`, whose defaults suit pixels. |
| `layout.show_error(id, message)`, `layout.hide_error(id)` | They change one field's error, and fail if no field has that id. |
| `layout.sections` | Each section has a `title`, its `rows`, and `labels`, which is `:beside(column)` or `:above`. |
| `layout.height()` | It says how tall the form is. |
| `layout.fields()`, `layout.field(id)` | They return every field in reading order, or just one. |
| `layout.find(id)` | It says which section and row a field is in. |
| `layout.mirror(rect)` | It says where to draw a rectangle in a right-to-left language. Align lines of text with its right edge. |
| `block.overflows()` | It says whether a letter, or a `Word` that has no `letters`, is too wide for its rectangle. |

A `Field` may also have `help` and a `caption`, and an `Input` may say `stretches: true` to fill its row. Lengths are whole numbers below 2^31, in any unit. For fractions of a pixel, use a unit such as 1/64 of one. Round the widths of text up, since a line's width is the sum of its pieces'. src/form.stet describes each setting of `Style`.

If your toolkit measures words for you, build a `Passage` from a `Font` and `Word`s instead. A word's `letters`, if it has any, have to spell it. Ordinary spaces that start a line's first word are its indent. Without them, the word is as wide as its `unindented_width` if you give one, and otherwise as wide as its other letters.

The program in demo/ draws a form with a check box, a list and lined-up sections in the terminal, in English or German:

    stet build demo/main.stet -o tmp/demo
    tmp/demo 64 en
    tmp/demo 40 de

## Check boxes, switches and lists
Give a field a `caption`, which is text that follows its input. That makes it a *choice*. Its label is usually empty. A group of nothing but choices is a *list*, and the first one's label can name it. The code from here on builds on the program above.

    Delivery  ( ) Standard      ( ) Express       ( ) Collect in store

              [ ] I agree to the terms of service and the privacy
                  policy

```stet
fn choice(id: Str, caption: Str, label: Str = "") -> Field {
  input = Input { width: 18, height: 18, baseline: 14 }
  Field { id, label: text(label), input, caption: text(caption) }
}

fn options() -> Section {
  Section {
    groups: [
      [
        choice("standard", "Standard", label: "Delivery"),
        choice("express", "Express"),
        choice("collect", "Collect in store"),
      ],
      [choice("terms", "I agree to the terms of service and the privacy policy")],
    ],
  }
}
```

Draw `placed.caption` as you do a label. It starts `caption_gap` after the input, on its baseline, and the help and error start at its left edge. It never widens the label column, and a choice's input never stretches. A list has either one row, or a row for each choice.

A choice shares a row only if its caption needn't wrap. Alone, it asks for `min_caption_width` at most, or for its longest word if that's wider. If even the whole form has no room for the input, the gap and `min_error_width`, the caption and messages drop below the input.

## Lining up sections
Each section has its own label column, so a form with several may have a ragged edge. For one edge down the whole form, turn on `line_up_sections`:

```stet
fn lay_out_lined_up(sections: [Section], width: reflow.Length) -> reflow.Layout {
  reflow.lay_out(sections, width, reflow.Style { line_up_sections: true })
}
```

    Off                               On

    Name    ______________________    Name           _______________
    Street  ______________________    Street         _______________

    Email address  _______________    Email address  _______________

The widest of the columns that the sections would have had then goes to each one that has room for it. The others line up among themselves in the same way, and so on, whatever their order. Labels wrap in the new width, the rest of each row moves right, and inputs that stretch give up the difference. Titles stay at the left edge. Lining up never changes which sections have their labels beside, or which fields share a row. But it leaves rows less width to spare, so it may cut a word of help or of an error that would have been whole.

A section has room for a column if all of its rows fit next to it, counting the room that's kept for captions, help and errors. If it's a row of check boxes that holds one back, a smaller `min_error_width` often makes room.

A section takes no part if its labels are above, or if its column has no width, as when it has only check boxes with empty labels.

## How it chooses
Each section chooses by itself, and takes the first of these three arrangements that fits. A row *fits* if it has room for its labels and inputs, and also the room that the style keeps for captions, help and errors.

1. The labels go beside, in a column that suits each group's first label, if every group then fits in one row.
2. The labels go beside, in a column that suits all of them, if every field would fit next to it in a row of its own. Groups are split only where they don't fit, so one may still stay whole.
3. The labels go above, and groups again share rows where they fit.

A column *suits* some labels if it's at least their *typical* width, and the longer ones wrap between words to at most `max_label_lines`, which is three by default. The typical width is the one that fits two thirds of the labels, or the shorter of two, and empty labels don't count. A label is an *outlier* if it's wider than `short_label_width`, and more than half as wide again as the typical width. So a lone label never is.

The rows are chosen with the narrowest column that suits the labels. The column then grows, as far as those rows leave room, to unwrap each of those labels that isn't an outlier, and toward `short_label_width` if one is. If a label in the column still wraps and isn't an outlier, the column grows just enough for it to take as few lines as the rows allow. Sections are lined up after that, if you ask.

A row's spare width goes first to any help with a word that would be cut, such as an e-mail address, and then to the inputs that stretch, or else to the last field's caption and messages.

An error's room is fixed before it shows, so a long word in an error may be cut, even in a wide window. `min_error_width` is the setting for that: make it as wide as the longest word in your errors.

## Quotation marks
French sets a quotation mark off by a space, and the mark should still stay with its word. But «, ‹ and “ close a quotation in German. So `font.measure` takes one that has a space after it to open a quotation if it starts its line of the text, or follows any kind of space, an apostrophe, an opening bracket or a slash. A « or ‹ also does where a line may break just before it, as after a Chinese letter.

That rule doesn't know the language. A closing mark in one of those places, as in `„Hans’“ oder`, is kept with the next word, and a zero-width space after it lets the line break there. An opening mark anywhere else, as in `Note:« oui »`, may end a line, unless its space is a no-break one.

## Limits
- Text may stick out while `overflows()` is false, if it's wider than the sum of its pieces. So count any spacing after every letter.
- A line may break after a full-width currency sign, inside a full-width number, beside "＜" or "＞", before a lone "*", and after a leading hyphen that follows a no-break space, a bracket or a slash.
- No line breaks at a hyphen before a digit, and a word may be cut because of the spaced marks after it, as in "Champ indispensable !".

## What's proved
Stet's prover has checked these promises for every form, width and style, in calls that return. Five of them matter most.

1. **The fields read in the order that you declared them.** None is lost or repeated. Every part of a field is to the right of all the earlier fields in its row, and below all those in earlier rows and sections.
2. **The inputs line up.** In a section whose labels are beside, the first input of every row starts at exactly the same position.
3. **An error moves only what lies below it.** Showing one never changes a section's column, or which fields share a row.
4. **No input is squeezed.** Each has its declared height, and at least its expected width, unless the whole form is narrower than that.
5. **No two rectangles of the fields overlap,** and they all lie inside the form.

The rest of this section gives the details. The promises are stated in proved.stet, and beside the code in src/.

**Fields and their positions**
- `lay_out` fails exactly when two fields have the same id, and names that id. `field` and `find` find a field by its id whenever there is one.
- A section's rows hold its own declared fields, and `fields` lists them all in the declared order. `height` is where the last section ends.
- Help and errors have the room that the style keeps for them, unless the whole form is narrower than that. A choice's help may also have less, if that's all the form leaves after the input and the caption gap.
- `mirror` puts a rectangle as far from the right edge as it was from the left, and changes nothing else.
- The inputs in a row share a baseline, and so does the first line of each label that's beside them. Labels above a row share a baseline of their own.

**Choices**
- A caption starts one caption gap after its input, and its first line is on the input's baseline. If the whole form is too narrow for the input, that gap and an error's room, it's just below the input instead, with the form's whole width.
- Help and errors start at the caption's left edge, below both the input and the caption. A choice's input never stretches.
- A caption never wraps in a shared row. Alone, it has at least the room that it asks for, or else all that's left of the form.
- A word of a caption is cut only if it's wider than the caption's room, which never happens while labels are beside.

**Text**
- Each title, label, caption and help text shows every word of its `Passage`, once and in order, in its font. No line runs on past one of the passage's own line breaks, and a line's width is the sum of its pieces'. Nothing is lost but an indent, and the ordinary spaces where a word is cut.
- In help and captions, an indent is dropped exactly when its word doesn't fit after it. The word is then cut only if it's too wide on its own.
- A word of help is cut only if it's wider than the help's room. That room holds the help's longest word if the row has that much to spare, after the earlier fields have taken theirs. Lining up sections leaves less to spare, so it may cut a word that was whole.
- A block's rectangle is exactly as tall as its lines, and `block.baseline` puts each line inside it, below the one before.
- The rectangle is wide enough for its lines, unless a letter, or a `Word` that has no `letters`, is wider than the room. For a title or a label above, that room is the whole form. A label that's beside its input always fits.

**Arrangement**
- A column suits the labels that it's chosen for. It holds each of their words, none of them wraps to more than `max_label_lines`, and two thirds don't wrap at all, or one if there are exactly two. Empty labels don't count.
- If every group fits in one row next to a column that suits the groups' first labels, the labels are beside and each group has one row.
- Otherwise the column is chosen for all of the section's labels, even those in the middle of a row. Labels go above only if no such column leaves room for each field in a row of its own.
- With labels beside, each row has as many of its group's fields as fit next to the narrowest column that suits the labels. But a list that doesn't fit in one row has a row for each choice.
- While the labels stay beside, a wider window never gives a group more rows.
- A label wraps only if it's wider than the column, or when it's above, than the form. One that's beside its input takes at most `max_label_lines`, unless its own line breaks make more.
- Unless it's an outlier, a label in the column takes no more lines than it would in any other column that its section's rows fit next to, lined up or not.
- A label's width here includes room for each of its soft hyphens to show. So if a hyphen is wider than the text after it, the label may wrap where it would just have fitted.

**Lining up sections**
- Turning the setting on never makes a column narrower, and never changes which fields share a row, or which sections have their labels beside.
- A section whose column has some width ends up with a column that some section has both with the setting off and with it on, and with that section's position for its first inputs. All of its rows fit next to it. Any other section keeps its empty column, or its labels above.
- If two lined-up sections have columns of some width, the one with the narrower column has no room for the other's.
- With it off, a section has the column and the rows that it would have in a form of its own.

**Errors**
- A new layout has no errors. `show_error` shows the whole message, as under Text, below the field's input and help and at the left edge of its caption, or of its input if it has none. `hide_error` takes it away.
- They fail exactly when no field has that id, and then name it and change nothing.
- They change only that field's error, and move the later rows and sections vertically, all by as much as its row grew or shrank. Whatever moves ends up below the error.

## What's only tested
The proofs start from measured words, so `font.measure` is only tested, by examples and on generated text. Those tests check that it keeps all the text, and finds the right places to break, apart from the limits above. They check which letters of a word are ordinary spaces, and that no line starts or ends with one at a cut. They also check that invisible joiners, selectors and direction marks don't change where text wraps, if your font gives them no width.

tests/model.tests compares generated forms with a slow, plain model. That's what checks:
- which of the suitable columns is chosen, such as that it's no wider than its labels call for;
- which fields share a row when labels are above, in a list too;
- that each line holds as many words as fit;
- where labels and help sit within their fields, and the gaps between fields, rows and sections;
- that a row ends where its lowest label, input, caption or message does, with no blank space below;
- that help takes no more width than it lacks, and how inputs stretch.

Other tests check that a word of a title, a label or an error is cut, or loses its indent, only when it has to, and that hiding every error gives back the first layout. They also check that a section that takes no part in lining up has the same rectangles, apart from moving up or down.

test/large.stet lays out forms of 20,000 fields or lined-up sections, which take a few tenths of a second at most, and texts of 100,000 words. test/readme.sh runs the code on this page, and compares what it prints.

Overflow and indexes are checked at run time where they aren't proved, as are the range of a length, that a baseline lies within its line or input, and that a word's `letters` spell it. A value that breaks one of those rules panics where it's built.

## Changing it
reflow.stet lists all that a caller can use, and NOTES.md has the rules that a change has to keep. A form passes through these files in src/.

| Step | Files |
|-|-|
| Text is measured. | passage, breaks, punctuation, invisible |
| Each section's column and rows are chosen. | arrangement, column, packing, growing, room |
| Sections are lined up. | lining_up |
| Everything is placed. | layout, section, row, cells, block |

A file's code comes first, and the terms that its claims use come after. The tests in tests/ are filed by subject, and share the helpers in src/helpers.tests. Run `stet test --scripts` as you work, and `stet prove` before you finish.
