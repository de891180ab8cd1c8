# reflow
Lays out forms that survive narrow windows and long translations. You list sections of fields, and get back rectangles for their labels, inputs and messages, with the baselines aligned. It draws nothing itself, so it suits a canvas, a native window or a terminal.

    Name            ____________________________________________        Name
                                                                        ________________________
    City            _________________  Postal code  ________
                                                    ! Enter five        City
                                                    digits.             ________________________
    Instructions    ____________________________________________
    for the driver  ____________________________________________        Postal code
                                                                        ________

## Using it
Add this folder to your project with `stet add DIR forms/reflow`.

```stet
import forms/reflow { Field, Font, Input, Passage, Section }

// Ask your own font for the widths. Here every character is 8 pixels wide.
fn text(words: Str) -> Passage {
  Font { line_height: 18, baseline: 14 }.measure(words, part => 8 * part.char_count())
}

fn field(id: Str, label: Str, width: reflow.Length) -> Field {
  Field { id, label: text(label), input: Input { width, height: 28, baseline: 19 } }
}

fn main() {
  address = Section {
    title: text("Address"),
    groups: [
      [field("street", "Street", 300)],
      [field("city", "City", 160), field("code", "Postal code", 80)],
    ],
  }

  var layout = reflow.lay_out([address], 480)
  layout.show_error("code", text("Enter five digits."))

  for placed in layout.fields() {
    Console.print("{placed.id}: input at {placed.input.x}, {placed.input.y}")
    for block in [placed.label, placed.caption, placed.help, placed.error] {
      for at, line in block.lines {
        Console.print("  \"{line.text}\" at {block.rect.x}, on baseline {block.baseline(at)}")
      }
    }
  }
}
```

When the window's width changes, call `lay_out` again and show the errors again. The measured text can be reused.

| Call | What it does |
|-|-|
| `font.measure(text, width_of)` | Makes a `Passage`. If your toolkit measures words for you, build one from a `Font` and `Word`s instead. A word's `letters`, if it has any, have to spell it, and ordinary spaces that start a line's first word are its indent. |
| `lay_out(sections, width, style)` | Returns a `Layout`, and fails only if two fields have the same id. `Style` is optional, and its defaults suit pixels. |
| `layout.show_error(id, message)`, `layout.hide_error(id)` | Change one field's error. They fail if no field has that id. |
| `layout.sections`, `layout.height()` | Each section has a `title`, its `rows`, and `labels`, which is `:beside(column)` or `:above`. |
| `layout.fields()`, `layout.field(id)`, `layout.find(id)` | Every field in reading order, one field, or which section and row it's in. |
| `layout.mirror(rect)` | Where to draw a rectangle in a right-to-left language. Align lines of text with its right edge. |
| `block.overflows()` | Whether a letter, or a `Word` that has no `letters`, is too wide for its rectangle. |

A `Field` may also have `help` and a `caption`, and an `Input` may say `stretches: true` to fill its row. Lengths are whole numbers below 2^31, in any unit. For fractions of a pixel, use a unit such as 1/64 of one. Round the widths of text up, since a line's width is the sum of its pieces'. src/form.stet describes each setting of `Style`.

demo/ draws a form with a check box, a list and lined-up sections in the terminal, in English or German:

    stet build demo/main.stet -o tmp/demo
    tmp/demo 64 en
    tmp/demo 40 de

## Check boxes, switches and lists
Give a field a `caption`, which is text that follows its input. That makes it a *choice*. Its label is usually empty. A group of nothing but choices is a *list*, and the first one's label can name it.

    Delivery  ( ) Standard      ( ) Express       ( ) Collect in store

              [ ] I agree to the terms of service and the privacy
                  policy

```stet
fn choice(id: Str, caption: Str, label: Str = "") -> Field {
  input = Input { width: 18, height: 18, baseline: 14 }
  Field { id, label: text(label), input, caption: text(caption) }
}

fn options() -> Section {
  Section {
    groups: [
      [
        choice("standard", "Standard", label: "Delivery"),
        choice("express", "Express"),
        choice("collect", "Collect in store"),
      ],
      [choice("terms", "I agree to the terms of service and the privacy policy")],
    ],
  }
}
```

Draw `placed.caption` as you do a label. It starts `caption_gap` after the input, on its baseline, and the help and error start at its left edge. It never widens the label column, and a choice's input never stretches. A list has either one row, or a row for each choice.

A choice shares a row only if its caption needn't wrap. Alone, it asks for `min_caption_width` at most, or for its longest word if that's wider. If even the whole form has no room for the input, the gap and `min_error_width`, the caption and messages drop below the input.

## Lining up sections
Each section has its own label column, so a form with several may have a ragged edge. For one edge down the whole form, turn on `line_up_sections`:

```stet
fn lay_out_lined_up(sections: [Section], width: reflow.Length) -> reflow.Layout {
  reflow.lay_out(sections, width, reflow.Style { line_up_sections: true })
}
```

    Off                               On

    Name    ______________________    Name           _______________
    Street  ______________________    Street         _______________

    Email address  _______________    Email address  _______________

The widest of the columns that the sections would have had then goes to each one that has room for it. The others line up among themselves in the same way, and so on, whatever their order. Labels wrap in the new width, the rest of each row moves right, and inputs that stretch give up the difference. Titles stay at the left edge. It never changes which sections have their labels beside, or which fields share a row.

A section has room for a column if all of its rows fit next to it, counting the room that's kept for captions, help and errors. If it's a row of check boxes that holds one back, a smaller `min_error_width` often makes room.

A section takes no part if its labels are above, or if its column has no width, as when it has only check boxes with empty labels.

## How it chooses
Each section takes the first of these that squeezes no input and leaves room for its caption and messages.

1. Labels beside, with each group in one row.
2. Labels beside, with groups split where they don't fit.
3. Labels above, with groups again sharing rows where they fit.

The label column fits at least two thirds of the labels without wrapping, or the shorter of two. The others may wrap between words, to at most three lines by default. The rows are chosen with the narrowest such column. It then grows, as far as those rows leave room, to unwrap each label that isn't an outlier, and to `short_label_width` if one is. If a label in it that isn't an outlier still wraps, it grows just enough for that label to take as few lines as the rows allow. Sections are lined up after that, if you ask.

A row's spare width goes first to any help with a word that would be cut, such as an e-mail address, and then to the inputs that stretch, or else to the last field's caption and messages.

An error's room is fixed before it shows, so a long word in an error may be cut, even in a wide window. `min_error_width` is the setting for that: make it as wide as the longest word in your errors.

## Quotation marks
French sets a quotation mark off by a space, and the mark should still stay with its word. But «, ‹ and “ close a quotation in German. So `font.measure` takes one that has a space after it to open a quotation if it starts its line of the text, or follows any kind of space, an apostrophe, an opening bracket or a slash. A « or ‹ also does where a line may break just before it, as after a Chinese letter.

That rule doesn't know the language. A closing mark in one of those places, as in `„Hans’“ oder`, is kept with the next word, and a zero-width space after it lets the line break there. An opening mark anywhere else, as in `Note:« oui »`, may end a line, unless its space is a no-break one.

## What's proved
These hold for every form, width and style, in calls that return. A row *fits* if it has room for its labels and inputs, and also the room that the style keeps for captions, help and errors.

**Order and position**
- `lay_out` fails exactly when two fields have the same id, and names that id. `field` and `find` find a field by its id whenever there is one.
- A section's rows hold the declared fields in the declared order, and `fields` lists them all in that order. Every part of a field is to the right of all the earlier fields in its row, and below all those in earlier rows and sections.
- In a section whose labels are beside, the first input of every row starts at exactly the same position.
- An input has its declared height, and at least its expected width, unless the whole form is narrower than that.
- Help and errors have the room that the style keeps for them, unless the whole form is narrower than that. A choice's help may also have less, if that's all the form leaves after the input and the caption gap.
- A field's rectangles, including its caption's, don't overlap each other or another field's, and they all lie inside the form. `height` is where the last section ends.
- `mirror` puts a rectangle as far from the right edge as it was from the left, and changes nothing else.
- The inputs in a row share a baseline, and so does the first line of each label that's beside them. Labels above a row share a baseline of their own.

**Choices**
- A caption starts one caption gap after its input, and its first line is on the input's baseline. If the whole form is too narrow for the input, that gap and an error's room, it's just below the input instead, with the form's whole width.
- Help and errors start at the caption's left edge, below both the input and the caption. A choice's input never stretches.
- A caption never wraps in a shared row. Alone, it has at least the room that it asks for, or else all that's left of the form.
- A word of a caption is cut only if it's wider than the caption's room, which never happens while labels are beside.

**Text**
- Each title, label, caption and help text shows every word of its `Passage`, once and in order, in its font. No line runs on past one of the passage's own line breaks, and a line's width is the sum of its pieces'. Nothing is lost but an indent, and the ordinary spaces where a word is cut.
- In help and captions, an indent is dropped exactly when its word doesn't fit after it. The word is then cut only if it's too wide on its own.
- A word of help is cut only if it's wider than the help's room. That room holds the help's longest word if the row has that much to spare, after the earlier fields have taken theirs. Lining up sections leaves less to spare, so it may cut a word that was whole.
- A block's rectangle is exactly as tall as its lines, and `block.baseline` puts each line inside it, below the one before.
- The rectangle is wide enough for its lines, unless a letter, or a `Word` that has no `letters`, is wider than the room. For a title or a label above, that room is the whole form. A label that's beside its input always fits.

**Arrangement**
- A column suits the labels that it's chosen for. It holds each of their words, none of them wraps to more than `max_label_lines`, and two thirds don't wrap at all, or one if there are exactly two. Empty labels don't count.
- If every group fits in one row next to a column that suits the groups' first labels, the labels are beside and each group has one row.
- Otherwise the column is chosen for all of the section's labels, even those in the middle of a row. Labels go above only if no such column leaves room for each field in a row of its own.
- With labels beside, each row has as many of its group's fields as fit next to the narrowest column that suits the labels. But a list that doesn't fit in one row has a row for each choice.
- While the labels stay beside, a wider window never gives a group more rows.
- A label wraps only if it's wider than the column, or when it's above, than the form. One that's beside its input takes at most `max_label_lines`, unless its own line breaks make more.
- Unless it's an outlier, a label in the column takes no more lines than it would in any other column that its section's rows fit next to, lined up or not.
- A label's width here includes room for each of its soft hyphens to show. So if a hyphen is wider than the text after it, the label may wrap where it would just have fitted.

**Lining up sections**
- Turning the setting on never makes a column narrower, and never changes which fields share a row, or which sections have their labels beside.
- A section whose column has some width ends up with a column that some section has both with the setting off and with it on, and with that section's position for its first inputs. All of its rows fit next to it. Any other section keeps its empty column, or its labels above.
- If two lined-up sections have columns of some width, the one with the narrower column has no room for the other's.
- With it off, a section has the column and the rows that it would have in a form of its own.

**Errors**
- A new layout has no errors. `show_error` shows the whole message, as under Text, below the field's input and help and at the left edge of its caption, or of its input if it has none. `hide_error` takes it away.
- They fail exactly when no field has that id, and then name it and change nothing.
- They change only that field's error, and move the later rows and sections vertically, all by as much as its row grew or shrank. Whatever moves ends up below the error.

## What's only tested
The proofs start from measured words. That `font.measure` keeps all the text and finds the right places to break is tested by examples and on generated text. So is which letters of a word are ordinary spaces, and that no line starts or ends with one at a cut. So is that invisible joiners, selectors and direction marks don't change where text wraps, if your font gives them no width. Two wrong breaks in REVIEWS.md are still there: after a full-width currency sign, and after a leading hyphen that follows a no-break space.

tests/model.tests compares generated forms with a slow, plain model. That's what checks:
- which of the suitable columns is chosen, such as that it's no wider than its labels call for;
- which fields share a row when labels are above, in a list too;
- that each line holds as many words as fit;
- where labels and help sit within their fields, and the gaps between fields, rows and sections;
- that a row ends where its lowest label, input, caption or message does, with no blank space below;
- that help takes no more width than it lacks, and how inputs stretch.

Other tests check that a word of a title, a label or an error is cut, or loses its indent, only when it has to, and that hiding every error gives back the first layout. They also check that a section that takes no part in lining up has the same rectangles, apart from moving up or down.

test/large.stet lays out forms of 20,000 fields or lined-up sections, which take a few tenths of a second at most, and texts of 100,000 words.

Overflow and indexes are checked at run time where they aren't proved, as are the range of a length, that a baseline lies within its line or input, and that a word's `letters` spell it. A value that breaks one of those rules panics where it's built.
