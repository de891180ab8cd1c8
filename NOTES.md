# Notes

## Open questions about the spec
- **May short fields share a row when no group joins them?** The spec doesn't say. Here they don't, since unrelated fields side by side are easy to skip. A caller who wants that can put them in one group.
- **Is the label column shared between sections?** The spec only promises alignment within a section, so each section has its own column.
- **Once one group has to be split, should the others stay whole before the column grows?** Here the column grows first, to unwrap a label. So a window that gets one unit wider can split city from postal code, until it's wider still. The alternative is to leave that label wrapped, as happens while all groups are whole.
- **Should help and errors get more room before one of their words is split?** Here only the last field of a row, or one that stretches, gets its spare width. So an e-mail address in the first field's help is split at `min_help_width`, even in a wide window. The alternative is to keep room for the help's longest word, which would split groups and move labels above sooner.
- **Should a long label wrap in a section of only one or two?** Here it's never an outlier, so it widens the column or moves the labels above. The alternative is a widest column in `Style`.

## Rules that must always hold
1. I read the fields in the order that I declared them, and none is lost or repeated.
2. Within a section, labels beside their fields leave the first inputs starting at exactly the same position.
3. Showing an error moves only what lies below it, and never changes the section's arrangement.
4. My inputs aren't squeezed: each gets the width that I expect, unless the whole form is narrower than that.
5. Nothing overlaps, and nothing sticks out of the form. Text stays inside its rectangle, unless a piece that can't be split is wider than its room.
6. The inputs in a row, and the labels beside them, sit on one baseline. Labels above a row share one of their own.
7. Wrapping loses none of my text, and an error that I show appears in full.
8. My labels go above only when they have to.
9. A label that's beside its input wraps to no more lines than my style allows.

## Other rules
- A label is an outlier if it's wider than `short_label_width`, and more than half as wide again as the width that fits two thirds of the labels. So with only one or two labels, none is wrapped. Empty labels don't count.
- The column never splits a word. If the longest word doesn't fit beside the inputs, the labels go above.
- While groups are whole, the column is chosen for the first label of each. Once one is split, it's chosen for all of the section's labels.
- A label in the middle of a row is never wrapped. Its field moves to the next row instead.
- Every field keeps room for its help and for an error (`min_help_width`, `min_error_width`), so narrow inputs that share a row may stand apart, and a lack of that room also moves labels above.
- Messages start at their input's left edge. Help comes first and stays when an error shows below it.
- A field has one error at a time, and showing an empty one hides it.
- Empty text, groups and sections take no room, and an empty label column has no gap after it. A section whose fields have no height isn't empty, and keeps its gaps.
- Text is trimmed of spaces, zero-width spaces and soft hyphens, and its own line breaks are kept. It wraps at spaces, zero-width spaces, hyphens and soft hyphens, and between Chinese or Japanese letters. Thai and similar scripts need zero-width spaces between words.
- It doesn't wrap beside a no-break space, a non-breaking hyphen or a word joiner, unless an ordinary or zero-width space stands there too.
- Brackets, quotation marks, marks that end a phrase and a word's leading hyphen stay with their word. One that's set off by a space, as in French, counts as part of that word. A mark that starts a word, as in ".png", may start a line.
- A word that's wider than a whole line, counting its soft hyphen, is split between letters, with no hyphen.
