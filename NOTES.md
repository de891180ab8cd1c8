# Notes
There are no open questions about the spec. README.md says what it means for a row to fit, for a column to suit some labels, and for a label to be an outlier.

## Rules that must always hold
A caption is one more part of its field in all of these.

1. I read the fields in the order that I declared them, and none is lost or repeated.
2. Within a section, labels beside their fields leave the first inputs starting at exactly the same position.
3. Showing an error moves only what lies below it, and never changes the section's arrangement.
4. My inputs aren't squeezed: each gets the width that I expect, unless the whole form is narrower than that.
5. Nothing overlaps, and nothing sticks out of the form. Text, as it was measured, stays inside its rectangle, unless a piece that can't be split is wider than its room.
6. The inputs in a row, and the labels beside them, sit on one baseline. Labels above a row share one of their own.
7. Wrapping loses none of my text, and an error that I show appears in full.
8. My labels stay beside if every group fits in one row next to a column that suits the groups' first labels. Otherwise they go above only if no column that suits all of the section's labels leaves room for each field in a row of its own.
9. A label that's beside its input wraps to no more lines than my style allows. Unless it's an outlier, one in the column takes as few lines as its section's rows leave room for.
10. While a section's labels stay beside, a wider window never gives one of its groups more rows.
11. The longest word of my help is cut only if its row hasn't the width to spare for it.
12. A caption starts just after its own input and on its baseline, unless the whole form is too narrow for the input, the caption gap and an error's room.
13. A section's column depends on another's only if I ask to line them up. That never makes a column narrower, and never changes which fields share a row, or which sections have their labels beside. If two lined-up sections have columns of some width, the one with the narrower column has no room for the other's.
14. Invisible joiners, selectors and direction marks don't change where my text wraps, except that a letter or an emoji is never cut apart. The word joiners, U+2060 and U+FEFF, aren't among them.

## Other rules
**Rows**
- A label in the middle of a row is never wrapped. Its field moves to the next row instead.
- Every field keeps room for its help and for an error (`min_help_width`, `min_error_width`), so narrow inputs that share a row may stand apart. A choice needs its input's width, the caption gap, and then the most that its error, its help or its caption needs.
- A list that doesn't fit in one row counts as a split group. A group that has any other field fills its rows, even those that hold only choices.
- Help takes a row's spare width field by field, in order. Each gets just enough for its longest word, or nothing if that much isn't left. The inputs that stretch share the rest evenly, and no other input grows.
- A caption wraps in the rest of its field's room, to any number of lines. If it rises higher than the row's inputs, the row makes room.
- Help starts at the same left edge as an error, and their room is measured from there. It stays when an error shows below it.
- A field has one error at a time, and showing an empty one hides it.
- Empty text, groups and sections take no room, and an empty label column has no gap after it. A section whose fields have no height isn't empty, and keeps its gaps.

**Text**
- Text is trimmed of spaces, zero-width spaces and soft hyphens, and its own line breaks are kept. It wraps at spaces, zero-width spaces, hyphens and soft hyphens, and between Chinese or Japanese letters. Thai and similar scripts need zero-width spaces between words.
- It doesn't wrap beside a no-break space, a non-breaking hyphen or a word joiner, unless an ordinary or zero-width space stands there too.
- An invisible character stays with the letter that it touches, or else moves to the next letter on its line. From the blank end of a line only direction marks are kept, on its last letter. A text with nothing visible in it is empty.
- Apart from the limits in README.md, brackets, quotation marks, marks that end a phrase in any script and a word's leading hyphen stay with their word. One that's set off by a space, as in French, counts as part of that word. A mark that starts a word, as in ".png", may start a line. The full-width "＂" and "＇" wrap as the narrow ones do.
- Wherever room is made for a word, as in a label column or for help or a caption, its indent and its soft hyphen count as part of it.
- A word that doesn't fit on a whole line first loses its indent of ordinary spaces. If it's still too wide, counting its soft hyphen, it's split between letters, with no hyphen. If it's cut at an ordinary space, that space is on neither line. A no-break space is text, and stays.
