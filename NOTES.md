# Notes

## Rules that must always hold
A caption is one more part of its field in all of these.

1. I read the fields in the order that I declared them, and none is lost or repeated.
2. Within a section, labels beside their fields leave the first inputs starting at exactly the same position.
3. Showing an error moves only what lies below it, and never changes the section's arrangement.
4. My inputs aren't squeezed: each gets the width that I expect, unless the whole form is narrower than that.
5. Nothing overlaps, and nothing sticks out of the form. Text stays inside its rectangle, unless a piece that can't be split is wider than its room.
6. The inputs in a row, and the labels beside them, sit on one baseline. Labels above a row share one of their own.
7. Wrapping loses none of my text, and an error that I show appears in full.
8. My labels stay beside if every group fits in one row next to a column that suits the groups' first labels. Otherwise they go above only if no column that suits all of the section's labels leaves room for each field in a row of its own.
9. A label that's beside its input wraps to no more lines than my style allows.
10. While a section's labels stay beside, a wider window never gives one of its groups more rows.
11. The longest word of my help is cut only if its row hasn't the width to spare for it.
12. A caption starts just after its own input and on its baseline, unless the whole form is too narrow for the input, the caption gap and an error's room.
13. Lining up sections never makes a column narrower, and never changes which fields share a row, or which sections have their labels beside.
14. Unless I ask to line up sections, no section's column depends on another's.
15. Unless it's an outlier, a label in the column takes as few lines as its section's rows leave room for.
16. If two lined-up sections have columns of some width, the one with the narrower column has no room for the other's.
17. Invisible joiners, selectors and direction marks don't change where my text wraps, except that a letter or an emoji is never cut apart. The word joiners, U+2060 and U+FEFF, aren't among them, and do prevent a break.

## Other rules
- Only fields of one group share a row, and each section chooses its own column.
- With `line_up_sections`, the widest of those columns then goes to each section that has room for it. The others line up among themselves in the same way, and so on, in whatever order they come. One takes no part if its labels are above, or if its column has no width. Titles stay at the left edge.
- A section has room for a column if all of its rows fit next to it. Lining up may not use the room that's kept for errors, help and captions.
- A row's spare width is what's left after lining up, so a word of help or of an error may be cut that would be whole with the setting off.
- The column has to fit the typical width of the labels that it's chosen for. That's the width that fits two thirds of them, or the shorter if there are exactly two. Empty labels don't count, and nor do captions.
- A label is an outlier if it's wider than `short_label_width`, and more than half as wide again as the typical width. So a lone label never is.
- If one of its labels is an outlier, the column also grows to `short_label_width`, or as near to that as its rows leave room for.
- The column never splits a word. If the longest word doesn't fit beside the inputs, the labels go above.
- The column is chosen for the first label of each group, if every group then fits in one row. Otherwise it's chosen for all of the section's labels, and a group may still stay whole next to it.
- The rows are chosen with the narrowest column that suits those labels. The column then grows only to a width at which every row still fits.
- Last, and before any lining up, it grows to the least width at which each label in it that isn't an outlier has as few lines as it would with all the room that the rows leave. Labels in the middle of a row don't count for this.
- A label in the middle of a row is never wrapped. Its field moves to the next row instead.
- Every field keeps room for its help and for an error (`min_help_width`, `min_error_width`), so narrow inputs that share a row may stand apart, and a lack of that room also moves labels above.
- A choice needs its input's width, the caption gap, and then the most that its error, its help or its caption needs. In a shared row a caption needs its unwrapped width. Alone it needs no more than `min_caption_width`, unless its longest word is wider.
- A list that doesn't fit in one row gets a row for each choice, and counts as a split group. A group that has any other field fills its rows, even those that hold only choices.
- A row's spare width goes first to help, field by field in order. One whose help has a word wider than its room gets just enough more for its longest word, counting a soft hyphen, or nothing if that much isn't left. The rest is shared evenly by the inputs that stretch, or else goes to the last field's caption and messages. An input grows only if it stretches, and a choice's never does.
- A caption wraps in the rest of its field's room, to any number of lines. If it rises higher than the row's inputs, the row makes room.
- In a form that's too narrow for a choice, the labels go above, and its caption and messages get what's left. If that's less than `min_error_width`, the caption drops below the input, and has the form's whole width.
- Messages start at their input's left edge. A choice's start at its caption's, below both the input and the caption, and their room is measured from there. Help comes first and stays when an error shows below it.
- A field has one error at a time, and showing an empty one hides it.
- Empty text, groups and sections take no room, and an empty label column has no gap after it. A section whose fields have no height isn't empty, and keeps its gaps.
- Text is trimmed of spaces, zero-width spaces and soft hyphens, and its own line breaks are kept. It wraps at spaces, zero-width spaces, hyphens and soft hyphens, and between Chinese or Japanese letters. Thai and similar scripts need zero-width spaces between words.
- It doesn't wrap beside a no-break space, a non-breaking hyphen or a word joiner, unless an ordinary or zero-width space stands there too.
- An invisible character stays with the letter that it touches, or else moves to the next letter on its line. From the blank end of a line only direction marks are kept, on its last letter. A text with nothing visible in it is empty.
- Brackets, quotation marks, marks that end a phrase in any script and a word's leading hyphen stay with their word. One that's set off by a space, as in French, counts as part of that word, and README.md says which quotation marks open. A « or ‹ does wherever a line may break before it. A mark that starts a word, as in ".png", may start a line. The full-width "＂" and "＇" wrap as the narrow ones do.
- If a line's first word doesn't fit after its indent of ordinary spaces, the indent is dropped. Wherever room is made for a word, as in a label column or for help or a caption, its indent counts as part of it.
- A word that's wider than a whole line, counting its soft hyphen, is split between letters, with no hyphen. If it's cut at an ordinary space, that space is on neither line. A no-break space is text, and stays.
