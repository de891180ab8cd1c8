# Notes

## Open questions about the spec
- **May short fields share a row when no group joins them?** The spec doesn't say. Here they don't, since unrelated fields side by side are easy to skip. A caller who wants that can put them in one group.
- **Is the label column shared between sections?** The spec only promises alignment within a section, so each section has its own column.

## Rules that must always hold
1. I read the fields in the order that I declared them, and none is lost or repeated.
2. Within a section, labels beside their fields leave the first inputs starting at exactly the same position.
3. Showing an error moves only what lies below it, and never changes the section's arrangement.
4. My inputs aren't squeezed: each gets the width that I expect, unless the whole form is narrower than that.
5. Nothing overlaps, and nothing sticks out of the form.
6. The inputs in a row, and the labels beside them, sit on one baseline.
7. Wrapping loses none of my text.
