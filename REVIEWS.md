# Reviews

## 2027-01-07, at 59bdeac
I found two small bugs, both in where `font.measure` lets a line break, and none in the layout.

The cases use the default style, and every character is 7 wide. The number after a label is its input's width. A "box" is a check box of 18 by 18 with an empty label. Spaces are ordinary ones.

### Bugs
**1. An opening quotation mark that's set off by a space can end a line, apart from its word.** NOTES.md says that quotation marks stay with their word, and that one that's set off by a space, as in French, counts as part of it. That fails for a « that follows an apostrophe, a bracket, a slash, a no-break space or an indent, and for “.

| Input | Right answer | What it did |
|-|-|-|
| "Nom" 200, "Ville" 200 and "Autre mode d’« expédition rapide »" 200, at width 600 | "Autre mode", "d’« expédition", "rapide »" | "Autre mode d’«", "expédition", "rapide »" |
| The title "Cliquez sur le bouton (« Valider »)" at 200 | "Cliquez sur le bouton", "(« Valider »)" | "Cliquez sur le bouton («", "Valider »)" |
| The title "Répondez « Oui »/« Non »" at 140 | "Répondez", "« Oui »/« Non »" | "Répondez « Oui »/«", "Non »" |
| The title "Il a dit “ bonjour ”" at 84 | "Il a dit", "“ bonjour ”" | "Il a dit “", "bonjour ”" |

"Autre mode de « livraison rapide »" wraps as it should.

**2. A full-width currency sign is parted from its amount.** NOTES.md lists where text wraps, and between a sign and a digit is none of those places. Neither is a Chinese or Japanese letter, and the Korean case has no such letter at all.

| Input | Right answer | What it did |
|-|-|-|
| The title "배송비는 ￦5,000입니다" at 63 | "배송비는", "￦5,000입니다" | "배송비는 ￦", "5,000입니다" |
| The title "送料は全国一律￥500です" at 56 | "送料は全国一律", "￥500です" | "送料は全国一律￥", "500です" |

"＄99" is parted too. With the narrow "¥", the second case wraps as it should.

### For the owner to decide
These follow README.md or NOTES.md, or aren't ruled out there, but could hurt a user.

1. **One long question can turn lining up off for the whole form.** Three lined-up sections have "Name" 200 and "City" 200; "How did you first hear about our company and its products?" 100; and "Email address" 200. At width 500 the first and last line up at x = 103. At 520 and 600 nothing does, and the inputs are at 40, 418 and 103, though the first and last could still share a column. At 620 all are at 418, which is 390 away from "Name". This belongs with the first open question in NOTES.md.
2. **A section stays out of line even though its inputs would fit.** At width 463, a group of "City" 160 and "Postal code" 80 keeps x = 40, while "Email address" 200 in the next section is at 103. Lined up, its last input would end at 448. Only the room kept for an error holds it back, and the ticket names no such exception. This is the second open question.
3. **Lining up can cut an e-mail address in help.** "Invoice" 120 has the help "Write to accounts.payable@northwind.example.com", and another section has "Preferred contact language" 200. At width 400 the address is whole with the setting off. With it on, it's "accounts.payable@nor" and "thwind.example.com".
4. **A word of an error is cut in a nearly empty row.** In a group of "Code" 80 and "City" 160 at width 2000, Code's error "Postleitzahlenbereich ungültig" is "Postleitzahle", "nbereich" and "ungültig".
5. **Labels go above though they would fit beside.** At width 440, "Name" 360 and a group of "Ort" 96 and "Postleitzahlenbereich" 80 are beside a column of 28. Add a list of the boxes "Standard", "Express" and "Collect in store", and all the labels go above. Stacking the list beside that column would have fitted. It's refused because the column would then have to hold the long label too, although that stays in the middle of its row. Rule 8 of NOTES.md promises more than this.
6. **A caption drops or is cut when it needn't be.** "Weight" 240 with the caption "kg" at width 340 has "kg" below the input, with 100 free beside it. "Size" 100 with the caption "Benachrichtigungseinstellungen" at 220 has it beside and cut in two, though it would be whole below.
7. **A list's label pushes its first two choices apart when labels are above.** At width 600, below "Notes" 600, the boxes "Yes" and "No" named "Would you like us to call before we deliver?" are at x = 0 and 324.
8. **Some other breaks read badly.** A line may end after "Geburtsdatum/-" in "Geburtsdatum/-ort", and after "Lehrer(-" in "Lehrer(-innen)". The "*" of "Name *" or "お名前＊" may get a line to itself.

NOTES.md says that the column is chosen for each group's first label while groups are whole. That isn't always so. A lone group of "Name of the account holder" 100 and "PIN" 50 at width 400 stays whole, with its first label wrapped in a column of 120 that was chosen for both labels. The layout looks right, so I'd change the note.

### What I tried, and found nothing in
- README.md's examples in a new project, by `stet add`, and the demo in both languages at every width from 1 to 130.
- 30,000 random lined-up forms with text in several scripts. Nothing overlapped or stuck out, errors lost no text, hiding them gave back the first layout, the order of sections made no difference, and sections that took no part kept their inputs where they were.
- About 60 texts with odd marks, spaces and scripts, which gave the bugs above.
- Widths of 0, and every length at its largest. Nothing panicked.
- Texts that repeat one of 23 awkward pieces 200,000 times, which took about 2 s at most for three layouts. An error on each of 20,000 fields took under 3 s.
