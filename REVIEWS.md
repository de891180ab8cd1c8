# Reviews

## 2027-01-07, at 59bdeac
I found two small bugs, both in where `font.measure` lets a line break, and none in the layout.

The cases use the default style, and every character is 7 wide. The number after a label is its input's width. A "box" is a check box of 18 by 18 with an empty label. Spaces are ordinary ones.

### Bugs
**1. An opening quotation mark that's set off by a space can end a line, apart from its word.** NOTES.md says that quotation marks stay with their word, and that one that's set off by a space, as in French, counts as part of it. That fails for a « that follows an apostrophe, a bracket, a slash, a no-break space or an indent, and for “.

| Input | Right answer | What it did |
|-|-|-|
| "Nom" 200, "Ville" 200 and "Autre mode d’« expédition rapide »" 200, at width 600 | "Autre mode", "d’« expédition", "rapide »" | "Autre mode d’«", "expédition", "rapide »" |
| The title "Cliquez sur le bouton (« Valider »)" at 200 | "Cliquez sur le bouton", "(« Valider »)" | "Cliquez sur le bouton («", "Valider »)" |
| The title "Répondez « Oui »/« Non »" at 140 | "Répondez", "« Oui »/« Non »" | "Répondez « Oui »/«", "Non »" |
| The title "Il a dit “ bonjour ”" at 84 | "Il a dit", "“ bonjour ”" | "Il a dit “", "bonjour ”" |

"Autre mode de « livraison rapide »" wraps as it should.

**2. A full-width currency sign is parted from its amount.** NOTES.md lists where text wraps, and between a sign and a digit is none of those places. Neither is a Chinese or Japanese letter, and the Korean case has no such letter at all.

| Input | Right answer | What it did |
|-|-|-|
| The title "배송비는 ￦5,000입니다" at 63 | "배송비는", "￦5,000입니다" | "배송비는 ￦", "5,000입니다" |
| The title "送料は全国一律￥500です" at 56 | "送料は全国一律", "￥500です" | "送料は全国一律￥", "500です" |

"＄99" is parted too. With the narrow "¥", the second case wraps as it should.

### For the owner to decide
These follow README.md or NOTES.md, or aren't ruled out there, but could hurt a user.

1. **One long question can turn lining up off for the whole form.** Three lined-up sections have "Name" 200 and "City" 200; "How did you first hear about our company and its products?" 100; and "Email address" 200. At width 500 the first and last line up at x = 103. At 520 and 600 nothing does, and the inputs are at 40, 418 and 103, though the first and last could still share a column. At 620 all are at 418, which is 390 away from "Name". This belongs with the first open question in NOTES.md.
2. **A section stays out of line even though its inputs would fit.** At width 463, a group of "City" 160 and "Postal code" 80 keeps x = 40, while "Email address" 200 in the next section is at 103. Lined up, its last input would end at 448. Only the room kept for an error holds it back, and the ticket names no such exception. This is the second open question.
3. **Lining up can cut an e-mail address in help.** "Invoice" 120 has the help "Write to accounts.payable@northwind.example.com", and another section has "Preferred contact language" 200. At width 400 the address is whole with the setting off. With it on, it's "accounts.payable@nor" and "thwind.example.com".
4. **A word of an error is cut in a nearly empty row.** In a group of "Code" 80 and "City" 160 at width 2000, Code's error "Postleitzahlenbereich ungültig" is "Postleitzahle", "nbereich" and "ungültig".
5. **Labels go above though they would fit beside.** At width 440, "Name" 360 and a group of "Ort" 96 and "Postleitzahlenbereich" 80 are beside a column of 28. Add a list of the boxes "Standard", "Express" and "Collect in store", and all the labels go above. Stacking the list beside that column would have fitted. It's refused because the column would then have to hold the long label too, although that stays in the middle of its row. Rule 8 of NOTES.md promises more than this.
6. **A caption drops or is cut when it needn't be.** "Weight" 240 with the caption "kg" at width 340 has "kg" below the input, with 100 free beside it. "Size" 100 with the caption "Benachrichtigungseinstellungen" at 220 has it beside and cut in two, though it would be whole below.
7. **A list's label pushes its first two choices apart when labels are above.** At width 600, below "Notes" 600, the boxes "Yes" and "No" named "Would you like us to call before we deliver?" are at x = 0 and 324.
8. **Some other breaks read badly.** A line may end after "Geburtsdatum/-" in "Geburtsdatum/-ort", and after "Lehrer(-" in "Lehrer(-innen)". The "*" of "Name *" or "お名前＊" may get a line to itself.

NOTES.md says that the column is chosen for each group's first label while groups are whole. That isn't always so. A lone group of "Name of the account holder" 100 and "PIN" 50 at width 400 stays whole, with its first label wrapped in a column of 120 that was chosen for both labels. The layout looks right, so I'd change the note.

### What I tried, and found nothing in
- README.md's examples in a new project, by `stet add`, and the demo in both languages at every width from 1 to 130.
- 30,000 random lined-up forms with text in several scripts. Nothing overlapped or stuck out, errors lost no text, hiding them gave back the first layout, the order of sections made no difference, and sections that took no part kept their inputs where they were.
- About 60 texts with odd marks, spaces and scripts, which gave the bugs above.
- Widths of 0, and every length at its largest. Nothing panicked.
- Texts that repeat one of 23 awkward pieces 200,000 times, which took about 2 s at most for three layouts. An error on each of 20,000 fields took under 3 s.

## 2027-01-07, at d4deccd
A second look, at what the review above left out. I found four more small bugs in where `font.measure` lets a line break, and none in the layout. The code hasn't changed, so its two bugs are still open.

The cases are written as above. `\u{…}` stands for a character that can't be seen. A no-break space is 7 wide, and the others of those have no width.

### Bugs
**1. An invisible direction mark parts a bracket or a full stop from its Chinese or Japanese word.** NOTES.md says that brackets and marks that end a phrase stay with their word. Fluent, the translation system, puts U+2068 and U+2069 around each value that it fills in, so an app may pass these without knowing. The right answer is the lines that the text has without them.

| Input | Right answer | What it did |
|-|-|-|
| The title "请输入您的\u{2068}姓名\u{2069}。" at 49 | "请输入您的姓", "名。" | "请输入您的姓名", "。" |
| The title "保存先は「\u{2068}書類\u{2069}」です" at 35 | "保存先は", "「書類」で", "す" | "保存先は「", "書類」です" |

The table's answers leave the marks out. The left-to-right mark, U+200E, does the same in the first case.

**2. Many marks that end a phrase can start a line, or have one to themselves.** NOTES.md says that such a mark stays with its word, even if it's set off by a space. That holds for the Arabic question mark and the Hindi full stop, but not for the full stops of Urdu, Khmer or Amharic, for Chinese "︰", "﹐", "﹖" and "﹗", or for "‼" and "⁉".

| Input | Right answer | What it did |
|-|-|-|
| The title "電子郵件地址︰" at 42 | "電子郵件地" and "址︰", as with "：" | "電子郵件地址", "︰" |
| The title "お名前です‼" at 35 | "お名前で", "す‼" | "お名前です", "‼" |
| The title "ስም ያስገቡ ።" at 49 | "ስም", "ያስገቡ ።" | "ስም ያስገቡ", "።" |
| The Urdu title "یہ خانہ ضروری ہے ۔" at 112 | The last word goes down with the full stop, as it does with a question mark | The full stop is alone on the second line |

Full-width quotation marks fail in the same way. The title "点击＂保存＂按钮" at 21 has the first line "点击＂", which should be "点击".

**3. Text doesn't wrap at a space that's followed by an invisible joiner or selector, so a word that fits is cut.** NOTES.md says that text wraps at spaces, and of the invisible characters, only a word joiner is meant to prevent a break. A zero-width non-joiner after a space is a common slip in Persian typing, and U+FE0F gets left behind when an emoji is deleted. U+200D does it too.

| Input | Right answer | What it did |
|-|-|-|
| The title "Account \u{fe0f}settings" at 70 | "Account", "settings" | "Account se", "ttings" |
| Two fields of 200 at width 280. One's label is "نام", and the other's is that word, a space, U+200C and "خانوادگی" | Labels beside a column of 56, as they are without U+200C | The labels are above |

**4. After a no-break space, a word's leading hyphen is left at the end of a line.** NOTES.md says that a leading hyphen stays with its word. It does after an ordinary space. So a space that's there to prevent a break causes a worse one.

| Input | Right answer | What it did |
|-|-|-|
| The title "Geburtsdatum und\u{a0}-ort" at 126 | "Geburtsdatum", "und -ort" | "Geburtsdatum und -", "ort" |
| The title "Run it with\u{a0}--force" at 98 | "Run it", "with --force" | "Run it with --", "force" |

### For the owner to decide
These follow README.md, NOTES.md or a ticket, but could hurt a user.

1. **A short label is crushed where a longer one isn't.** "Name" 200, "City" 200 and "Date of the visit" 200 at width 330 get a column of 42. The last label is "Date", "of the" and "visit", with 76 unused at the right. At 331 it takes one line. The longer "Date of next visit" at 330 gets a column of 118 and two lines, because only an outlier takes part of the width that it lacks.
2. **A word that fits is cut because of the marks after it.** In a group of "Code" 80 and "Ville" 160 at width 600, Code's error "Champ indispensable !" is "Champ indispe" and "nsable !". Without the " !" both words are whole. The title "Allowed characters: . , ; : ! ?" at 120 is "Allowed character" and "s: . , ; : ! ?". Breaking at a space first would read better.
3. **Text can stick out, with no warning, if a font is wider than the sum of its pieces.** Some fonts add spacing only between letters, so that n letters are 7n - 1 wide. With one, the title "Enter the five digits of your postal code" at 240 has a first line that's 251 wide, and is reported as 239. "Postleitzahl" at 72 stays on one line, which is 83 wide. `overflows()` is false for both. README.md's advice to round up doesn't cover this.
4. **An empty column can indent the whole form.** One section has a list of the boxes "Standard", "Express", "Collect in store" and "Courier", and then a group of the box "Other" and "Please specify" 80. At width 480 the list is stacked, and every row starts at x = 110, after a column that has no label in it. It was chosen for "Please specify", which stays in the middle of its row. Lining up then moves "Name" 200, in another section, from 40 to 110.
5. **A list's label spaces its choices unevenly when it wraps in the column.** At width 400, above "Name" 200 and "City" 200, the boxes "Mail", "Phone" and "Post" named "How would you like us to contact you about it?" are at y = 0, 66 and 96.
6. **Lining up can move a field left, or widen an input that stretches,** though the ticket says the opposite of both. It happens when help loses the width for its longest word, as in case 3 of the first review, whose "Invoice" 120 and help these use. In a group of "Invoice" and "Year" 56 at width 479, lining up with "Password" 200 moves Year's input from 383 to 324. In a group of "Name" 120, which stretches, and "Invoice" at width 503, lining up with "Phone" 200 widens Name's input from 120 to 179.
7. **Numbers and angle brackets break badly.** A hyphen before a digit is no place to wrap, which NOTES.md doesn't say, so the title "Like 1234-5678-9012-3456" at 96 is "Like 1234-567" and "8-9012-3456". A full-width number may wrap anywhere, so "１２，０００円" at 28 is "１２，０" and "００円". And "＜" and "＞" don't count as brackets, so "お名前＜必須＞" at 28 is "お名前＜" and "必須＞".

### What I tried, and found nothing in
- `stet release` of the package, and a caller in a new project.
- 10,000 random forms, lined up or not, with labels and captions in fonts of different heights. Each was compared with itself after one change. Multiplying every width by 64 kept the rows and scaled the columns. Reversing the groups kept the columns and the height. Adding empty groups and sections moved nothing, even with errors showing. Replacing errors, and showing them in another order, gave the same layout. A wider window never moved labels above, and `mirror` was exact.
- Nine kinds of large input at three sizes, up to 800,000 lines, words, letters, flags, accents or empty sections, and 80,000 fields in one group. The time grew in step with the size, and was about 2 s at most.
