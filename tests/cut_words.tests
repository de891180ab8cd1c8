// Words and indents that are too wide for their room. src/block.tests tries these rules on `wrap`.

import reflow { Length, Passage, Piece, Word }
import ../src/helpers { lines_of, text, title_lines, title_of }

test "a word that's cut at a space doesn't start the next line with it" {
  expect title_of(text("« Télécharger »"), 96).lines.map(line => (line.text, line.width))
    == [("« Télécharger", 91), ("»", 7)]
}

test "a word that's cut at a space doesn't end its line with it" {
  expect title_of(text("Adresse :"), each(56, 49)).lines.map(line => (line.text, line.width))
    == [("Adresse", 49), (":", 7)]
}

test "an indent is dropped if the word after it doesn't fit" {
  expect title_lines("Fix these:\n    Postleitzahl", 96) == ["Fix these:", "Postleitzahl"]
  expect title_lines("a\n    b", 28) == ["a", "b"]
}

test "an indent that fits stays, and so does an empty line" {
  expect title_lines("Fix these:\n    Postleitzahl", 112) == ["Fix these:", "    Postleitzahl"]
  expect title_lines("a\n    b", 35) == ["a", "    b"]
  expect title_lines("a\n\nb", each(7, 28)) == ["a", "", "b"]
}

// The lines of a title that's one word, built by hand from two spaces and "bc", and their width.
fn indented_by_hand(unindented_width: Length?, width: Length) -> (List<Text>, Int) {
  letters = "  bc".chars.map(c => Piece { text: "{c}", width: 10 })
  word = Word { text: "  bc", width: 40, letters, unindented_width }
  title = title_of(Passage { words: [word] }, width)
  (lines_of(title), title.rect.width)
}

test "without its indent, a word that's built by hand is as wide as its other letters" {
  expect indented_by_hand(none, 40) == (["  bc"], 40)
  expect indented_by_hand(none, 39) == (["bc"], 20)
  expect indented_by_hand(none, 19) == (["b", "c"], 10)
}

test "a word that's built by hand may say how wide it is without its indent" {
  expect indented_by_hand(15, each(39, 15)) == (["bc"], 15)
  expect indented_by_hand(15, 14) == (["b", "c"], 10)
}
