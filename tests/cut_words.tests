// Words and indents that are too wide for their room. src/block.tests tries these rules on `wrap`.

import ../src/helpers { text, title_lines, title_of }

test "a word that's cut at a space doesn't start the next line with it" {
  expect title_of(text("« Télécharger »"), 96).lines.map(line => (line.text, line.width))
    == [("« Télécharger", 91), ("»", 7)]
}

test "a word that's cut at a space doesn't end its line with it" {
  expect title_of(text("Adresse :"), each(56, 49)).lines.map(line => (line.text, line.width))
    == [("Adresse", 49), (":", 7)]
}

test "an indent is dropped if the word after it doesn't fit" {
  expect title_lines("Fix these:\n    Postleitzahl", 96) == ["Fix these:", "Postleitzahl"]
  expect title_lines("a\n    b", 28) == ["a", "b"]
}

test "an indent that fits stays, and so does an empty line" {
  expect title_lines("Fix these:\n    Postleitzahl", 112) == ["Fix these:", "    Postleitzahl"]
  expect title_lines("a\n    b", 35) == ["a", "    b"]
  expect title_lines("a\n\nb", each(7, 28)) == ["a", "", "b"]
}
