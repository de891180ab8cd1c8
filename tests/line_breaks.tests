// Where a form's text wraps. src/breaks.tests tries these rules on each kind of character.

import reflow { lay_out }
import ../src/helpers { field, lines_of, title_lines, ungrouped }

test "an opening quotation mark goes down with its word" {
  fields = ["Nom", "Ville", "Autre mode d’« expédition rapide »"].map(label => field(label, 200))
  expect lines_of(lay_out([ungrouped(fields)], 600).fields()[2].label)
    == ["Autre mode", "d’« expédition", "rapide »"]
  expect title_lines("Répondez « Oui »/« Non »", 140) == ["Répondez", "« Oui »/« Non »"]
  expect title_lines("Il a dit “ bonjour ”", 84) == ["Il a dit", "“ bonjour ”"]
}

test "a line may still break after a mark that closes a German quotation" {
  expect title_lines("Wählen Sie „Weiter“ oder »Zurück« unten", 56)
    == ["Wählen", "Sie", "„Weiter“", "oder", "»Zurück«", "unten"]
}

test "a mark that ends a phrase doesn't get a line to itself" {
  expect title_lines("電子郵件地址︰", 42) == ["電子郵件地", "址︰"]
  expect title_lines("お名前です‼", 35) == ["お名前で", "す‼"]
  expect title_lines("ስም ያስገቡ ።", 49) == ["ስም", "ያስገቡ ።"]
}

test "a full-width quotation mark wraps as the narrow one does" {
  expect title_lines("点击\u{ff02}保存\u{ff02}按钮", 21)
    == ["点", "击\u{ff02}保", "存\u{ff02}按", "钮"]
}

test "a word joiner prevents a break, unless there's a space too" {
  expect title_lines("郵便番号", 21) == ["郵便番", "号"]
  expect title_lines("郵便番\u{2060}号", 21)[0] == "郵便"
  expect title_lines("Account \u{2060}settings", 70) == ["Account", "\u{2060}settings"]
}
