// The owner's worked examples of where text wraps. They use the default style, and every character
// is 7 wide, except that the invisible ones have no width.

import reflow { Column, lay_out }
import ../src/helpers { field, input_xs, lines_of, title_lines, ungrouped, without_invisible }

test "text wraps at a space that's followed by an invisible character" {
  mark = each("\u{fe0f}", "\u{200c}", "\u{200d}")
  expect title_lines("Account {mark}settings", 70).map(without_invisible) == ["Account", "settings"]
}

test "a stray non-joiner in a Persian label doesn't send the labels above" {
  layout = lay_out([ungrouped([field("نام", 200), field("نام \u{200c}خانوادگی", 200)])], 280)
  expect layout.sections[0].labels == :beside(Column { width: 56, input_x: 68 })
  expect input_xs(layout) == [68, 68]
}

test "a direction mark doesn't part a bracket or a full stop from its word" {
  expect title_lines("请输入您的\u{2068}姓名\u{2069}。", 49).map(without_invisible)
    == ["请输入您的姓", "名。"]
  expect title_lines("保存先は「\u{2068}書類\u{2069}」です", 35).map(without_invisible)
    == ["保存先は", "「書類」で", "す"]
}

test "an opening quotation mark goes down with its word" {
  fields = ["Nom", "Ville", "Autre mode d’« expédition rapide »"].map(label => field(label, 200))
  expect lines_of(lay_out([ungrouped(fields)], 600).fields()[2].label)
    == ["Autre mode", "d’« expédition", "rapide »"]
  expect title_lines("Répondez « Oui »/« Non »", 140) == ["Répondez", "« Oui »/« Non »"]
  expect title_lines("Il a dit “ bonjour ”", 84) == ["Il a dit", "“ bonjour ”"]
}

test "a line may still break after a mark that closes a German quotation" {
  expect title_lines("Wählen Sie „Weiter“ oder »Zurück« unten", 56)
    == ["Wählen", "Sie", "„Weiter“", "oder", "»Zurück«", "unten"]
}

test "a mark that ends a phrase doesn't get a line to itself" {
  expect title_lines("電子郵件地址︰", 42) == ["電子郵件地", "址︰"]
  expect title_lines("お名前です‼", 35) == ["お名前で", "す‼"]
  expect title_lines("ስም ያስገቡ ።", 49) == ["ስም", "ያስገቡ ።"]
}

test "a full-width quotation mark wraps as the narrow one does" {
  expect title_lines("点击\u{ff02}保存\u{ff02}按钮", 21)
    == ["点", "击\u{ff02}保", "存\u{ff02}按", "钮"]
}

test "an indent is dropped if the word after it doesn't fit" {
  expect title_lines("Fix these:\n    Postleitzahl", 96) == ["Fix these:", "Postleitzahl"]
  expect title_lines("a\n    b", 28) == ["a", "b"]
}

test "an indent that fits stays, and so does an empty line" {
  expect title_lines("Fix these:\n    Postleitzahl", 112) == ["Fix these:", "    Postleitzahl"]
  expect title_lines("a\n    b", 35) == ["a", "    b"]
  expect title_lines("a\n\nb", each(7, 28)) == ["a", "", "b"]
}

test "a label column makes room for an indent" {
  fields = ["Nom", "Ort", "Fix:\n    Postleitzahl"].map(label => field(label, 200))
  expect lines_of(lay_out([ungrouped(fields)], 324).fields()[2].label)
    == ["Fix:", "    Postleitzahl"]
  expect lay_out([ungrouped(fields)], 323).sections[0].labels is :above
}
