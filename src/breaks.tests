import unicode
import ./helpers { is_visible, with_property }

fn split(text: Str) -> Text { segments(text).map(segment => segment.text).join("|") }

test "punctuation stays with its word" {
  expect split("Votre nom : ( facultatif )") == "Votre|nom :|( facultatif )"
  expect split("「住所」です。はい") == "「住|所」|で|す。|は|い"
  expect split("Name & #tag") == "Name|&|#tag"
}

test "quotation marks stay with what they quote" {
  expect split("点击“保存”按钮") == "点|击|“保|存”|按|钮"
  expect split("sur « Valider » ici") == "sur|« Valider »|ici"
  expect split("auf »Weiter« oder „Zurück“ gehen") == "auf|»Weiter«|oder|„Zurück“|gehen"
}

test "a hyphen that starts a word stays with it" {
  expect split("Geburtsdatum und -ort") == "Geburtsdatum|und|-ort"
  expect split("use --force") == "use|--force"
}

test "a line may break after a hyphen, but not in a number" {
  expect split("well-known 10-20 -5") == "well-|known|10-20|-5"
}

test "a line may break after any kind of dash" {
  dash = each("-", "\u{2010}", "–", "—")
  expect split("in{dash}out") == "in{dash}|out"
}

test "no line starts with a mark that ends a phrase" {
  mark = each(
    "!",
    "?",
    ":",
    ";",
    ",",
    ".",
    "%",
    "…",
    ")",
    "、",
    "。",
    "，",
    "．",
    "：",
    "；",
    "！",
    "？",
    "・",
    "ー",
    "々",
  )
  expect split("a {mark} b") == "a {mark}|b"
}

// The marks that Unicode says end a phrase, and the wide, small and upright forms of those and of
// the percent sign.
fn phrase_endings() -> List<Char> {
  endings = with_property("Terminal_Punctuation") + ['%']
  forms = with_property("Other_Punctuation")
    .filter(c => { unicode.nfkc("{c}").chars.all(plain => endings.has(plain)) })

  endings + forms
}

test "each of Unicode's marks that end a phrase stays with its word, even after a space" {
  space = each("", " ")
  gap = each(" ", "\u{200b}")
  for mark in phrase_endings() {
    for letter in letters {
      expect split("{letter}{space}{mark}{gap}two") == "{letter}{space}{mark}|two"
    }
  }
}

test "a narrow mark that Japanese uses stays with its word, even if the next follows at once" {
  mark = each("‼", "⁉", "⁇", "⁈", "｡", "､")
  expect split("です {mark}次") == "で|す {mark}|次"
}

test "a full-width quotation mark wraps as the narrow one does" {
  (wide, narrow) = each(("\u{ff02}", "\""), ("＇", "'"))
  sides = letters.map(letter => copy letter) + ["", "a ", " a", "a-", "a\u{ad}", "。", "（"]
  for before in sides {
    for after in sides {
      expect split(before + wide + after).replace(wide, narrow) == split(before + narrow + after)
    }
  }
}

test "a Japanese mark stays with the word before it, even if another follows at once" {
  expect split("住所 、郵便") == "住|所 、|郵|便"
  mark = each("｡", "､", "･", "ｰ")
  expect split("ｶ{mark}ｶ") == "ｶ{mark}|ｶ"
}

test "a line never breaks at a no-break space" {
  space = each("\u{a0}", "\u{2007}", "\u{202f}")
  expect split("10{space}kg") == "10{space}kg"
}

// One letter of each kind that the rules might treat differently.
const letters = ["a", "7", "я", "ب", "क", "ก", "우", "郵", "の", "カ", "ｶ", "５", "✅"]

test "a line may break at the space before any word, whatever marks it starts with" {
  marks = "{Char(each(u8('!')..=u8('~')))}".repeat(each(0, 1, 3))
  for letter in letters.filter(letter => letter != "✅") {
    expect segments("one {marks}{letter} two")[0]
      == Segment { text: "one", letter_starts: [0, 1, 2], space: " " }
  }
}

test "a mark is never parted from the letter that it opens or closes" {
  hint = each("", "\u{ad}")
  for letter in letters {
    for mark in "([\{「（“‘«‹„\"'-–—".chars {
      expect split("one {mark}{hint}{letter}") == "one|{mark}{letter}"
    }

    for mark in ")]}」）”’»›\"'!?.,%％。؟،؛।॥".chars {
      expect split("{letter}{hint}{mark} two") == "{letter}{mark}|two"
    }
  }
}

test "a mark that's set off by a space still stays with its word" {
  hint = each("", "\u{ad}")
  for letter in letters {
    for mark in "([«‹".chars {
      expect split("one {mark} {hint}{letter}") == "one|{mark} {letter}"
    }

    for mark in ")]»›!?:;%؟،؛।॥".chars {
      expect split("{letter}{hint} {mark} two") == "{letter} {mark}|two"
    }
  }
}

// Each kind of space, apostrophe, opening bracket and slash, and the start of a line.
fn before_quotations() -> List<Text> {
  brackets = with_property("Open_Punctuation").filter(c => c is not '„' | '‚' | '⹂')
  chars = with_property("White_Space") + brackets + "\u{200b}'’ʼ＇/\u{ff0f}".char_list()
  chars.map(c => "one{c}") + ["", "one\n  "]
}

test "a mark that opens a quotation stays with the word after its space" {
  mark = each("«", "‹", "“")
  space = each(" ", "  ", "\u{2009}")
  for before in before_quotations() {
    for letter in letters {
      expect split("{before}{mark}{space}{letter} two").ends_with("{mark}{space}{letter}|two")
    }
  }
}

test "after a word or the end of a phrase, the same mark closes a quotation" {
  mark = each("«", "‹", "“")
  for before in ["a", "7", "я", "a.", "a?", "a)", "a‘", "a‹", "a-", "„"] {
    expect split("{before}{mark} two") == "{before}{mark}|two"
  }
}

test "a zero-width or no-break space overrules the guess" {
  expect split("„Hans’“ oder") == "„Hans’“ oder" and split("„Hans’“\u{200b} oder") == "„Hans’“|oder"
  expect split("Note:« oui") == "Note:«|oui" and split("Note:«\u{a0}oui") == "Note:«\u{a0}oui"
}

test "a French mark also opens a quotation where a line may break before it" {
  mark = each("«", "‹")
  expect split("点{mark} 保") == "点|{mark} 保"
}

test "a line may break between any two Chinese or Japanese letters" {
  before = each("郵", "の", "カ", "ｶ")
  after = each("郵", "の", "カ", "ｶ")
  expect split(before + after) == "{before}|{after}"
}

test "a line never breaks beside a character that's there to prevent it" {
  glue = each("\u{a0}", "\u{2007}", "\u{202f}", "\u{2011}", "\u{2060}", "\u{feff}")
  for before in letters {
    for after in letters { expect segments("{before}{glue}{after}").size == 1 }
  }
}

test "a no-break space keeps a number with its Japanese unit" {
  expect split("送料 500\u{a0}円") == "送|料|500\u{a0}円"
}

test "every kind of line break ends a line" {
  line_break = each("\n", "\u{b}", "\u{c}", "\r", "\r\n", "\u{85}", "\u{2028}", "\u{2029}")
  expect segments("a{line_break}b").map(segment => (segment.text, segment.ending))
    == [("a", :line_break), ("b", :line_break)]
}

test "a line may break on either side of a Japanese letter" {
  expect split("ID番PIN") == "ID|番|PIN"
}

test "Korean breaks at spaces, and Thai at zero-width spaces" {
  expect split("우편 번호") == "우편|번호"
  expect split("รหัส\u{200b}ผ่าน") == "รหัส|ผ่าน"
}

test "a soft hyphen beside a space or a line break is ignored" {
  found = segments(each("a\u{ad} b", "a \u{ad}b", "a\u{ad}\nb", "a\n\u{ad}b"))
  expect found.map(segment => segment.text) == ["a", "b"]
  expect found.all(segment => segment.ending is not :soft_hyphen)
}

test "no visible character is lost" (text: Text) {
  kept = segments(text).map(segment => segment.text).join("")
  expect kept.chars.filter(is_visible) == text.chars.filter(is_visible)
}

test "an accent on a space isn't lost" { expect split("a \u{301}") == "a \u{301}" }
