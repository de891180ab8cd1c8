import sim
import tasks
import ./helpers { is_visible, large_text, large_width }

fn words_of(words: Str) -> List<Text> { large_text(words).words.map(word => word.text) }

test "text is split where a line may break" {
  expect words_of("Postal code") == ["Postal", "code"]
  expect words_of("E-Mail") == ["E-", "Mail"]
  expect words_of("郵便番号") == ["郵", "便", "番", "号"]
  expect words_of("10\u{a0}kg") == ["10\u{a0}kg"]
}

test "blank text has no words" { expect words_of(each("", " ", "\n", "\u{3000}")).is_empty() }

test "a zero-width space doesn't keep blank text from being empty" {
  expect words_of("\u{200b}\n\u{200b}").is_empty()
  expect words_of("\u{200b} Name") == ["Name"]
}

table Blank   | source: Str {
  space       | " "
  no_break    | "\u{a0}"
  newline     | "\n"
  zero_width  | "\u{200b}"
  soft_hyphen | "\u{ad}"
}

test "nothing blank around a text changes it" (
  before: List<Blank>,
  middle: Text,
  after: List<Blank>,
) {
  padded =
    before.map(blank => blank.source).join("") + middle + after.map(blank => blank.source).join("")
  expect large_text(padded) == large_text(middle)
}

test "words and the spaces after them are measured apart" {
  word = large_text("Postal  code").words[0]
  expect word.width == 60 and word.space == Piece { text: "  ", width: 20 }
}

test "a soft hyphen takes no room in its word" {
  word = large_text("Post\u{ad}leitzahl").words[0]
  expect word.text == "Post" and word.width == 40 and word.hyphen == Piece { text: "-", width: 10 }
}

test "a line break ends a line, and isn't drawn" {
  words = large_text(each("a b\nc", "a b \r\nc")).words
  expect words.map(word => (word.text, word.ends_line)) == [("a", false), ("b", true), ("c", true)]
}

test "an accent stays with its letter" {
  expect large_text("e\u{301}t").words[0].letters.map(letter => letter.text) == ["e\u{301}", "t"]
}

fn can_spell_no_with(letters: [Str]) -> Bool {
  pieces = letters.map(letter => Piece { text: letter, width: 10 })
  _ = tasks.isolated(() => Word { text: "No", width: 20, letters: pieces }) catch _ { return false }
  true
}

test "a word's letters have to spell it, if it has any" {
  sim.allow_panics(3)
  expect can_spell_no_with(["N", "o"]) and can_spell_no_with([])
  expect not can_spell_no_with(["N"])
  expect not can_spell_no_with(["o", "N"])
  expect not can_spell_no_with(["N", "o", "t"])
}

// The proof that wrapping loses no text starts from words like these.
test "measuring keeps all the text, and a word's letters spell it" (source: Text, repeats: u8) {
  long = source.first_bytes(40).repeat(Int(repeats))
  words = large_text(long).words
  expect words.map(word => word.text).join("").chars.filter(is_visible)
    == long.chars.filter(is_visible)

  for word in words {
    expect word.letters.map(letter => letter.text).join("") == word.text
    expect word.width == large_width(word.text) and word.space.text.chars.all(c => c.is_space())
    expect (word.letters + [word.space, word.hyphen]).all(
      piece => piece.width == large_width(piece.text)
    )
  }
}
