import unicode
import ./helpers { large_text, large_width, lines_of }

fn wrapped(words: Str, room: Int) -> List<Text> { lines_of(wrap(large_text(words), 0, 0, room)) }

test "a line takes as many words as fit" {
  expect wrapped("one two three", 130) == ["one two three"]
  expect wrapped("one two three", each(70, 129)) == ["one two", "three"]
  expect wrapped("one two three", 69) == ["one", "two", "three"]
}

test "a block is as big as its lines" {
  block = wrap(large_text("one two three"), 5, 100, 90)
  expect block.rect == Rect { x: 5, y: 100, width: 70, height: 40 }
  expect block.baseline() == 115 and block.baseline(1) == 135
  expect wrap(large_text(""), 5, 100, 90).rect == Rect { x: 5, y: 100, width: 0, height: 0 }
}

test "line breaks and blank lines are kept" { expect wrapped("a\n\nb c", 500) == ["a", "", "b c"] }

test "a soft hyphen shows only where the line breaks" {
  expect wrapped("Post\u{ad}leit\u{ad}zahl", 120) == ["Postleitzahl"]
  expect wrapped("Post\u{ad}leit\u{ad}zahl", 90) == ["Postleit-", "zahl"]
  expect wrapped("Post\u{ad}leit\u{ad}zahl", 89) == ["Post-", "leitzahl"]
}

test "a soft hyphen adds nothing to a real one" {
  expect wrapped("E-\u{ad}Mail", 40) == ["E-", "Mail"]
}

test "a soft hyphen where the line can't break never shows" {
  expect wrapped("(ab\u{ad})\u{200b}cd", 50) == ["(ab)", "cd"]
}

test "a word is split only if it's wider than a whole line" {
  expect wrapped("in Hausnummer 5", 100) == ["in", "Hausnummer", "5"]
  expect wrapped("in Hausnummer 5", 80) == ["in Hausn", "ummer 5"]
  expect wrapped("in Postfach Hausnummer", 80) == ["in", "Postfach", "Hausnumm", "er"]
}

test "a list of file types wraps at its spaces" {
  expect wrapped("Use .png .jpg .webp", 110) == ["Use .png", ".jpg .webp"]
}

test "a line break after a split word is kept" {
  expect wrapped("abcde\nf", 40) == ["abcd", "e", "f"]
}

test "a word that's cut at a run of spaces shows none of them" {
  expect wrapped("ab   :", each(20..60)) == ["ab", ":"]
  expect wrapped("«  abcd", 50) == ["«  ab", "cd"]
}

test "the room of a space that's left out goes to the next letters" {
  expect wrapped("ab !?", 20) == ["ab", "!?"]
}

test "a no-break space and a space with an accent are text, even where a word is cut" {
  expect wrapped("ab\u{a0}:", 20) == ["ab", "\u{a0}:"]
  expect wrapped("ab\u{a0}:", 30) == ["ab\u{a0}", ":"]
  expect wrapped("« \u{301}", 10) == ["«", " \u{301}"]
}

test "an indent is dropped before a word that's cut" {
  expect wrapped("a\n  bcdef", 40) == ["a", "bcde", "f"]
}

fn spelled(letters: Str, letter_width: Length) -> Word {
  pieces = letters.chars.map(c => Piece { text: "{c}", width: letter_width })
  Word { text: letters, width: 1000, letters: pieces }
}

test "a word that's built by hand loses a space only where it's cut" {
  passage = Passage { words: [spelled("a b ", 10), spelled("c", 10)] }
  (room, lines) = each((20, "a|b|c"), (40, "a b|c"), (50, "a b c"))
  expect lines_of(wrap(passage, 0, 0, room)).join("|") == lines
}

test "the widest spaces don't overflow when their word is cut" {
  block = wrap(Passage { words: [spelled("a  b", 0x7fff_ffff)] }, 0, 0, 10)
  expect lines_of(block).join("") == "ab"
}

test "what can't be split overflows, and the block says so" {
  block = wrap(Passage { words: [Word { text: "logo", width: 80 }] }, 0, 0, 50)
  expect block.rect.width == 50 and block.overflows()
  expect wrapped("ab", 0) == ["a", "b"]
}

table Token | source: Str | visible: Str {
  letter    | "a"         | "a"
  word      | "bcdef"     | "bcdef"
  wide      | "郵"        | "郵"
  space     | " "         | ""
  newline   | "\n"        | ""
  soft      | "x\u{ad}"   | "x"
}

test "wrapping loses no text, and every line fits" (tokens: List<Token>, extra_room: u8) {
  room = 20 + Int(extra_room)
  block = wrap(large_text(tokens.map(token => token.source).join("")), 0, 0, room)

  drawn = lines_of(block).join("")
  expect drawn.replace(" ", "").replace("-", "") == tokens.map(token => token.visible).join("")
  for line in block.lines {
    expect line.width == large_width(line.text) and line.width <= room
  }
}

// Marks that join a word across a space, spaces of each kind, and text to put them beside.
table Scrap | source: Str {
  letter    | "a"
  word      | "bcdef"
  wide      | "郵"
  opening   | "« "
  closing   | " »"
  bracket   | "("
  colon     | ":"
  space     | " "
  thin      | "\u{2009}"
  full      | "\u{3000}"
  no_break  | "\u{a0}"
  narrow    | "\u{202f}"
  newline   | "\n"
}

fn may_be_dropped(c: Char) -> Bool { c is ' ' | '\u{2009}' | '\u{3000}' }

// One line of a text, without its indent if its first word doesn't fit after that.
fn as_indented(line: Str, room: Int) -> Text {
  fits = large_text("x\n{line}\nx").words[1].width <= room
  if fits { line } else { unicode.split_prefix_where(line, may_be_dropped).1 }
}

test "lines are the text with the ordinary spaces at each break left out, and nothing else" (
  scraps: List<Scrap>,
) {
  source = "x" + scraps.map(scrap => scrap.source).join("") + "x"
  for room in 0..=120 by 10 {
    indented = source.split('\n').map(line => as_indented(line, room)).join("\n")
    var rest: Str = indented
    for line in wrap(large_text(source), 0, 0, room).lines {
      expect rest.starts_with(line.text) and line.width == large_width(line.text)
      expect not (line.text.chars.last() is some(last) and may_be_dropped(last))
      rest = unicode.split_prefix_where(rest[line.text.size..], may_be_dropped).1.trim_prefix("\n")
    }

    expect rest.is_empty()
  }
}

// This font rounds up, so a word is narrower than its letters, and wider than what's left once its
// indent's spaces are taken away.
fn rounded(words: Str) -> Passage {
  Font { line_height: 20, baseline: 15 }.measure(
    words,
    part => (13 * part.char_count()).ceil_div(2),
  )
}

test "a line keeps an indent that fits, and otherwise wraps as if it had none" (
  scraps: List<Scrap>,
) {
  set_time_limit(120s)
  indent = each(" ", "    ", "\u{3000} ")
  first = each("b", "bcdefg", "Post\u{ad}leit", "« b", "\u{a0}b", "郵")
  line = first + scraps.first_items(8).map(scrap => scrap.source).join("") + "x"
  (indented, plain) = (rounded("a\n{indent}{line}"), rounded("a\n{line}"))
  for room in 0..80 {
    lines = wrap(indented, 0, 0, room).lines
    if indented.words[1].width + indented.words[1].hyphen.width <= room {
      expect lines[1].text.starts_with(indent + plain.words[1].text)
    } else {
      expect lines == wrap(plain, 0, 0, room).lines
    }
  }
}

test "a word that's built by hand has an indent only at the start of a line" {
  word = Word { ..spelled("  bc", 10), width: 40, hyphen: Piece { text: "-", width: 10 } }
  before = Word { text: "a", width: 10, ends_line: each(true, false) }
  lines = lines_of(wrap(Passage { words: [before, word] }, 0, 0, 40))
  expect lines.join("|") == if before.ends_line { "a|bc-" } else { "a  b|c" }
}

test "the narrowest width is the first that a plain search finds" (tokens: List<Token>, limit: u8) {
  max_lines = 1 + Int(limit) % 4
  label = large_text(tokens.first_items(12).map(token => token.source).join(""))
  unwrapped = wrap(label, 0, 0, 10_000).lines

  var room = 0
  while label.words.any(word => word.width + word.hyphen.width > room)
      or wrap(label, 0, 0, room).lines.size > max(max_lines, unwrapped.size) {
    room += 10
  }

  expect narrowest_width(label, 0, max_lines) == room
  expect wrap(label, 0, 0, natural_width(label)).lines == unwrapped
}
