// Invisible joiners, selectors and direction marks don't change where text wraps.

import random
import reflow { Column, lay_out }
import ../src/helpers {
  direction_marks, field, input_xs, invisible, joiners, selectors, title_lines, ungrouped,
  without_invisible,
}

// Something for each rule of wrapping. None starts with an emoji, which a joiner would join.
const scraps: List<Text> = (
  "a|bcd|7|郵|ｶ|ب|\u{301}|x✅|🇫|(|)|«|»|“|\"|’|/|.|。|-"
    + "| | | |  |\u{a0}|\u{ad}|\u{200b}|\u{2060}|\r|\n"
).split('|').map(scrap => copy scrap)

fn random_text(seed: Int) -> Text {
  var rng = random.new(seed), marked = ""
  for _ in 0..rng.below(16) {
    if rng.below(3) == 0 {
      kind = [joiners[..], selectors[..], direction_marks[..]][rng.below(3)]
      marked.push_char(kind[rng.below(kind.size)])
    } else {
      marked.add(scraps[rng.below(scraps.size)])
    }
  }

  marked
}

test "text wraps as it does without its invisible characters" {
  marked = random_text(each(0..2000))
  for width in 0..7 * 12 by 7 {
    expect title_lines(marked, width).map(without_invisible)
      == title_lines(without_invisible(marked), width)
  }
}

test "no invisible character is lost from a line that ends in a letter" {
  marked = random_text(each(0..500)).replace("\r", "x\r").replace("\n", "x\n") + "x"
  for width in 0..7 * 12 by 7 {
    expect title_lines(marked, width).join("").chars.filter(c => invisible.has(c))
      == marked.chars.filter(c => invisible.has(c))
  }
}

test "one that touches no letter moves to the next on its line" {
  expect title_lines("\u{200f} a \u{fe0f} b\n\u{200e}  c", 700)
    == ["\u{200f}a  \u{fe0f}b", "  \u{200e}c"]
}

test "only direction marks are kept from the blank end of a line" {
  end = each("", "\nb")
  expect title_lines("Step 1 \u{fe0f}\u{2069} \u{200d}{end}", 700)[0] == "Step 1\u{2069}"
}

test "a text with nothing visible takes no room" {
  expect title_lines(each("\u{2068}\u{2069}", "\u{200d}", " \u{fe0f}\n\u{200e}"), 700).is_empty()
}

test "an invisible character that touches a letter stays beside it" {
  mark = invisible.keys()[each(0..invisible.size)]
  text = "{mark}a{mark}b{mark} {mark}c :{mark}\n{mark}郵{mark}。{mark}"
  expect title_lines(text, 700).join("\n") == text
  expect title_lines(text, 7).join("") == text.replace(" ", "").replace("\n", "")
}

test "a letter or an emoji is never cut apart" {
  letter =
    each("👩\u{200d}💻", "❤\u{fe0f}\u{200d}🔥", "1\u{fe0f}\u{20e3}", "葛\u{e0100}", "क्\u{200d}ष")
  start = each("", "\u{2068}")
  expect title_lines(start + letter.repeat(3), 7) == [start + letter, letter, letter]
}

test "text wraps at a space that's followed by an invisible character" {
  mark = each("\u{fe0f}", "\u{200c}", "\u{200d}")
  expect title_lines("Account {mark}settings", 70).map(without_invisible) == ["Account", "settings"]
}

test "a stray non-joiner in a Persian label doesn't send the labels above" {
  layout = lay_out([ungrouped([field("نام", 200), field("نام \u{200c}خانوادگی", 200)])], 280)
  expect layout.sections[0].labels == :beside(Column { width: 56, input_x: 68 })
  expect input_xs(layout) == [68, 68]
}

test "a direction mark doesn't part a bracket or a full stop from its word" {
  expect title_lines("请输入您的\u{2068}姓名\u{2069}。", 49).map(without_invisible)
    == ["请输入您的姓", "名。"]
  expect title_lines("保存先は「\u{2068}書類\u{2069}」です", 35).map(without_invisible)
    == ["保存先は", "「書類」で", "す"]
}
