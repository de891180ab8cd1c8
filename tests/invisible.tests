// Invisible joiners, selectors and direction marks don't change where text wraps.

import random
import reflow { Font, Section, lay_out }
import ../src/helpers { with_property }

// These are Unicode's own lists, so they can't share a slip in the package's.
const joiners = with_property("Join_Control") + ['\u{34f}']
const selectors = with_property("Variation_Selector")
const direction_marks = with_property("Bidi_Control")
const invisible = joiners + selectors + direction_marks

fn visible(text: Str) -> Text {
  text.chars.filter(c => not invisible.has(c)).map(c => "{c}").join("")
}

// Each visible character is 1 wide.
fn lines_of(title: Str, width: reflow.Length) -> List<Text> {
  measured = Font { line_height: 1, baseline: 1 }.measure(title, part => visible(part).char_count())
  layout = lay_out([Section { title: measured, groups: [] }], width)
  layout.sections[0].title.lines.map(line => line.text)
}

// Something for each rule of wrapping. None starts with an emoji, which a joiner would join.
const scraps: List<Text> = (
  "a|bcd|7|郵|ｶ|ب|\u{301}|x✅|🇫|(|)|«|»|“|\"|’|/|.|。|-"
    + "| | | |  |\u{a0}|\u{ad}|\u{200b}|\u{2060}|\r|\n"
).split('|').map(scrap => copy scrap)

fn random_text(seed: Int) -> Text {
  var rng = random.new(seed), marked = ""
  for _ in 0..rng.below(16) {
    if rng.below(3) == 0 {
      kind = [joiners[..], selectors[..], direction_marks[..]][rng.below(3)]
      marked.push_char(kind[rng.below(kind.size)])
    } else {
      marked.add(scraps[rng.below(scraps.size)])
    }
  }

  marked
}

test "text wraps as it does without its invisible characters" {
  marked = random_text(each(0..2000))
  for width in 0..12 {
    expect lines_of(marked, width).map(visible) == lines_of(visible(marked), width)
  }
}

test "no invisible character is lost from a line that ends in a letter" {
  marked = random_text(each(0..500)).replace("\r", "x\r").replace("\n", "x\n") + "x"
  for width in 0..12 {
    expect lines_of(marked, width).join("").chars.filter(c => invisible.has(c))
      == marked.chars.filter(c => invisible.has(c))
  }
}

test "one that touches no letter moves to the next on its line" {
  expect lines_of("\u{200f} a \u{fe0f} b\n\u{200e}  c", 100)
    == ["\u{200f}a  \u{fe0f}b", "  \u{200e}c"]
}

test "only direction marks are kept from the blank end of a line" {
  end = each("", "\nb")
  expect lines_of("Step 1 \u{fe0f}\u{2069} \u{200d}{end}", 100)[0] == "Step 1\u{2069}"
}

test "a text with nothing visible takes no room" {
  expect lines_of(each("\u{2068}\u{2069}", "\u{200d}", " \u{fe0f}\n\u{200e}"), 100).is_empty()
}

test "an invisible character that touches a letter stays beside it" {
  mark = invisible[each(0..invisible.size)]
  text = "{mark}a{mark}b{mark} {mark}c :{mark}\n{mark}郵{mark}。{mark}"
  expect lines_of(text, 100).join("\n") == text
  expect lines_of(text, 1).join("") == text.replace(" ", "").replace("\n", "")
}

test "a letter or an emoji is never cut apart" {
  letter =
    each("👩\u{200d}💻", "❤\u{fe0f}\u{200d}🔥", "1\u{fe0f}\u{20e3}", "葛\u{e0100}", "क्\u{200d}ष")
  start = each("", "\u{2068}")
  expect lines_of(start + letter.repeat(3), 1) == [start + letter, letter, letter]
}
