// Invisible joiners, selectors and direction marks don't change where text wraps.

import random
import reflow { Font, Section, lay_out }
import ../src/helpers { with_property }

// These are Unicode's own lists, so they can't share a slip in the package's.
const joiners = with_property("Join_Control") + ['\u{34f}']
const selectors = with_property("Variation_Selector")
const direction_marks = with_property("Bidi_Control")
const invisible = joiners + selectors + direction_marks

fn visible(text: Str) -> Text {
  text.chars.filter(c => not invisible.has(c)).map(c => "{c}").join("")
}

// Each visible character is 1 wide.
fn lines_of(title: Str, width: reflow.Length) -> List<Text> {
  measured = Font { line_height: 1, baseline: 1 }.measure(title, part => visible(part).char_count())
  layout = lay_out([Section { title: measured, groups: [] }], width)
  layout.sections[0].title.lines.map(line => line.text)
}

// Something for each rule of wrapping. None starts with an emoji, which a joiner would join.
const scraps: List<Text> = (
  "a|bcd|7|郵|ｶ|ب|\u{301}|x✅|🇫|(|)|«|»|“|\"|’|/|.|。|-"
    + "| | | |  |\u{a0}|\u{ad}|\u{200b}|\u{2060}|\r|\n"
).split('|').map(scrap => copy scrap)

test "text wraps as it does without its invisible characters" {
  var rng = random.new(each(0..2000)), marked = ""
  for _ in 0..rng.below(16) {
    if rng.below(3) == 0 {
      kind = [joiners[..], selectors[..], direction_marks[..]][rng.below(3)]
      marked.push_char(kind[rng.below(kind.size)])
    } else {
      marked.add(scraps[rng.below(scraps.size)])
    }
  }

  for width in 0..12 {
    expect lines_of(marked, width).map(visible) == lines_of(visible(marked), width)
  }
}

test "an invisible character that touches a letter stays beside it" {
  mark = invisible[each(0..invisible.size)]
  text = "{mark}a{mark}b{mark} {mark}c :{mark}\n{mark}郵{mark}。{mark}"
  expect lines_of(text, 100).join("\n") == text
  expect lines_of(text, 1).join("") == text.replace(" ", "").replace("\n", "")
}

test "a letter or an emoji is never cut apart" {
  letter =
    each("👩\u{200d}💻", "❤\u{fe0f}\u{200d}🔥", "1\u{fe0f}\u{20e3}", "葛\u{e0100}", "क्\u{200d}ष")
  expect lines_of(letter.repeat(3), 1) == [letter, letter, letter]
}
