import unicode
import ./geometry { Length }
import ./passage { Font, Passage }

// Measures text in a font whose letters are all 10 wide, in lines that are 20 high.
pub fn text(words: Str) -> Passage {
  Font { line_height: 20, baseline: 15 }.measure(words, s => Length(10 * unicode.display_width(s)))
}
