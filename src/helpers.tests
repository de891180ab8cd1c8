import unicode
import ./geometry { Length }
import ./passage { Font, Passage }

pub fn width_of(words: Str) -> Length { 10 * unicode.display_width(words) }

// Measures text in a font whose letters are all 10 wide, in lines that are 20 high.
pub fn text(words: Str) -> Passage {
  Font { line_height: 20, baseline: 15 }.measure(words, width_of)
}
