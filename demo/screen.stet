// Draws a layout whose lengths are terminal cells.

import reflow { Block, Layout, Rect }
import unicode

type Screen { lines: List<Text> }

pub fn draw(layout: Layout) -> Text {
  var screen = Screen { lines: List.filled(layout.height(), "") }
  for section in layout.sections {
    screen.draw_text(section.title)
    for field in section.fields() {
      screen.draw_text(field.label)
      if field.caption.is_empty() {
        screen.draw_box(field.input)
      } else {
        screen.draw_check_box(field.input)
      }

      screen.draw_text(field.caption)
      screen.draw_text(field.help)
      screen.draw_text(field.error)
    }
  }

  screen.lines.join("\n")
}

fn Screen.draw_text(edit self, block: Block) {
  // A terminal's baseline is the bottom edge of a cell.
  for at, line in block.lines { @write(block.rect.x, block.baseline(at) - 1, line.text) }
}

fn Screen.draw_box(edit self, rect: Rect) {
  for y in rect.y..rect.bottom() { @write(rect.x, y, "_".repeat(rect.width)) }
}

fn Screen.draw_check_box(edit self, rect: Rect) {
  @write(rect.x, rect.y, "[ ]".first_bytes(rect.width))
}

// Things are drawn in reading order, so each goes after what's already on its line.
fn Screen.write(edit self, x: Int, y: Int, text: Str) {
  @lines[y] = unicode.pad_end(@lines[y], x) + text
}
