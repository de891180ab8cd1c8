// What the caller declares.

import ./geometry { Length }
import ./passage { Passage }

// A text box, a menu or any other control.
pub data Input {
  width: Length,  // The width that it's expected to need.
  height: Length,
  baseline: Length,         // Of its first line of text, measured down from its top.
  stretches: Bool = false,  // Whether it takes up its row's spare width. A choice's never does.
} where baseline <= height

pub data Field {
  id: Text,
  label: Passage,
  input: Input,
  caption: Passage = Passage {},  // Follows the input, as the text of a check box does.
  help: Passage = Passage {},
}

// A choice is a field with a caption, such as a check box, a switch or a radio button.
pub fn Field.is_choice(self) -> Bool { not @caption.is_empty() }

internal fn Field.stretches(self) -> Bool { @input.stretches and not @is_choice() }

// A group holds fields that belong together. Most groups hold just one.
pub data Section { title: Passage = Passage {}, groups: List<List<Field>> }

pub fn Section.fields(self) -> List<Field> { @groups.flat_map(group => group) }

pub fn Section.is_empty(self) -> Bool {
  @title.is_empty() and @groups.all(group => group.is_empty())
}

// The defaults suit pixels, with text that's about 14 high.
pub data Style {
  label_gap: Length = 12,   // Between a label and the input beside it.
  caption_gap: Length = 8,  // Between an input and the caption after it.
  field_gap: Length = 16,   // Between two fields that share a row.
  stack_gap: Length = 4,    // Between an input and the text above or below it.
  row_gap: Length = 12,     // Between two rows, and below a title.
  section_gap: Length = 28,

  // A label that's no wider than this is never an outlier, and a column that has an outlier grows
  // to this width if there's room.
  short_label_width: Length = 120,
  max_label_lines: LineCount = 3,  // For a label that wraps in the column.
  min_error_width: Length = 96,    // The room that every field keeps for an error.
  min_help_width: Length = 200,    // The room that help text needs, unless it's shorter.

  // The room that a caption needs when its field has a row to itself, unless it's shorter.
  min_caption_width: Length = 160,

  // Whether sections share their label columns where there's room, so that their inputs line up.
  line_up_sections: Bool = false,
}

pub type LineCount = Int where it >= 1
