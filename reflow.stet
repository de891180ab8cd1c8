// Lays out forms that survive narrow windows and long translations.

pub module

import ./src/block
import ./src/cells
import ./src/form
import ./src/geometry
import ./src/layout
import ./src/passage
import ./src/row
import ./src/section

// Measured text.
pub type Length = geometry.Length
pub type Font = passage.Font
pub type Passage = passage.Passage
pub type Word = passage.Word
pub type Piece = passage.Piece

// What you declare.
pub type Section = form.Section
pub type Field = form.Field
pub type Input = form.Input
pub type Style = form.Style
pub type LineCount = form.LineCount

// What you get back.
pub type Layout = layout.Layout
pub type PlacedSection = section.PlacedSection
pub type Labels = cells.Labels
pub type Column = cells.Column
pub type Row = row.Row
pub type PlacedField = row.PlacedField
pub type Place = layout.Place
pub type Block = block.Block
pub type Line = block.Line
pub type Rect = geometry.Rect
pub type FormError = layout.FormError

// Lays out a form at one width, however narrow. It fails only if two fields have the same id.
pub fn lay_out(sections: [Section], width: Length, style: Style = Style {}) -> Layout
    fails FormError {
  claim succeeds == layout.have_distinct_ids(sections)
  claim if fails error {
    error is :duplicate_id(id) and layout.is_repeated(id, sections)
  }

  claim if succeeds { result.width == width and result.matches(sections, style) }

  layout.place_form(sections, width, style)
}
