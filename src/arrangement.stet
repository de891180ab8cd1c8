// Chooses whether a section's labels sit beside or above.

import ./cells { Column, Labels, body_width }
import ./column { column_width }
import ./form { Section, Style }

pub fn arrange(section: Section, width: Int, style: Style) -> Labels {
  fields = section.fields()
  needed = fields.map(field => body_width(field, style)).max() else 0
  room = width - needed - style.label_gap
  column = column_width(fields.map(field => field.label), room, style) else return :above
  :beside(Column { width: column, input_x: if column == 0 { 0 } else { column + style.label_gap } })
}
