// Lines up sections, by giving them the same label column where they have room for it.

import ./arrangement { Arrangement, wider_column_suits, width_of_column }
import ./cells { Labels, column_of, indent_for }
import ./form { Section, Style }
import ./room { fit_next_to, room_left_by }

// The width of a section's own column, and of the widest that its rows leave room for.
data Leeway { own: Int, room: Int }

// Gives each section that takes part the widest shared column that it has room for.
pub fn line_up(edit all: List<Arrangement>, width: Int, style: Style) {
  spec own = old all
  proved require every each in all { each.fits_its_column(width, style) }
  claim are_lined_up(all, own, width, style)

  columns = share_out(all.map(each => leeway_of(each, width, style)))
  for at in 0..all.size {
    invariant every done in 0..at {
      is_widened(all[done], own[done], width, style)
        and width_of_column(all[done].labels) == columns[done]
    }

    if columns[at] > 0 { all[at].labels = :beside(column_of(columns[at], style)) }
  }
}

fn leeway_of(section: Arrangement, width: Int, style: Style) -> Leeway {
  Leeway { own: column_width(section.labels), room: room_left_by(section.rows, width, style) }
}

fn column_width(labels: Labels) -> Int {
  if labels is :beside(column) { column.width } else { 0 }
}

// The widest column goes to each section that has room for it, then the widest of those that are
// left, and so on. A column of no width takes no part.
fn share_out(sections: [Leeway]) -> List<Int> {
  proved require every section in sections { 0 <= section.own <= section.room }
  claim are_shared_out(result, sections)

  shared = shared_columns(sections)
  sections.map(section => if section.own == 0 { 0 } else { widest_in(section.room, shared) })
}

// Widest first. A section adds its own column if it has no room for any of the wider ones.
fn shared_columns(sections: [Leeway]) -> List<Int> {
  proved require every section in sections { section.own <= section.room }
  claim is_falling(result) and serve(result, sections) and belong_to(result, sections)

  var in_order = copy sections
  in_order.sort_by_int(section => section.own)

  var shared = List<Int>()
  for at, section in reverse in_order {
    invariant is_falling(shared)
      and serve(shared, in_order[at..])
      and belong_to(shared, in_order[at..])

    // The sort is why a shared column is never too narrow for a section that comes later.
    invariant every column in shared {
      every later in in_order[..at] { later.own <= column }
    }

    if shared.last() is some(narrowest) and narrowest <= section.room { continue }
    shared.push(section.own)
  }

  shared
}

// Every section may have a column of its own, so a plain search would take quadratic time.
fn widest_in(room: Int, shared: [Int]) -> Int {
  proved require is_falling(shared) and any column in shared { column <= room }
  claim shared.has(result) and result <= room
  claim every column in shared { column <= result or column > room }

  shared[shared.partition_point(column => column > room)]
}

// The rest of this file defines terms for claims.

// A section with a column gets one that some section had and kept, and has no room for any wider
// one that's in use.
pub spec fn are_lined_up(all: [Arrangement], own: [Arrangement], width: Int, style: Style) -> Bool {
  all.size == own.size and every at in 0..own.size {
    column = width_of_column(all[at].labels)
    is_widened(all[at], own[at], width, style)
      and (column == 0
        or ((any owner in 0..own.size {
          width_of_column(own[owner].labels) == width_of_column(all[owner].labels) == column
        })
          and every other in all {
            width_of_column(other.labels) <= column
              or not fit_next_to(own[at].rows, width_of_column(other.labels), width, style)
          }))
  }
}

// The rows are the same. So are the labels, unless they had a column, which may be as much wider as
// the rows have room for.
spec fn is_widened(after: Arrangement, own: Arrangement, width: Int, style: Style) -> Bool {
  after.rows == own.rows
    and if width_of_column(own.labels) > 0 {
      after.labels is :beside(column)
        and column.width >= width_of_column(own.labels)
        and column.input_x == indent_for(column.width, style)
        and fit_next_to(after.rows, column.width, width, style)
    } else {
      after.labels == own.labels
    }
}

// Each section that takes part has a column that it has room for, and that's no narrower than its
// own. Some section had that column and kept it, and it has no room for any wider one. Only one
// list of columns meets all of that.
spec fn are_shared_out(columns: [Int], sections: [Leeway]) -> Bool {
  columns.size == sections.size and every at, section in sections {
    if section.own == 0 {
      columns[at] == 0
    } else {
      section.own <= columns[at] <= section.room
        and (any owner in 0..sections.size { sections[owner].own == columns[owner] == columns[at] })
        and every other in columns { other <= columns[at] or other > section.room }
    }
  }
}

spec fn is_falling(columns: [Int]) -> Bool {
  every later in 0..columns.size {
    every earlier in 0..later { columns[earlier] > columns[later] }
  }
}

// Each section could take one of the columns.
spec fn serve(columns: [Int], sections: [Leeway]) -> Bool {
  every section in sections {
    any column in columns { section.own <= column <= section.room }
  }
}

// Each column is that of a section that has no room for a wider one.
spec fn belong_to(columns: [Int], sections: [Leeway]) -> Bool {
  every column in columns {
    any section in sections {
      section.own == column and every other in columns { other <= column or other > section.room }
    }
  }
}

// Lining up keeps all that `arrange` promises of a section.
pub proof fn widening_suits(
  after: Arrangement,
  own: Arrangement,
  section: Section,
  width: Int,
  style: Style,
) {
  require own.is_for(section, width, style), is_widened(after, own, width, style)
  claim after.is_for(section, width, style)
  claim if own.is_fully_grown(section, width, style) { after.is_fully_grown(section, width, style) }

  if width_of_column(own.labels) > 0 and after.labels is :beside(wide) {
    wider_column_suits(own, wide, section, width, style)
  }
}
