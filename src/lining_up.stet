// Chooses which columns are shared when sections are lined up.

// The width of a section's own column, and of the widest that its rows leave room for.
pub data Leeway { own: Int, room: Int }

// The widest column goes to each section that has room for it, then the widest of those that are
// left, and so on. A column of no width takes no part.
pub fn line_up(sections: [Leeway]) -> List<Int> {
  proved require every section in sections { 0 <= section.own <= section.room }
  claim are_shared_out(result, sections)

  shared = shared_columns(sections)
  sections.map(section => if section.own == 0 { 0 } else { widest_in(section.room, shared) })
}

// Widest first. A section adds its own column if it has no room for any of the wider ones.
fn shared_columns(sections: [Leeway]) -> List<Int> {
  proved require every section in sections { section.own <= section.room }
  claim is_falling(result) and serve(result, sections) and belong_to(result, sections)

  var in_order = copy sections
  in_order.sort_by_int(section => section.own)

  var shared = List<Int>()
  for at, section in reverse in_order {
    invariant is_falling(shared)
      and serve(shared, in_order[at..])
      and belong_to(shared, in_order[at..])

    // The sort is why a shared column is never too narrow for a section that comes later.
    invariant every column in shared {
      every later in in_order[..at] { later.own <= column }
    }

    if shared.last() is some(narrowest) and narrowest <= section.room { continue }
    shared.push(section.own)
  }

  shared
}

// Every section may have a column of its own, so a plain search would take quadratic time.
fn widest_in(room: Int, shared: [Int]) -> Int {
  proved require is_falling(shared) and any column in shared { column <= room }
  claim shared.has(result) and result <= room
  claim every column in shared { column <= result or column > room }

  shared[shared.partition_point(column => column > room)]
}

// The rest of this file defines terms for claims.

// Each section that takes part has a column that it has room for, and that's no narrower than its
// own. Some section had that column and kept it, and it has no room for any wider one. Only one
// list of columns meets all of that.
pub spec fn are_shared_out(columns: [Int], sections: [Leeway]) -> Bool {
  columns.size == sections.size and every at, section in sections {
    if section.own == 0 {
      columns[at] == 0
    } else {
      section.own <= columns[at] <= section.room
        and (any owner in 0..sections.size { sections[owner].own == columns[owner] == columns[at] })
        and every other in columns { other <= columns[at] or other > section.room }
    }
  }
}

spec fn is_falling(columns: [Int]) -> Bool {
  every later in 0..columns.size {
    every earlier in 0..later { columns[earlier] > columns[later] }
  }
}

// Each section could take one of the columns.
spec fn serve(columns: [Int], sections: [Leeway]) -> Bool {
  every section in sections {
    any column in columns { section.own <= column <= section.room }
  }
}

// Each column is that of a section that has no room for a wider one.
spec fn belong_to(columns: [Int], sections: [Leeway]) -> Bool {
  every column in columns {
    any section in sections {
      section.own == column and every other in columns { other <= column or other > section.room }
    }
  }
}
