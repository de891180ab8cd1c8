// Chooses which columns are shared when sections are lined up.

// The width of a section's own column, and of the widest that its rows leave room for.
pub data Leeway { own: Int, room: Int }

// The widest column goes to each section that has room for it, then the widest of those that are
// left, and so on. A column of no width takes no part.
pub fn line_up(sections: [Leeway]) -> List<Int> {
  shared = shared_columns(sections)
  sections.map(section => if section.own == 0 { 0 } else { widest_in(section.room, shared) })
}

// Widest first. A section adds its own column if it has no room for any of the wider ones.
fn shared_columns(sections: [Leeway]) -> List<Int> {
  var shared = List<Int>()
  for section in reverse sections.sorted_by(section => section.own) {
    if shared.last() is some(narrowest) and narrowest <= section.room { continue }
    shared.push(section.own)
  }

  shared
}

// Every section may have a column of its own, so a plain search would take quadratic time.
fn widest_in(room: Int, shared: [Int]) -> Int {
  shared[shared.partition_point(column => column > room)]
}
