// Lengths and rectangles, in whole units of the caller's choice, such as pixels or terminal cells.

// A length that the caller gives. It fits in 31 bits, as a window system's coordinates do, so the
// sum of all the lengths in a form fits in an Int.
pub type Length = Int where 0 <= it <= 0x7fff_ffff

// The origin is the form's top left corner, and y grows downward.
pub data Rect { x: Int, y: Int, width: Int, height: Int }

pub fn Rect.right(self) -> Int { @x + @width }
pub fn Rect.bottom(self) -> Int { @y + @height }

// The rest of this file defines terms for claims.

// The rectangle lies between two vertical lines, and isn't inside out.
pub spec fn spans(rect: Rect, left: Int, right: Int) -> Bool {
  left <= rect.x and rect.x + rect.width <= right and rect.width >= 0 and rect.height >= 0
}

pub spec fn is_left_of(a: Rect, b: Rect) -> Bool { a.x + a.width <= b.x }
pub spec fn is_above(a: Rect, b: Rect) -> Bool { a.y + a.height <= b.y }

pub spec fn Rect.is_moved(self, before: Rect, distance: Int) -> Bool {
  @y == before.y + distance
    and @x == before.x
    and @width == before.width
    and @height == before.height
}
