// Lengths and rectangles, in whole units of the caller's choice, such as pixels or terminal cells.

// A length that the caller gives. It fits in 31 bits, as a window system's coordinates do, so the
// sum of all the lengths in a form fits in an Int.
pub type Length = Int where 0 <= it <= 0x7fff_ffff

// The origin is the form's top left corner, and y grows downward.
pub data Rect { x: Int, y: Int, width: Int, height: Int }

pub fn Rect.right(self) -> Int { @x + @width }
pub fn Rect.bottom(self) -> Int { @y + @height }
