// A design's pieces, and what has to be cut to make them.
import json { Json }
import sql { Row }
import ./measure { Eighths, inch }

// These limits are far beyond any quilt's, and keep every total well inside an Int.
pub const max_length = inch * 1_000
const max_seam = inch * 12

pub type Name = Text
  where not it.is_blank() and it.char_count() <= 100, "must have 1 to 100 characters"

pub type Length = Eighths where 0 < it <= max_length, "must be 1/8 to 1000 inches"
pub type SeamAllowance = Eighths where 0 <= it <= max_seam, "must be 0 to 12 inches"
pub type Count = Int where 1 <= it <= 10_000

// A triangle is cut from a square, which yields `per_cut` of them.
pub table Shape           | per_cut: Int {
  square                  | 1
  rectangle               | 1
  half_square_triangle    | 2
  quarter_square_triangle | 4
}

// Sizes are finished ones. `width` runs across the fabric, and `height` along the bolt. A
// half-square triangle's width is that of a short side, and a quarter-square's of its long side.
pub data Piece is Json, Row {
  label: Name,
  fabric: Name,
  shape: Shape,
  width: Length,
  height: Length? = none,
  per_block: Count,
}
  where (shape is :rectangle) == (height is not none),
    "needs a height if it's a rectangle, and only then"

// The rectangle to cut for a piece. For a triangle, that's the square which it comes from.
pub data CutSize { width: Eighths, height: Eighths }

pub fn Piece.cut_size(self, seam: SeamAllowance) -> CutSize {
  // What's left of the cut once the finished piece and two straight seams are taken away.
  spec spare = Int(result.width) - Int(@width) - 2 * Int(seam)

  // Each side gets its seam allowance. A slanted seam takes √2 times as much of the square's side,
  // and a quarter-square triangle has two of those.
  claim match @shape {
    :square | :rectangle => spare == 0
    :half_square_triangle => is_root_two_times(spare, Int(seam))
    :quarter_square_triangle => is_root_two_times(spare, 2 * Int(seam))
  }

  claim result.height == if @height is some(height) { height + seam + seam } else { result.width }

  // Nothing is ever cut too small to sew.
  claim result.width >= @width + seam + seam and result.height > seam + seam

  added = seam * 2 + match @shape {
    :square | :rectangle => 0
    :half_square_triangle => times_root_two(seam)
    :quarter_square_triangle => times_root_two(seam * 2)
  }

  CutSize { width: @width + added, height: (@height else @width) + added }
}

// Whether `length` is `n` times √2, rounded up.
spec fn is_root_two_times(length: Int, n: Int) -> Bool {
  length >= 0
    and length * length >= 2 * n * n
    and (length == 0 or (length - 1) * (length - 1) < 2 * n * n)
}

fn times_root_two(length: Eighths) -> Eighths {
  squared = 2 * Int(length) * Int(length)
  root = squared.isqrt()
  Eighths(if root * root == squared { root } else { root + 1 })
}

// How many of its rectangles to cut for a whole quilt. The triangles from one square point
// different ways, so in a one-way print only one of them can be used without rotating it.
pub fn Piece.cuts_needed(self, blocks: Count, is_directional: Bool) -> Int {
  spec pieces = @per_block * blocks
  claim result >= 1

  // There are enough, and one fewer wouldn't do.
  claim match @shape {
    :half_square_triangle if not is_directional => 2 * (result - 1) < pieces <= 2 * result
    :quarter_square_triangle if not is_directional => 4 * (result - 1) < pieces <= 4 * result
    else => result == pieces
  }

  // The cuts never have less fabric in them than the finished pieces do, even with no seams.
  claim 4 * result * Int(@width) * Int(@height else @width) >= pieces * @four_times_area()

  (@per_block * blocks).ceil_div(if is_directional { 1 } else { @shape.per_cut })
}

// A triangle's area isn't always a whole number.
spec fn Piece.four_times_area(self) -> Int {
  width = Int(@width)
  match @shape {
    :square | :rectangle => 4 * width * Int(@height else @width)
    :half_square_triangle => 2 * width * width  // Its height is the same as its base.
    :quarter_square_triangle => width * width   // Its height is half of its base.
  }
}
