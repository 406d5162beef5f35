// Strips that are cut across a fabric's whole width, and sewn together.
import ./measure { Eighths }

// What the strips are joined to make. A border's are then cut into two of each length.
pub type Joined =
  | border(sides: Eighths, top: Eighths)
  | top_and_bottom(Eighths)
  | binding
  | backing(is_rotated: Bool)

pub fn Joined.is_rotated(self) -> Bool { self is :backing(true) }

// The fewest strips that come to `length` once they're joined, if each join uses up `loss`.
pub fn strips_needed(length: Eighths, usable_width: Eighths, loss: Eighths) -> Size {
  require 0 < length and 0 <= loss < usable_width

  if length <= usable_width { return 1 }
  1 + Int(length - usable_width).ceil_div(Int(usable_width - loss))
}
