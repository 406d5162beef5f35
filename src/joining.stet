// Strips that are cut across a fabric's whole width, and sewn together.
import ./measure { Eighths }

// What the strips are joined to make. A border's are then cut into two of each length.
pub type Joined = border(sides: Eighths, top: Eighths) | top_and_bottom(Eighths) | binding | backing

// What some strips measure once they're joined.
spec fn joined_length(count: Int, usable_width: Int, loss: Int) -> Int {
  if count <= 0 { 0 } else { count * usable_width - (count - 1) * loss }
}

// Whether the strips aren't too small for `length`, and one fewer would be.
pub spec fn is_just_enough(count: Int, length: Int, usable_width: Int, loss: Int) -> Bool {
  joined_length(count - 1, usable_width, loss) < length <= joined_length(count, usable_width, loss)
}

// The fewest strips that come to `length` once they're joined, if each join uses up `loss`.
pub fn strips_needed(length: Eighths, usable_width: Eighths, loss: Eighths) -> Int {
  require 0 < length and 0 <= loss < usable_width
  claim never panics
  claim is_just_enough(result, Int(length), Int(usable_width), Int(loss))
  claim every count: Int {
    if is_just_enough(count, Int(length), Int(usable_width), Int(loss)) { count == result }
  }

  claim 1 <= result <= Int(length)

  if length <= usable_width { return 1 }
  1 + Int(length - usable_width).ceil_div(Int(usable_width - loss))
}
