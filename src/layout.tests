import ./measure { inch }
import ./samples { fabric_of }

fn cut_of(width: Int, height: Int, count: Size) -> Cut {
  Cut { label: "A", shape: :rectangle, width: inch * width, height: inch * height, count }
}

fn inches_needed(cuts: [Cut], is_directional: Bool) -> Int {
  strips.total_length(lay_out(cuts, fabric_of("red", is_directional))) / inch
}

test "rotating saves fabric, except in a one-way print" {
  sashing = [cut_of(2, 20, 4)]
  expect inches_needed(sashing, false) == 4 and inches_needed(sashing, true) == 20
}

test "one piece can be rotated while another isn't" {
  // The first is best with its long side across, and the second with its short side.
  expect inches_needed([cut_of(3, 40, 1), cut_of(21, 10, 4)], false) == 3 + 21
}

test "a piece isn't rotated for nothing" {
  expect not lay_out([cut_of(4, 8, 10)], fabric_of("red"))[0].runs[0].is_rotated
}

test "a rule of thumb's layout is kept unless another is shorter" {
  // Rotating only the first would take the same 2 inches.
  laid = lay_out([cut_of(2, 10, 2), cut_of(1, 2, 1)], fabric_of("red"))
  expect laid.size == 1 and laid[0].runs.map(run => run.is_rotated) == [true, true]
}

test "a piece that's wider than the fabric is cut along the bolt" {
  expect inches_needed([cut_of(90, 5, 4)], false) == 90
  expect not fabric_of("red", is_directional: true).fits_some_way_round(inch * 90, inch * 5)
  expect not fabric_of("red").fits_some_way_round(inch * 41, inch * 41)
}

test "a cut that has to lie one way does, though the other is shorter" {
  upright = Cut { ..cut_of(2, 20, 4), lie: :as_drawn }
  turned = Cut { ..cut_of(20, 2, 4), lie: :rotated }
  expect inches_needed([each(upright, turned)], false) == 20
  one_way = fabric_of("red", is_directional: true)
  expect one_way.fits_as_it_must_lie(upright) and not one_way.fits_as_it_must_lie(turned)
}

type Small = Int where 1 <= it <= 40

test "a layout covers its pieces' area, and is never longer for being free to rotate" (
  sizes: List<(Small, Small, Small)>,
) {
  cuts = sizes.map(((width, height, count)) => cut_of(width, height, count))
  area = sizes.sum(((width, height, count)) => width * height * count)
  expect area <= inches_needed(cuts, false) * 40
  expect inches_needed(cuts, false) <= inches_needed(cuts, true)
}

// A slow model. Nothing in a one-way print is rotated, so this turns each cut by hand, and takes
// the shortest of all the ways that they can lie.
fn fewest_inches(turned: [Cut], rest: [Cut]) -> Int {
  next = rest.first() else return inches_needed(turned, true)
  min(
    fewest_inches(turned + [next], rest[1..]),
    fewest_inches(turned + [Cut { ..next, width: next.height, height: next.width }], rest[1..]),
  )
}

test "up to eight cuts take as little as they would if each were turned by hand" (
  sizes: [(Small, Small, Small); 8],
  left_out: Size,
  upright: List<(Small, Small)>,
) {
  free = sizes[left_out % 8..].map(((width, height, count)) => cut_of(width, height, count))
  fixed = upright.first_items(22)
    .map(((width, height)) => Cut { ..cut_of(width, 3 * height, 2), lie: :as_drawn })
  expect inches_needed(free + fixed, false) == fewest_inches(fixed, free)
}
