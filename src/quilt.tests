import ./samples { bordered, bound, fabric_of, seamless }

fn problem_of(
  quilt: Quilt,
  usable_width: Length = inch * 40,
  is_directional: Bool = false,
) -> Problem? {
  quilt.problem([fabric_of("red", is_directional, usable_width)], seam: inch / 4)
}

test "a binding's fabric has to be listed, and wider than its strips" {
  small = bound(inch, inch)
  expect small.problem([], seam: 0) == :unknown_fabric(:binding)
  expect problem_of(small, inch * 5 / 2) == :no_room_to_join(:binding)
  expect problem_of(small, inch * 5 / 2 + 1) is none
}

test "a border's fabric has to be wider than two seam allowances" {
  expect problem_of(bordered(inch, inch, [inch]), inch / 2) == :no_room_to_join(:border(0))
  expect problem_of(bordered(inch, inch, [inch]), inch / 2 + 1) is none
}

test "a border's side has to fit across a one-way print, with its seam allowances" {
  (widest, wider) = (bordered(inch, inch, [inch * 40 - 4]), bordered(inch, inch, [inch * 40 - 3]))
  expect problem_of(widest, is_directional: true) is none and problem_of(wider) is none
  expect problem_of(wider, is_directional: true) == :no_room_for_one_way_sides(0)
}

test "a seamless border has to fit across its fabric, with its seam allowances" {
  expect problem_of(seamless(inch, inch, inch * 40 - 4)) is none
  expect problem_of(seamless(inch, inch, inch * 40 - 3), is_directional: each(false, true))
    == :no_room_for_seamless_width(0)
}

test "a seamless top and bottom have to fit across a one-way print" {
  (widest, wider) =
    (seamless(inch * 32 - 4, inch * 90, inch * 4), seamless(inch * 32 - 3, inch, inch * 4))
  expect problem_of(widest, is_directional: true) is none and problem_of(wider) is none
  expect problem_of(wider, is_directional: true) == :no_room_for_one_way_top(0)
}

test "a quilt is at most 1,000 inches either way, borders included" {
  expect problem_of(bordered(inch * 992, inch * 992, [inch * 4])) is none
  expect problem_of(bordered(inch * 992 + 1, inch * 10, [inch * 4])) == :width_over_limit
  expect problem_of(bordered(inch * 10, inch * 992 + 1, [inch * 4])) == :height_over_limit
}
