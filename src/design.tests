import ./samples { fabric_of, piece_of }

fn red_rail(width: piece.Length) -> Piece { piece_of("red", :rectangle, width, inch * 3) }

fn problem_of(fabrics: Fabrics, pieces: Pieces) -> Problem? {
  Design { name: "Rails", blocks: 1, fabrics, pieces }.problem()
}

test "each piece names exactly one fabric" {
  (red, blue, pieces) = (fabric_of("red"), fabric_of("blue"), [red_rail(inch)])
  expect problem_of([blue, red], pieces) is none
  expect problem_of([blue], pieces) == :unknown_fabric(0)
  expect problem_of([red, blue, red], pieces) == :repeated_fabric(2)
}

test "a piece has to fit with its seam allowances, and can't rotate to fit a one-way print" {
  pieces = [red_rail(inch * 39 + inch / 2), red_rail(inch * 39 + inch * 5 / 8)]
  expect problem_of([fabric_of("red", is_directional: true)], pieces) == :piece_too_wide(1)
  expect problem_of([fabric_of("red")], pieces) is none
}

test "a fabric has to say whether its print is one-way" {
  expect json.try_decode<Fabric>(`{"name":"red","usable_width":40}`) is none
}
