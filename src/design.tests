fn fabric_of(name: Name, is_directional: Bool = false) -> Fabric {
  Fabric { name, usable_width: inch * 40, is_directional }
}

fn border_of(fabric: Name, width: piece.Length) -> Piece {
  Piece { label: "border", fabric, shape: :rectangle, width, height: inch * 3, per_block: 1 }
}

fn problem_of(fabrics: Fabrics, pieces: Pieces) -> Problem? {
  Design { name: "Rails", blocks: 1, fabrics, pieces }.problem()
}

test "each piece names exactly one fabric" {
  (red, blue, pieces) = (fabric_of("red"), fabric_of("blue"), [border_of("red", inch)])
  expect problem_of([blue, red], pieces) is none
  expect problem_of([blue], pieces) == :unknown_fabric(0)
  expect problem_of([red, blue, red], pieces) == :repeated_fabric(2)
}

test "a piece has to fit with its seam allowances, and can't rotate to fit a one-way print" {
  pieces = [border_of("red", inch * 39 + inch / 2), border_of("red", inch * 39 + inch * 5 / 8)]
  expect problem_of([fabric_of("red", is_directional: true)], pieces) == :too_wide(1)
  expect problem_of([fabric_of("red")], pieces) is none
}

test "a fabric has to say whether its print is one-way" {
  expect json.try_decode<Fabric>(`{"name":"red","usable_width":40}`) is none
}
