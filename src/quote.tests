import ./measure { inch }
import ./piece { Count, Length, Shape }
import ./quilt { Backing, Binding, Border, Overhang, Quilt }
import ./samples { fabric_of, piece_of, seamless }

const eighth_yard: Increment = Yards { length: yard / 8 }

fn yards_for(plan: Design, increment: Increment = eighth_yard) -> List<Text> {
  for_design(plan, increment).fabrics.map(quoted => "{quoted.yards}")
}

test "a Friendship Star, worked out by hand" {
  plan = Design {
    name: "Friendship Star",
    blocks: 30,
    fabrics: [fabric_of("gold"), fabric_of("stripe", is_directional: true), fabric_of("unused")],
    pieces: [
      piece_of("gold", :square, inch * 4),
      piece_of("stripe", :half_square_triangle, inch * 4, per_block: 4),
      piece_of("gold", :half_square_triangle, inch * 4, per_block: 4),
    ],
  }

  // Gold has 60 squares of 4 7/8 in 8 strips, whose last also holds 4 squares of 4 1/2. The other
  // 26 of those take 4 strips, for 57 inches in all. The stripe has 120 squares in 15 strips.
  lengths = for_design(plan, eighth_yard).fabrics.map(quoted => "{quoted.strips_length}")
  expect lengths == ["57", "73 1/8", "0"]
  expect yards_for(plan) == ["1 5/8", "2 1/8", "0"]
  expect yards_for(plan, Yards { length: yard / 2 }) == ["2", "2 1/2", "0"]
}

test "pieces that are alike each get their own cut, of their own shape" {
  // With no seams, these differ in nothing but their shapes.
  shapes = [Shape.square, :square, :half_square_triangle, :quarter_square_triangle]
  plan = Design {
    name: "Twins",
    blocks: 3,
    seam_allowance: 0,
    fabrics: [fabric_of("stripe", is_directional: true)],
    pieces: shapes.map(shape => piece_of("stripe", shape, inch * 4)),
  }

  expect for_design(plan, eighth_yard).fabrics[0].cuts
    == shapes.map(shape => Cut { label: "A", shape, width: inch * 4, height: inch * 4, count: 3 })
}

fn one_square(width: Length) -> Design {
  pieces = [piece_of("red", :square, width)]
  Design { name: "One", blocks: 1, fabrics: [fabric_of("red")], pieces }
}

test "an exact fit isn't rounded up, and an eighth of an inch more is" {
  expect yards_for(one_square(inch * 4)) == ["1/8"]
  expect yards_for(one_square(inch * 4 + 1)) == ["1/4"]
}

test "any design that can be saved is quoted enough to cover its finished pieces" (
  blocks: Count,
  seam_allowance: piece.SeamAllowance,
  fabric: Fabric,
  sizes: List<(Shape, Length, Length, Count)>,
  increment: Increment,
) {
  var plan = Design { name: "Any", blocks, seam_allowance, fabrics: [fabric], pieces: [] }
  var quarters_of_area: i128 = 0
  for (shape, width, other_side, per_block) in sizes.first_items(500) {
    height = if shape is :rectangle { some(other_side) } else { none }
    added = Piece { label: "A", fabric: fabric.name, shape, width, height, per_block }
    if (Design { ..plan, pieces: [added] }).problem() is not none { continue }
    plan.pieces.push(added)
    area = i128(Int(width) * Int(height else width)) * per_block * blocks
    quarters_of_area += area * match shape {
      :square | :rectangle => 4
      :half_square_triangle => 2
      :quarter_square_triangle => 1
    }
  }

  bought = for_design(plan, increment).fabrics[0].yards.length
  expect i128(Int(bought)) * Int(fabric.usable_width) * 4 >= quarters_of_area
}

type Narrow = Eighths where 0 < it <= inch * 20

test "any quilt that can be saved is quoted enough to cover its borders, its edge and its back" (
  seam_allowance: piece.SeamAllowance,
  fabric: Fabric,
  width: Length,
  height: Length,
  border_choices: List<(Narrow, Bool)>,
  strip_width: Narrow?,
  overhang: Overhang,
) {
  quilt = Quilt {
    width,
    height,
    borders: border_choices.first_items(10)
      .map(((each, is_seamless)) => Border { fabric: fabric.name, width: each, is_seamless }),
    binding: strip_width.map(each => Binding { fabric: fabric.name, strip_width: each }),
    backing: Backing { fabric: fabric.name, overhang },
  }

  plan = Design { name: "Any", blocks: 1, seam_allowance, fabrics: [fabric], pieces: [], quilt }

  if plan.problem() is not none { return }

  quoted = for_design(plan, eighth_yard)
  size = quoted.quilt else panic("the design has a quilt")
  back = Int(size.width) * Int(size.height)
  borders = back - Int(width) * Int(height)
  binding = 2 * Int(size.width + size.height) * Int(strip_width else 0)
  expect Int(quoted.fabrics[0].yards.length) * Int(fabric.usable_width) >= borders + binding + back
}

// Each is a finished width and height in inches, and how many a block has.
fn rectangles(blocks: Count, sizes: [(Int, Int, Count)]) -> Design {
  pieces = sizes.map(
    ((width, height, count)) => piece_of("red", :rectangle, inch * width, inch * height, count)
  )

  Design { name: "Rectangles", blocks, fabrics: [fabric_of("red")], pieces }
}

// The design with its rectangles entered each way round, in every combination.
fn ways_to_enter(plan: Design) -> List<Design> {
  var ways: List<Design> = [plan]
  for at, entered in plan.pieces {
    height = entered.height else continue
    ways.append(ways.map(way => {
      var other = way
      other.pieces[at] = Piece { ..entered, width: height, height: entered.width }
      other
    }))
  }

  ways
}

fn expect_quote(plan: Design, strips_length: Str, yards: Str) {
  quoted = for_design(plan, eighth_yard).fabrics[0]
  expect "{quoted.strips_length}" == strips_length and "{quoted.yards}" == yards
}

fn expect_each_way(plan: Design, strips_length: Str, yards: Str) {
  for way in ways_to_enter(plan) { expect_quote(way, strips_length, yards) }
}

fn runs_of(plan: Design) -> List<strips.Run> {
  for_design(plan, eighth_yard).fabrics[0].strips.flat_map(strip => strip.runs)
}

test "small rectangles are rotated to fit beside large ones, except in a one-way print" {
  plan = rectangles(9, [(24, 20, 1), (16, 3, 2)])
  expect_each_way(plan, "184 1/2", "5 1/8")
  expect runs_of(plan).all(run => run.is_rotated == (run.cut == 1))

  one_way = Design { ..plan, fabrics: [fabric_of("red", is_directional: true)] }
  expect "{for_design(one_way, eighth_yard).fabrics[0].strips_length}" == "216"
  expect yards_for(one_way) == ["6"] and runs_of(one_way).all(run => not run.is_rotated)
}

test "three rectangles are quoted the same whichever way round they're entered" {
  expect_each_way(rectangles(20, [(2, 6, 1), (12, 6, 2), (8, 12, 1)]), "144", "4")
}

test "rectangles are rotated to fit beside a seamless border, which stays along the bolt" {
  plan = Design {
    ..rectangles(9, [(6, 18, 1), (2, 12, 2)]),
    quilt: seamless(inch * 84, inch * 84, inch * 4),
  }

  expect_each_way(plan, "126", "3 1/2")
  expect runs_of(plan).filter(run => run.cut >= 2).map(run => (run.count, "{run.along}"))
    == [(2, "92 1/2"), (2, "84 1/2")]
}

test "eight rectangles are quoted the same in all 256 ways of entering them" {
  plan = rectangles(30, [
    (8, 6, 1),
    (6, 8, 4),
    (12, 8, 4),
    (6, 2, 2),
    (12, 6, 1),
    (9, 3, 2),
    (4, 12, 1),
    (2, 9, 2),
  ])
  expect ways_to_enter(plan).size == 256
  expect_each_way(plan, "757", "21 1/8")
}

type Everyday = Int where 1 <= it <= 30

// One of the block's rectangles, in inches. If it's `many`, a block has hundreds.
data Entered { width: Everyday, height: Everyday, per_block: Everyday, is_many: Bool }

test "with up to eight pieces in a plain fabric, the way round that they're entered never matters" (
  blocks: Everyday,
  entered: [Entered; 8],
  left_out: Size,
  other_shape: Shape,
  extra_width: Everyday,
  borders: List<(Everyday, Bool)>,
  is_finished: Bool,
) {
  var plan = rectangles(
    blocks,
    entered[left_out % 8..].map(
      each => (each.width, each.height, each.per_block * if each.is_many { 333 } else { 1 })
    ),
  )

  // In the narrower fabrics, some rectangles only fit one way.
  plan.fabrics[0].usable_width = inch * (20 + extra_width)
  if other_shape is not :rectangle {
    plan.pieces[0] = piece_of("red", other_shape, inch * 4, per_block: 3)
  }

  // Neither another fabric's pieces nor the rest of the quilt count toward the eight.
  plan.fabrics.push(fabric_of("blue"))
  plan.pieces.append(List.filled(9, piece_of("blue", :square, inch)))
  plan.quilt = Quilt {
    width: inch * 60,
    height: inch * 72,
    borders: borders.first_items(10).map(((width, is_seamless)) => Border {
      fabric: "red",
      width: inch * width / 4,
      is_seamless,
    }),
    binding: if is_finished { Binding { fabric: "red" } } else { none },
    backing: if is_finished { Backing { fabric: "red" } } else { none },
  }

  if plan.problem() is not none { return }

  length = for_design(plan, eighth_yard).fabrics[0].strips_length
  for at, each in plan.pieces {
    height = each.height else continue
    var other = copy plan
    other.pieces[at] = Piece { ..each, width: height, height: each.width }
    expect for_design(other, eighth_yard).fabrics[0].strips_length == length
  }
}

test "eight pieces are tried every way round, and with a ninth the way they're entered can matter" {
  squares = List.filled(7, piece_of("red", :square, inch))
  (wide, tall) =
    (rectangles(9, [(24, 20, 1), (16, 3, 2)]), rectangles(9, [(24, 20, 1), (3, 16, 2)]))
  expect_each_way(Design { ..wide, pieces: wide.pieces + squares[..6] }, "186", "5 1/4")
  expect_quote(Design { ..wide, pieces: wide.pieces + squares }, "216", "6")
  expect_quote(Design { ..tall, pieces: tall.pieces + squares }, "186", "5 1/4")
}
