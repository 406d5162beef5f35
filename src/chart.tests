import ./design { Design }
import ./measure { Yards, inch, yard }
import ./piece { Length, Name, Piece }
import ./quilt { Quilt }
import ./samples { backed, bordered, bound, fabric_of, piece_of, seamless }

fn rows_of(plan: Design) -> List<Text> {
  var sheet = sheet_for(quote.for_design(plan, Yards { length: yard / 8 }).fabrics)
  csv.rows(sheet.take_text(), ',').map(row => row.join("|"))
}

fn chart_rows(name: Name, is_directional: Bool) -> List<Text> {
  plan = Design {
    name: "Rails",
    blocks: 4,
    fabrics: [fabric_of(name, is_directional)],
    pieces: [
      Piece {
        label: "rail",
        fabric: name,
        shape: :rectangle,
        width: inch * 3,
        height: inch * 15,
        per_block: 1,
      },
      Piece {
        label: "tip",
        fabric: name,
        shape: :half_square_triangle,
        width: inch * 2,
        per_block: 1,
      },
    ],
  }

  rows_of(plan)
}

test "a chart says what to buy, which strips to cut, and what to cut from each" {
  expect chart_rows("red", false) == [
    "Fabric|Buy|Strips to cut|Strip length|Piece|Cuts per strip|Across|Along|Rotated|Then",
    "red|1/4 yd||||||||",
    "red||1|3 1/2 in|rail|2|15 1/2 in|3 1/2 in|yes|",
    "red||||tip|2|2 7/8 in|2 7/8 in|no|cut on one diagonal",
    "red||1|3 1/2 in|rail|2|15 1/2 in|3 1/2 in|yes|",
  ]
}

test "a one-way print's chart rotates nothing, and keeps one triangle from each square" {
  expect chart_rows("red", true)[1..] == [
    "red|1/2 yd||||||||",
    "red||1|15 1/2 in|rail|4|3 1/2 in|15 1/2 in|no|",
    "red||||tip|4|2 7/8 in|2 7/8 in|no|cut on one diagonal and keep the half that points the right way",
  ]
}

fn goose_rows(is_directional: Bool) -> List<Text> {
  plan = Design {
    name: "Flying Geese",
    blocks: 9,
    seam_allowance: inch * 3 / 8,
    fabrics: [fabric_of("red", is_directional, usable_width: inch * 24)],
    pieces: [
      Piece {
        label: "goose",
        fabric: "red",
        shape: :quarter_square_triangle,
        width: inch * 6,
        per_block: 1,
      },
    ],
  }

  rows_of(plan)[1..]
}

test "a quarter-square triangle's row gives its square, and says to cut both diagonals" {
  // The seams add 3/4 and 3/4 × √2, which rounds up to 1 1/8. Nine geese take three squares.
  expect goose_rows(false)
    == ["red|1/4 yd||||||||", "red||1|7 7/8 in|goose|3|7 7/8 in|7 7/8 in|no|cut on both diagonals"]
  expect goose_rows(true) == [
    "red|3/4 yd||||||||",
    "red||3|7 7/8 in|goose|3|7 7/8 in|7 7/8 in|no|cut on both diagonals and keep the quarter that points the right way",
  ]
}

test "a spreadsheet won't run a name as a formula" {
  expect chart_rows("=1+1", false)[1].starts_with("'=1+1|")
}

// The rows for a quilt whose block has no pieces.
fn quilt_rows(
  quilt: Quilt,
  is_directional: Bool = false,
  usable_width: Length = inch * 40,
) -> List<Text> {
  fabrics = [fabric_of("red", is_directional, usable_width)]
  rows_of(Design { name: "Quilt", blocks: 1, fabrics, pieces: [], quilt })[1..]
}

test "a binding takes just enough strips, and a one-way print's is cut the same way" {
  is_directional = each(false, true)
  expect quilt_rows(bound(inch * 92, inch * 92 - 2), is_directional) == [
    "red|3/4 yd||||||||",
    "red||10|2 1/2 in|binding|1|40 in|2 1/2 in|no|join end to end with diagonal seams",
  ]
  expect quilt_rows(bound(inch * 92, inch * 92 - 1), is_directional) == [
    "red|7/8 yd||||||||",
    "red||11|2 1/2 in|binding|1|40 in|2 1/2 in|no|join end to end with diagonal seams",
  ]
}

test "a binding of one strip isn't joined" {
  expect quilt_rows(bound(inch * 7, inch * 8))[1..]
    == ["red||1|2 1/2 in|binding|1|40 in|2 1/2 in|no|"]
}

test "a border's four lengths are cut from one joined strip" {
  expect quilt_rows(bordered(inch * 84, inch * 84, [inch * 4])) == [
    "red|1 1/8 yd||||||||",
    "red||9|4 1/2 in|border 1|1|40 in|4 1/2 in|no|join end to end with straight seams, then cut two lengths of 84 1/2 in and two of 92 1/2 in",
  ]
}

test "a one-way print's side borders are cut whole along the bolt" {
  expect quilt_rows(bordered(inch * 84, inch * 84, [inch * 4]), is_directional: true) == [
    "red|3 yd||||||||",
    "red||1|84 1/2 in|border 1 sides|2|4 1/2 in|84 1/2 in|no|",
    "red||5|4 1/2 in|border 1|1|40 in|4 1/2 in|no|join end to end with straight seams, then cut two lengths of 92 1/2 in",
  ]
}

test "each border goes round the last, and gets its own strips even where they could be shared" {
  expect quilt_rows(bordered(inch, inch * 2, [inch / 2, inch / 2])) == [
    "red|1/8 yd||||||||",
    "red||1|1 in|border 1|1|40 in|1 in|no|cut two lengths of 2 1/2 in and two of 2 1/2 in",
    "red||1|1 in|border 2|1|40 in|1 in|no|cut two lengths of 3 1/2 in and two of 3 1/2 in",
  ]
}

test "the widest quilt's border" {
  expect quilt_rows(bordered(inch * 992, inch * 10, [inch * 4])) == [
    "red|6 1/2 yd||||||||",
    "red||52|4 1/2 in|border 1|1|40 in|4 1/2 in|no|join end to end with straight seams, then cut two lengths of 10 1/2 in and two of 1000 1/2 in",
  ]
}

test "a border may be wider than a plain fabric" {
  expect quilt_rows(bordered(inch, inch, [inch * 60]))[1]
    .starts_with("red||7|60 1/2 in|border 1|1|40 in|60 1/2 in|no|")
}

test "a seamless border's four lengths are cut whole along the bolt" {
  expect quilt_rows(seamless(inch * 84, inch * 84, inch * 4)) == [
    "red|2 5/8 yd||||||||",
    "red||1|92 1/2 in|border 1 top and bottom|2|4 1/2 in|92 1/2 in|yes|",
    "red||||border 1 sides|2|4 1/2 in|84 1/2 in|no|",
  ]
}

test "the block's pieces fill the width that's left beside a seamless border" {
  plan = Design {
    name: "Squares",
    blocks: 18,
    fabrics: [fabric_of("red")],
    pieces: [piece_of("red", :square, inch * 5)],
    quilt: seamless(inch * 84, inch * 84, inch * 4),
  }

  expect rows_of(plan)[1..] == [
    "red|2 7/8 yd||||||||",
    "red||1|92 1/2 in|border 1 top and bottom|2|4 1/2 in|92 1/2 in|yes|",
    "red||||border 1 sides|2|4 1/2 in|84 1/2 in|no|",
    "red||||A|4|5 1/2 in|5 1/2 in|no|",
    "red||2|5 1/2 in|A|7|5 1/2 in|5 1/2 in|no|",
  ]
}

test "a seamless border takes a second strip once its four lengths don't fit side by side" {
  expect quilt_rows(seamless(inch * 60, inch * 72, inch * 9 + 4)) == [
    "red|2 1/4 yd||||||||",
    "red||1|79 1/2 in|border 1 top and bottom|2|10 in|79 1/2 in|yes|",
    "red||||border 1 sides|2|10 in|72 1/2 in|no|",
  ]
  expect quilt_rows(seamless(inch * 60, inch * 72, inch * 10)) == [
    "red|4 1/4 yd||||||||",
    "red||1|80 1/2 in|border 1 top and bottom|2|10 1/2 in|80 1/2 in|yes|",
    "red||||border 1 sides|1|10 1/2 in|72 1/2 in|no|",
    "red||1|72 1/2 in|border 1 sides|1|10 1/2 in|72 1/2 in|no|",
  ]
}

test "a seamless border lies along the bolt even if it would fit across" {
  expect quilt_rows(seamless(inch * 20, inch * 30, inch * 2)) == [
    "red|7/8 yd||||||||",
    "red||1|30 1/2 in|border 1 sides|2|2 1/2 in|30 1/2 in|no|",
    "red||||border 1 top and bottom|2|2 1/2 in|24 1/2 in|yes|",
  ]
}

test "a seamless border may be as wide as its fabric" {
  expect quilt_rows(seamless(inch * 10, inch * 10, inch * 39 + 4)) == [
    "red|5 5/8 yd||||||||",
    "red||2|89 1/2 in|border 1 top and bottom|1|40 in|89 1/2 in|yes|",
    "red||2|10 1/2 in|border 1 sides|1|40 in|10 1/2 in|no|",
  ]
}

test "a one-way print's seamless top and bottom are cut whole across it, and not rotated" {
  expect quilt_rows(seamless(inch * 20, inch * 30, inch * 2), is_directional: true) == [
    "red|1 yd||||||||",
    "red||1|30 1/2 in|border 1 sides|2|2 1/2 in|30 1/2 in|no|",
    "red||||border 1 top and bottom|1|24 1/2 in|2 1/2 in|no|",
    "red||1|2 1/2 in|border 1 top and bottom|1|24 1/2 in|2 1/2 in|no|",
  ]
}

test "a backing's panels are rotated to save fabric, except in a one-way print" {
  expect quilt_rows(backed(inch * 50, inch * 65)) == [
    "red|3 1/4 yd||||||||",
    "red||2|58 1/2 in|backing|1|40 in|58 1/2 in|yes|join side by side with straight seams",
  ]
  expect quilt_rows(backed(inch * 50, inch * 65), is_directional: true) == [
    "red|4 1/8 yd||||||||",
    "red||2|73 1/2 in|backing|1|40 in|73 1/2 in|no|join side by side with straight seams",
  ]
}

test "a square backing isn't rotated, and an eighth more than two panels cover takes three" {
  expect quilt_rows(backed(inch * 71, inch * 71)) == [
    "red|4 1/2 yd||||||||",
    "red||2|79 1/2 in|backing|1|40 in|79 1/2 in|no|join side by side with straight seams",
  ]
  expect quilt_rows(backed(inch * 71 + 1, inch * 71 + 1)) == [
    "red|6 3/4 yd||||||||",
    "red||3|79 5/8 in|backing|1|40 in|79 5/8 in|no|join side by side with straight seams",
  ]
}

test "a backing isn't rotated for a tie between different panels" {
  // It needs 30 by 60, which is one panel of 60 or two of 30.
  expect quilt_rows(backed(inch * 21 + 4, inch * 51 + 4))[1..]
    == ["red||1|60 in|backing|1|40 in|60 in|no|"]
}

test "a backing of one panel isn't joined" {
  expect quilt_rows(backed(inch * 71 + 1, inch * 71 + 1), usable_width: inch * 108)
    == ["red|2 1/4 yd||||||||", "red||1|79 5/8 in|backing|1|108 in|79 5/8 in|no|"]
}

test "a piece of the block that's labelled binding isn't joined" {
  plan = Design {
    name: "Namesake",
    blocks: 2,
    fabrics: [fabric_of("red", is_directional: true)],
    pieces: [
      Piece {
        label: "binding",
        fabric: "red",
        shape: :rectangle,
        width: inch * 40 - 4,
        height: inch * 3,
        per_block: 1,
      },
    ],
    quilt: bound(inch * 10, inch * 10),
  }

  expect rows_of(plan)[2..] == [
    "red||2|3 1/2 in|binding|1|40 in|3 1/2 in|no|",
    "red||2|2 1/2 in|binding|1|40 in|2 1/2 in|no|join end to end with diagonal seams",
  ]
}
