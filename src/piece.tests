import json
import ./samples { piece_of }

fn cut_text(piece: Piece, seam: SeamAllowance) -> Text {
  size = piece.cut_size(seam)
  "{size.width} x {size.height}"
}

test "a quarter-inch seam gives the sizes in any quilting book" {
  seam = inch / 4
  expect cut_text(piece_of("red", :square, inch * 3), seam) == "3 1/2 x 3 1/2"
  expect cut_text(piece_of("red", :rectangle, inch * 2, inch * 6), seam) == "2 1/2 x 6 1/2"
  expect cut_text(piece_of("red", :half_square_triangle, inch * 3), seam) == "3 7/8 x 3 7/8"
  expect cut_text(piece_of("red", :quarter_square_triangle, inch * 3), seam) == "4 1/4 x 4 1/4"
}

test "other seams" {
  expect cut_text(piece_of("red", :half_square_triangle, inch * 3), inch / 2) == "4 3/4 x 4 3/4"
  expect cut_text(piece_of("red", :quarter_square_triangle, inch * 3), 0) == "3 x 3"
}

test "triangles share a square, except in a one-way print" {
  needed = Shape.all.map(shape => {
    piece =
      piece_of("red", shape, inch, if shape is :rectangle { inch } else { none }, per_block: 3)
    (piece.cuts_needed(3, false), piece.cuts_needed(3, true))
  })

  expect needed == [(9, 9), (9, 9), (5, 9), (3, 9)]
}

test "a rectangle needs a height, and no other shape takes one" {
  start = `{"label":"A","fabric":"red","per_block":1,"width":2,`
  expect json.try_decode<Piece>(start + `"shape":"rectangle","height":3}`) is not none
  expect json.try_decode<Piece>(
    start + each(`"shape":"rectangle"}`, `"shape":"square","height":3}`)
  ) is none
}
