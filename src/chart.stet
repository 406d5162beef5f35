// The cutting chart, as a spreadsheet to work from at the cutting mat.
import csv
import ./measure { Eighths }
import ./piece { Shape }
import ./quote { FabricQuote }

const headings: List<Text> = [
  "Fabric", "Buy", "Strips to cut", "Strip length", "Piece", "Cuts per strip", "Across", "Along",
  "Rotated", "Then",
]

// A fabric's row says what to buy. Below it, each kind of strip has a row for each of its pieces,
// and only the first of those says how many strips to cut, so that none is cut twice.
pub fn sheet_for(fabrics: [FabricQuote]) -> csv.Writer {
  var sheet = csv.Writer.for_people(',', [:words, :general, :general, :general, :words])
  sheet.write_row(headings)
  for quoted in fabrics {
    sheet.write_row([quoted.fabric, "{quoted.yards} yd", "", "", "", "", "", "", "", ""])
    for strip in quoted.strips {
      for at, run in strip.runs {
        cut = quoted.cuts[run.cut]
        sheet.write_row([
          quoted.fabric,
          "",
          if at == 0 { "{strip.copies}" } else { "" },
          if at == 0 { inches(strip.length) } else { "" },
          cut.label,
          "{run.count}",
          inches(run.across),
          inches(run.along),
          if run.is_rotated { "yes" } else { "no" },
          last_step(cut.shape, quoted.is_directional),
        ])
      }
    }
  }

  sheet
}

// Without its unit, a spreadsheet would turn 7/8 into a date.
fn inches(length: Eighths) -> Text { "{length} in" }

table last_step(shape: Shape, is_directional: Bool) -> Str {
  :square or :rectangle    | _     => ""
  :half_square_triangle    | false => "cut on one diagonal"
  :half_square_triangle    | true  => "cut on one diagonal and keep the half that points the right way"
  :quarter_square_triangle | false => "cut on both diagonals"
  :quarter_square_triangle | true  => "cut on both diagonals and keep the quarter that points the right way"
}
