// The cutting chart, as a spreadsheet to work from at the cutting mat.
part chart_reading

import csv
import ./design { Design }
import ./joining { Joined }
import ./measure { Eighths }
import ./piece { Shape }
import ./quote { FabricQuote, Increment }
import ./strips { Strip }

const headings: List<Text> = [
  "Fabric", "Buy", "Strips to cut", "Strip length", "Piece", "Cuts per strip", "Across", "Along",
  "Rotated", "Then",
]

// It has a cell for each of the headings.
type Row = List<Text>

pub fn sheet_for(fabrics: [FabricQuote]) -> csv.Writer {
  // `write_row` is given each row once, in order, and no others.
  spec rows = table_for(fabrics)
  claim before csv.Writer.write_row(_, cells) { rows.get(csv.Writer.write_row.calls.size) == cells }
  claim csv.Writer.write_row.calls.size == rows.size

  var sheet = csv.Writer.for_people(',', [:words, :general, :general, :general, :words])
  for row in table_for(fabrics) { sheet.write_row(row) }
  sheet
}

fn table_for(fabrics: [FabricQuote]) -> List<Row> {
  claim result.size > 0 and result[0] == headings and lists_fabrics(result[1..], fabrics)

  var rows: List<Row> = [headings]
  for quoted in fabrics { rows.append(rows_for_fabric(quoted)) }

  rows
}

// A fabric's row says what to buy, and its strips are below it.
fn rows_for_fabric(quoted: FabricQuote) -> List<Row> {
  claim result.size == row_count(quoted) and lists_fabric(result, quoted)

  var rows: List<Row> = [[quoted.fabric, "{quoted.yards} yd", "", "", "", "", "", "", "", ""]]
  for strip in quoted.strips { rows.append(rows_for_strip(strip, quoted)) }

  rows
}

// Each kind of strip has a row for each of its pieces, and only the first of those says how many
// strips to cut, so that none is cut twice.
fn rows_for_strip(strip: Strip, quoted: FabricQuote) -> List<Row> {
  claim lists_strip(result, strip, quoted)

  List.filled_by(strip.runs.size, at => row_for(strip, at, quoted))
}

fn row_for(strip: Strip, at: Size, quoted: FabricQuote) -> Row {
  require at < strip.runs.size
  claim says_what_to_cut(result, strip, at, quoted)

  run = strip.runs[at]
  cut = quoted.cuts[run.cut]
  [
    quoted.fabric,
    "",
    if at == 0 { "{strip.copies}" } else { "" },
    if at == 0 { inches(strip.length) } else { "" },
    cut.label,
    "{run.count}",
    inches(run.across),
    inches(run.along),
    if run.is_rotated { "yes" } else { "no" },
    match cut.joined {
      some(joined) => joining_steps(joined, cut.count)
      none => last_step(cut.shape, quoted.is_directional)
    },
  ]
}

// Without its unit, a spreadsheet would turn 7/8 into a date.
fn inches(length: Eighths) -> Text {
  claim says_inches(result, Int(length))

  "{length} in"
}

table last_step(shape: Shape, is_directional: Bool) -> Str {
  :square or :rectangle    | _     => ""
  :half_square_triangle    | false => "cut on one diagonal"
  :half_square_triangle    | true  => "cut on one diagonal and keep the half that points the right way"
  :quarter_square_triangle | false => "cut on both diagonals"
  :quarter_square_triangle | true  => "cut on both diagonals and keep the quarter that points the right way"
}

fn joining_steps(joined: Joined, strip_count: Size) -> Text {
  claim says_how_to_join(result, joined, strip_count)

  first = if strip_count > 1 { "join end to end with straight seams, then " } else { "" }
  match joined {
    :border(sides, top) => "{first}cut two lengths of {inches(sides)} and two of {inches(top)}"
    :top_and_bottom(top) => "{first}cut two lengths of {inches(top)}"
    :binding => if strip_count > 1 { "join end to end with diagonal seams" } else { "" }
    :backing => if strip_count > 1 { "join side by side with straight seams" } else { "" }
  }
}
