// What a chart's rows tell a quilter, who finds each cell by its heading. Only claims use this.
part of chart

spec fn cell(row: [Text], heading: Str) -> [u8] {
  at = headings.find_where(each => each == heading) else return []
  row.get(at) else []
}

spec fn says_inches(text: [u8], eighths: Int) -> Bool {
  text.ends_with(" in") and measure.spells(text[..text.size - 3], eighths, per_unit: 8)
}

spec fn says_yards(text: [u8], eighths: Int) -> Bool {
  text.ends_with(" yd") and measure.spells(text[..text.size - 3], eighths, per_unit: 36 * 8)
}

spec fn says_what_to_buy(row: [Text], quoted: FabricQuote) -> Bool {
  row.size == headings.size
    and cell(row, "Fabric") == quoted.fabric
    and says_yards(cell(row, "Buy"), Int(quoted.yards.length))
    and every text in row[2..] { text == "" }
}

// Whether the row is for the strip's run at `at`.
spec fn says_what_to_cut(row: [Text], strip: Strip, at: Int, quoted: FabricQuote) -> Bool {
  run = strip.runs.get(at) else return false
  cut = quoted.cuts.get(run.cut) else return false
  (copies, length) = (cell(row, "Strips to cut"), cell(row, "Strip length"))
  row.size == headings.size
    and cell(row, "Fabric") == quoted.fabric
    and cell(row, "Buy") == ""
    and (if at == 0 {
      copies == decimal(strip.copies) and says_inches(length, Int(strip.length))
    } else {
      copies == "" and length == ""
    })
    and cell(row, "Piece") == cut.label
    and cell(row, "Cuts per strip") == decimal(run.count)
    and says_inches(cell(row, "Across"), Int(run.across))
    and says_inches(cell(row, "Along"), Int(run.along))
    and cell(row, "Rotated") == (if run.is_rotated { "yes" } else { "no" })
    and says_how_to_finish(cell(row, "Then"), cut.shape, quoted.is_directional)
}

spec fn says_how_to_finish(text: [u8], shape: Shape, is_directional: Bool) -> Bool {
  diagonals = match shape {
    :square | :rectangle => return text == ""
    :half_square_triangle => "cut on one diagonal"
    :quarter_square_triangle => "cut on both diagonals"
  }

  if is_directional {
    text.starts_with(diagonals) and text.ends_with("that points the right way")
  } else {
    text == diagonals
  }
}

spec fn lists_strip(rows: [Row], strip: Strip, quoted: FabricQuote) -> Bool {
  rows.size == strip.runs.size
    and every at, row in rows { says_what_to_cut(row, strip, at, quoted) }
}

// Whether the rows list each of these strips once, and nothing else.
spec fn lists_strips(rows: [Row], listed: [Strip], quoted: FabricQuote) -> Bool {
  last = listed.last() else return rows.size == 0
  start = rows.size - last.runs.size
  start >= 0
    and lists_strips(rows[..start], listed[..listed.size - 1], quoted)
    and lists_strip(rows[start..], last, quoted)
}

spec fn lists_fabric(rows: [Row], quoted: FabricQuote) -> Bool {
  rows.size > 0
    and says_what_to_buy(rows[0], quoted)
    and lists_strips(rows[1..], quoted.strips, quoted)
}

spec fn row_count(quoted: FabricQuote) -> Int { 1 + quoted.strips.sum(strip => strip.runs.size) }

// Whether the rows list each of these fabrics once, and nothing else.
spec fn lists_fabrics(rows: [Row], listed: [FabricQuote]) -> Bool {
  last = listed.last() else return rows.size == 0
  start = rows.size - row_count(last)
  0 <= start <= rows.size
    and lists_fabrics(rows[..start], listed[..listed.size - 1])
    and lists_fabric(rows[start..], last)
}
