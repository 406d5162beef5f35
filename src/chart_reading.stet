// What a chart's rows tell a quilter, who finds each cell by its heading. Only claims use this.
part of chart

spec fn cell(row: [Text], heading: Str) -> [u8] {
  at = headings.find_where(each => each == heading) else return []
  row.get(at) else []
}

spec fn says_inches(text: [u8], eighths: Int) -> Bool {
  text.ends_with(" in") and measure.spells(text[..text.size - 3], eighths, per_unit: 8)
}

spec fn says_yards(text: [u8], eighths: Int) -> Bool {
  text.ends_with(" yd") and measure.spells(text[..text.size - 3], eighths, per_unit: 36 * 8)
}

spec fn says_what_to_buy(row: [Text], quoted: FabricQuote) -> Bool {
  row.size == headings.size
    and cell(row, "Fabric") == quoted.fabric
    and says_yards(cell(row, "Buy"), Int(quoted.yards.length))
    and every text in row[2..] { text == "" }
}

// Whether the row is for the strip's run at `at`.
spec fn says_what_to_cut(row: [Text], strip: Strip, at: Int, quoted: FabricQuote) -> Bool {
  run = strip.runs.get(at) else return false
  cut = quoted.cuts.get(run.cut) else return false
  (copies, length) = (cell(row, "Strips to cut"), cell(row, "Strip length"))
  row.size == headings.size
    and cell(row, "Fabric") == quoted.fabric
    and cell(row, "Buy") == ""
    and (if at == 0 {
      copies == decimal(strip.copies) and says_inches(length, Int(strip.length))
    } else {
      copies == "" and length == ""
    })
    and cell(row, "Piece") == cut.label
    and cell(row, "Cuts per strip") == decimal(run.count)
    and says_inches(cell(row, "Across"), Int(run.across))
    and says_inches(cell(row, "Along"), Int(run.along))
    and cell(row, "Rotated") == (if run.is_rotated { "yes" } else { "no" })
    and match cut.joined {
      some(joined) => says_how_to_join(cell(row, "Then"), joined, cut.count)
      none => says_how_to_finish(cell(row, "Then"), cut.shape, quoted.is_directional)
    }
}

// A single strip isn't joined.
spec fn says_how_to_join(text: [u8], joined: Joined, strip_count: Int) -> Bool {
  (is_single, straight) = (strip_count <= 1, "join end to end with straight seams, then ")
  start = if is_single {
    "cut two lengths of ".bytes
  } else {
    straight.bytes + "cut two lengths of "
  }

  match joined {
    :binding => text == if is_single { "" } else { "join end to end with diagonal seams" }
    :backing => text == if is_single { "" } else { "join side by side with straight seams" }
    :top_and_bottom(top) => text.starts_with(start) and says_inches(text[start.size..], Int(top))
    :border(sides, top) =>
      text.starts_with(start) and says_both(text[start.size..], Int(sides), Int(top))
  }
}

spec fn says_both(text: [u8], first: Int, second: Int) -> Bool {
  between = " and two of "
  any at in 0..text.size {
    says_inches(text[..at], first)
      and text[at..].starts_with(between)
      and says_inches(text[at + between.size..], second)
  }
}

spec fn says_how_to_finish(text: [u8], shape: Shape, is_directional: Bool) -> Bool {
  diagonals = match shape {
    :square | :rectangle => return text == ""
    :half_square_triangle => "cut on one diagonal"
    :quarter_square_triangle => "cut on both diagonals"
  }

  if is_directional {
    text.starts_with(diagonals) and text.ends_with("that points the right way")
  } else {
    text == diagonals
  }
}

spec fn lists_strip(rows: [Row], strip: Strip, quoted: FabricQuote) -> Bool {
  rows.size == strip.runs.size
    and every at, row in rows { says_what_to_cut(row, strip, at, quoted) }
}

// Whether the rows list each of these strips once, and nothing else.
spec fn lists_strips(rows: [Row], listed: [Strip], quoted: FabricQuote) -> Bool {
  last = listed.last() else return rows.size == 0
  start = rows.size - last.runs.size
  start >= 0
    and lists_strips(rows[..start], listed[..listed.size - 1], quoted)
    and lists_strip(rows[start..], last, quoted)
}

spec fn lists_fabric(rows: [Row], quoted: FabricQuote) -> Bool {
  rows.size > 0
    and says_what_to_buy(rows[0], quoted)
    and lists_strips(rows[1..], quoted.strips, quoted)
}

spec fn row_count(quoted: FabricQuote) -> Int { 1 + quoted.strips.sum(strip => strip.runs.size) }

// Whether the rows list each of these fabrics once, and nothing else.
spec fn lists_fabrics(rows: [Row], listed: [FabricQuote]) -> Bool {
  last = listed.last() else return rows.size == 0
  start = rows.size - row_count(last)
  0 <= start <= rows.size
    and lists_fabrics(rows[..start], listed[..listed.size - 1])
    and lists_fabric(rows[start..], last)
}

// A quilter who has nothing but the chart never runs out of fabric, or turns a one-way print.
// Nothing calls this, but it's proved for every design.
pub fn is_safe_to_follow(plan: Design, increment: Increment, at: Size) -> ProofOnly<Bool> {
  require plan.problem() is none and at < plan.fabrics.size
  claim result

  quoted = quote.for_design(plan, increment).fabrics[at]
  rows = rows_for_fabric(quoted)
  proof strips_add_up(rows[1..], quoted.strips, quoted)
  proof none_is_rotated(rows[1..], quoted.strips, quoted)
  spec has_enough = length_cut(rows[1..]) <= eighths_in(cell(rows[0], "Buy"), per_unit: 36 * 8)
  spec is_upright = every row in rows[1..] { cell(row, "Rotated") == "no" }
  proof_only(has_enough and (is_upright or not plan.fabrics[at].is_directional))
}

// A blank cell is 0.
spec fn eighths_in(text: [u8], per_unit: Int) -> Int {
  measure.eighths_in(text[..max(text.size - 3, 0)], per_unit)
}

// How far along the bolt a quilter has got, once they've cut the strips that these rows say to.
spec fn length_cut(rows: [Row]) -> Int {
  rows.sum(row => {
    value_of_digits(cell(row, "Strips to cut"), 10)
      * eighths_in(cell(row, "Strip length"), per_unit: 8)
  })
}

proof fn strips_add_up(rows: [Row], listed: [Strip], quoted: FabricQuote) {
  require lists_strips(rows, listed, quoted), every strip in listed { strip.runs.size > 0 }
  claim length_cut(rows) == listed.sum(strip => Int(strip.length) * strip.copies)

  if listed.last() is some(last) {
    start = rows.size - last.runs.size
    strips_add_up(rows[..start], listed[..listed.size - 1], quoted)
    strip_is_cut_once(rows[start..], last, quoted)
  }
}

proof fn strip_is_cut_once(rows: [Row], strip: Strip, quoted: FabricQuote) {
  require lists_strip(rows, strip, quoted), rows.size > 0
  claim length_cut(rows) == Int(strip.length) * strip.copies

  decimal_back(strip.copies)
  prove says_what_to_cut(rows[0], strip, 0, quoted)
  prove every row in rows[1..] { cell(row, "Strips to cut") == "" }
  prove length_cut(rows[1..]) == 0
  prove length_cut(rows[..1]) == Int(strip.length) * strip.copies
}

proof fn none_is_rotated(rows: [Row], listed: [Strip], quoted: FabricQuote) {
  require lists_strips(rows, listed, quoted)
  claim if every strip in listed {
    every run in strip.runs { not run.is_rotated }
  } {
    every row in rows { cell(row, "Rotated") == "no" }
  }

  if listed.last() is some(last) {
    none_is_rotated(rows[..rows.size - last.runs.size], listed[..listed.size - 1], quoted)
  }
}
