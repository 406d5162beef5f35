// Packs rectangles into strips that are cut across a fabric's width.
import json { Json }
import ./measure { Eighths }

pub type Side = Eighths where it > 0

// Some copies of one rectangle, side by side. `cut` says which of the caller's rectangles it is.
pub data Run is Json { cut: Size, across: Side, along: Side, is_rotated: Bool, count: Size }

// `length` is measured along the bolt. A quilt has many strips that are alike, so they're listed
// once, with the number of `copies` to cut.
pub data Strip is Json { length: Side, copies: Size, runs: List<Run> }

pub spec fn length_of(strips: [Strip]) -> Int {
  strips.sum(strip => Int(strip.length) * strip.copies)
}

// The length that these rectangles would take if each had a strip to itself.
pub spec fn end_to_end(runs: [Run]) -> Int { runs.sum(run => Int(run.along) * run.count) }

pub fn total_length(strips: [Strip]) -> Eighths {
  proved require length_of(strips) <= Int.max_value()
  claim never panics
  claim Int(result) == length_of(strips)

  Eighths(strips.sum(strip => Int(strip.length) * strip.copies))
}

// Whether a strip has room for its rectangles, and is just as long as the longest.
pub spec fn fits(strip: Strip, usable_width: Eighths) -> Bool {
  width_of(strip.runs) <= Int(usable_width)
    and (every run in strip.runs { run.along <= strip.length })
    and any run in strip.runs { run.count > 0 and run.along == strip.length }
}

spec fn width_of(runs: [Run]) -> Int { runs.sum(run => Int(run.across) * run.count) }

pub spec fn count_in_runs(runs: [Run], cut: Int) -> Int {
  runs.sum(run => if run.cut == cut { run.count } else { 0 })
}

pub spec fn count_in_strips(strips: [Strip], cut: Int) -> Int {
  strips.sum(strip => strip.copies * count_in_runs(strip.runs, cut))
}

// Whether two runs differ in nothing but their counts.
pub spec fn is_alike(a: Run, b: Run) -> Bool {
  a.cut == b.cut and a.across == b.across and a.along == b.along and a.is_rotated == b.is_rotated
}

pub spec fn all_come_from(runs: [Run], source: [Run]) -> Bool {
  every run in runs {
    any given in source { is_alike(run, given) }
  }
}

// The longest rectangles go first, and shorter ones fill the room that's left beside them.
pub fn pack(wanted: [Run], usable_width: Side) -> List<Strip> {
  require every run in wanted { run.across <= usable_width }
  claim never panics
  claim terminates
  claim every strip in result { fits(strip, usable_width) }
  claim length_of(result) <= end_to_end(wanted)

  // The strips hold just what was wanted, lying the way that it was given.
  claim every cut: Int { count_in_strips(result, cut) == count_in_runs(wanted, cut) }
  claim every strip in result { all_come_from(strip.runs, wanted) }

  var left = wanted.sorted_by(run => (-run.along, -run.across)), strips = List<Strip>()
  while left.any(run => run.count > 0) {
    invariant every cut: Int {
      count_in_strips(strips, cut) + count_in_runs(left, cut) == count_in_runs(wanted, cut)
    }

    invariant all_come_from(left, wanted)
    invariant length_of(strips) + end_to_end(left) <= end_to_end(wanted)
    decreases end_to_end(left)

    strips.push(take_strip(edit left, usable_width))
  }

  strips
}

// Fills one strip, and repeats it for as long as there's enough left of everything in it.
fn take_strip(edit left: List<Run>, usable_width: Side) -> Strip {
  proved require every run in left { run.across <= usable_width }
  proved require any run in left { run.count > 0 }
  claim never panics
  claim fits(result, usable_width) and result.copies > 0
  claim end_to_end(left) + Int(result.length) * result.copies <= end_to_end(old left)
  claim all_come_from(result.runs, old left) and all_come_from(left, old left)
  claim every cut: Int {
    count_in_runs(left, cut) + result.copies * count_in_runs(result.runs, cut)
      == count_in_runs(old left, cut)
  }

  row = fill_row(left, usable_width)
  var copies = Int.max_value()
  for at, run in row {
    if run.count > 0 { copies = min(copies, left[at].count / run.count) }
  }

  left = without_rows(left, row, copies)
  runs = row.filter(run => run.count > 0)
  longest = runs.max_by(run => run.along) else panic("any one rectangle fits in an empty strip")
  prove Int(longest.along) <= Int(longest.along) * longest.count <= end_to_end(row)
  Strip { length: longest.along, copies, runs }
}

fn without_rows(left: [Run], row: [Run], copies: Size) -> List<Run> {
  proved require row.size == left.size and every at, run in row { is_alike(run, left[at]) }
  proved require every at, run in row { copies * run.count <= left[at].count }
  claim never panics
  claim all_come_from(result, left)
  claim end_to_end(result) + copies * end_to_end(row) == end_to_end(left)
  claim every cut: Int {
    count_in_runs(result, cut) + copies * count_in_runs(row, cut) == count_in_runs(left, cut)
  }

  var rest = List<Run>()
  for at, run in left {
    invariant every cut: Int {
      count_in_runs(rest, cut) + copies * count_in_runs(row[..at], cut)
        == count_in_runs(left[..at], cut)
    }

    invariant end_to_end(rest) + copies * end_to_end(row[..at]) == end_to_end(left[..at])

    rest.push(Run { ..run, count: run.count - copies * row[at].count })
  }

  rest
}

// Returns each of `left`, with the count of it that goes in the next strip.
fn fill_row(left: [Run], usable_width: Side) -> List<Run> {
  claim result.size == left.size
  claim every at, run in result { is_alike(run, left[at]) and run.count <= left[at].count }
  claim width_of(result) <= Int(usable_width)
  claim if any run in left { run.count > 0 and run.across <= usable_width } {
    any run in result { run.count > 0 }
  }

  var row = List<Run>(), room: Eighths = usable_width
  for run in left {
    count = min(run.count, room / run.across)
    row.push(Run { ..run, count })
    room -= run.across * count
  }

  row
}
