// Decides which way each rectangle lies on one fabric.
import json { Json }
import sql { Row }
import ./joining { Joined }
import ./measure { Eighths }
import ./piece { Length, Name, Shape }
import ./strips { Run, Side, Strip }

// A fabric whose print runs one way is directional.
pub data Fabric is Json, Row { name: Name, usable_width: Length, is_directional: Bool }

pub fn fabric_named(name: Str, fabrics: [Fabric]) -> read Fabric? {
  fabrics.first_where(fabric => fabric.name == name)
}

// Which way a cut has to lie on its fabric. With `either_way`, the layout chooses.
pub type Lie = either_way | as_drawn | rotated

// `count` rectangles to cut. As it's drawn, `width` runs across the fabric. If they're `joined`,
// each is a whole strip.
pub data Cut {
  label: Name,
  shape: Shape,
  width: Side,
  height: Side,
  count: Size,
  lie: Lie = :either_way,
  joined: Joined? = none,
}

pub Cut is Json {
  skip lie
  skip joined
}

pub fn Fabric.has_room_for(self, width: Eighths, height: Eighths) -> Bool {
  // There's room just when some way that it may lie is narrow enough.
  claim result == any is_rotated: Bool {
    not (@is_directional and is_rotated)
      and (if is_rotated { height } else { width }) <= @usable_width
  }

  width <= @usable_width or (not @is_directional and height <= @usable_width)
}

pub fn Fabric.can_yield(self, cut: Cut) -> Bool {
  match cut.lie {
    :either_way => @has_room_for(cut.width, cut.height)
    :as_drawn => cut.width <= @usable_width
    :rotated => not @is_directional and cut.height <= @usable_width
  }
}

// Whether a run is of the cut that it names, at that cut's size, and says truly how it lies.
pub spec fn is_true_to(run: Run, cuts: [Cut]) -> Bool {
  cuts.get(run.cut) is some(cut)
    and (cut.lie is :either_way or run.is_rotated == (cut.lie is :rotated))
    and if run.is_rotated {
      run.across == cut.height and run.along == cut.width
    } else {
      run.across == cut.width and run.along == cut.height
    }
}

// Whether a quilter who cuts these strips from this fabric gets just these cuts.
pub spec fn is_sound(layout: [Strip], cuts: [Cut], fabric: Fabric) -> Bool {
  (every at, cut in cuts { strips.count_in_strips(layout, at) == cut.count })
    and every strip in layout {
      strips.fits(strip, fabric.usable_width) and every run in strip.runs {
        is_true_to(run, cuts) and not (fabric.is_directional and run.is_rotated)
      }
    }
}

// Ways to choose which rectangles to rotate. `just` has the positions of their cuts. The others are
// rules of thumb, and none of them always wins.
type Policy = as_drawn | long_side_across | short_side_across | best_alone | just(List<Size>)

// With up to this many of the block's pieces, every choice is tried. One more doubles the work.
const max_pieces_to_search = 8

// A design's limits keep its cuts within these, and so keep every length inside an Int.
const max_side = 10_000
const max_count = 100_000_000

pub spec fn is_within_limits(cut: Cut) -> Bool {
  Int(cut.width) <= max_side and Int(cut.height) <= max_side and cut.count <= max_count
}

// That's 500 pieces, two cuts for each of ten borders, a binding and a backing.
spec fn is_bounded(cuts: [Cut]) -> Bool {
  cuts.size <= 522 and every cut in cuts { is_within_limits(cut) }
}

// A tie goes to the layout that's as drawn, or else to the earliest policy.
pub fn lay_out(cuts: [Cut], fabric: Fabric) -> List<Strip> {
  require every cut in cuts { fabric.can_yield(cut) }
  proved require is_bounded(cuts)
  claim never panics
  claim is_sound(result, cuts, fabric)
  claim strips.length_of(result) <= cuts.size * max_side * max_count

  var best = lay_out_by(:as_drawn, cuts, fabric)
  if fabric.is_directional { return best }
  for policy in other_policies(cuts) {
    other = lay_out_by(policy, cuts, fabric)
    if strips.total_length(other) < strips.total_length(best) { best = other }
  }

  best
}

// The rules of thumb come first, so that a layout stays as they have it unless another is shorter.
fn other_policies(cuts: [Cut]) -> List<Policy> {
  rules_of_thumb: List<Policy> = [:long_side_across, :short_side_across, :best_alone]
  if cuts.count(cut => cut.lie is :either_way) > max_pieces_to_search { return rules_of_thumb }

  var choices: List<List<Size>> = [[]]
  for at, cut in cuts {
    if cut.lie is :either_way and cut.width != cut.height {
      choices.append(choices.map(rotated => rotated + [at]))
    }
  }

  rules_of_thumb + choices[1..].map(rotated => Policy.just(rotated))
}

fn lay_out_by(policy: Policy, cuts: [Cut], fabric: Fabric) -> List<Strip> {
  proved require is_bounded(cuts) and every cut in cuts { fabric.can_yield(cut) }
  claim never panics
  claim is_sound(result, cuts, fabric)
  claim strips.length_of(result) <= cuts.size * max_side * max_count

  var wanted = List<Run>()
  for at, cut in cuts {
    invariant every run in wanted {
      is_true_to(run, cuts) and not (fabric.is_directional and run.is_rotated)
    }

    invariant every i: Int {
      strips.count_in_runs(wanted, i) == if 0 <= i < at { cuts[i].count } else { 0 }
    }

    invariant strips.end_to_end(wanted) <= at * max_side * max_count

    is_rotated = should_rotate(policy, at, cut, fabric)
    (across, along) = if is_rotated { (cut.height, cut.width) } else { (cut.width, cut.height) }
    wanted.push(Run { cut: at, across, along, is_rotated, count: cut.count })
  }

  strips.pack(wanted, fabric.usable_width)
}

fn should_rotate(policy: Policy, at: Size, cut: Cut, fabric: Fabric) -> Bool {
  if cut.lie is not :either_way { return cut.lie is :rotated }
  if fabric.is_directional or cut.height > fabric.usable_width { return false }
  if cut.width > fabric.usable_width { return true }
  match policy {
    :as_drawn => false
    :long_side_across => cut.height > cut.width
    :short_side_across => cut.height < cut.width
    :best_alone => length_alone(cut.height, cut.width, cut.count, fabric)
      < length_alone(cut.width, cut.height, cut.count, fabric)
    :just(rotated) => rotated.has(at)
  }
}

// The length of fabric that some rectangles would take, if they shared no strip with others.
fn length_alone(across: Side, along: Side, count: Size, fabric: Fabric) -> Eighths {
  along * count.ceil_div(fabric.usable_width / across)
}
