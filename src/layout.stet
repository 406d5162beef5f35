// Decides which way each rectangle lies on one fabric.
import json { Json }
import sql { Row }
import ./joining { Joined }
import ./measure { Eighths }
import ./piece { Length, Name, Shape }
import ./strips { Run, Side, Strip }

// A fabric whose print runs one way is directional.
pub data Fabric is Json, Row { name: Name, usable_width: Length, is_directional: Bool }

pub fn fabric_named(name: Str, fabrics: [Fabric]) -> read Fabric? {
  fabrics.first_where(fabric => fabric.name == name)
}

// Which way a cut has to lie on its fabric. One that's `as_drawn` is never rotated, and with
// `either_way`, the layout chooses.
pub type Lie = either_way | as_drawn | rotated

// `count` rectangles to cut. As it's drawn, `width` runs across the fabric. If they're `joined`,
// each is a whole strip.
pub data Cut {
  label: Name,
  shape: Shape,
  width: Side,
  height: Side,
  count: Size,
  lie: Lie = :either_way,
  joined: Joined? = none,
}

pub Cut is Json {
  skip lie
  skip joined
}

// Whether a rectangle fits across the fabric as it's drawn, or rotated if the print allows that.
pub fn Fabric.fits_some_way_round(self, width: Eighths, height: Eighths) -> Bool {
  // There's room just when some way that it may lie is narrow enough.
  claim result == any is_rotated: Bool {
    not (@is_directional and is_rotated)
      and (if is_rotated { height } else { width }) <= @usable_width
  }

  width <= @usable_width or (not @is_directional and height <= @usable_width)
}

// Whether a cut fits across the fabric in a way that both its `lie` and the print allow.
pub fn Fabric.fits_as_it_must_lie(self, cut: Cut) -> Bool {
  match cut.lie {
    :either_way => @fits_some_way_round(cut.width, cut.height)
    :as_drawn => cut.width <= @usable_width
    :rotated => not @is_directional and cut.height <= @usable_width
  }
}

// Whether a run is of the cut that it names, at that cut's size, and says truly how it lies.
pub spec fn is_true_to(run: Run, cuts: [Cut]) -> Bool {
  cuts.get(run.cut) is some(cut)
    and (cut.lie is :either_way or run.is_rotated == (cut.lie is :rotated))
    and if run.is_rotated {
      run.across == cut.height and run.along == cut.width
    } else {
      run.across == cut.width and run.along == cut.height
    }
}

// Whether a quilter who cuts these strips from this fabric gets just these cuts.
pub spec fn is_sound(layout: [Strip], cuts: [Cut], fabric: Fabric) -> Bool {
  (every at, cut in cuts { strips.count_in_strips(layout, at) == cut.count })
    and every strip in layout {
      strips.fits(strip, fabric.usable_width) and every run in strip.runs {
        is_true_to(run, cuts) and not (fabric.is_directional and run.is_rotated)
      }
    }
}

// A design's limits keep its cuts within these.
const max_side = 10_000
const max_count = 100_000_000

pub spec fn is_within_limits(cut: Cut) -> Bool {
  Int(cut.width) <= max_side and Int(cut.height) <= max_side and cut.count <= max_count
}

// With this many cuts, each at those limits, the strips' total length still fits in an Int.
const max_cuts = Int.max_value() / (max_side * max_count)

spec fn is_bounded(cuts: [Cut]) -> Bool {
  cuts.size <= max_cuts and every cut in cuts { is_within_limits(cut) }
}

// The shortest of the layouts that are tried. A tie goes to the earliest.
pub fn lay_out(cuts: [Cut], fabric: Fabric) -> List<Strip> {
  require every cut in cuts { fabric.fits_as_it_must_lie(cut) }
  proved require is_bounded(cuts)
  claim never panics
  claim is_sound(result, cuts, fabric)
  claim strips.length_of(result) <= cuts.size * max_side * max_count

  choices = choices_to_try(cuts, fabric)
  var best = lay_out_with(choices[0], cuts, fabric)
  for choice in choices[1..] {
    other = lay_out_with(choice, cuts, fabric)
    if strips.total_length(other) < strips.total_length(best) { best = other }
  }

  best
}

// For each cut, whether to rotate it. That's ignored if the cut can only lie one way, so any choice
// gives a sound layout.
type Choice = List<Bool>

fn lay_out_with(choice: Choice, cuts: [Cut], fabric: Fabric) -> List<Strip> {
  proved require is_bounded(cuts) and every cut in cuts { fabric.fits_as_it_must_lie(cut) }
  proved require choice.size == cuts.size
  claim never panics
  claim is_sound(result, cuts, fabric)
  claim strips.length_of(result) <= cuts.size * max_side * max_count

  var wanted = List<Run>()
  for at, cut in cuts {
    invariant every run in wanted {
      is_true_to(run, cuts) and not (fabric.is_directional and run.is_rotated)
    }

    invariant every i: Int {
      strips.count_in_runs(wanted, i) == if 0 <= i < at { cuts[i].count } else { 0 }
    }

    invariant strips.end_to_end(wanted) <= at * max_side * max_count

    is_rotated = if can_lie_both_ways(cut, fabric) { choice[at] } else { must_rotate(cut, fabric) }
    (across, along) = if is_rotated { (cut.height, cut.width) } else { (cut.width, cut.height) }
    wanted.push(Run { cut: at, across, along, is_rotated, count: cut.count })
  }

  strips.pack(wanted, fabric.usable_width)
}

fn can_lie_both_ways(cut: Cut, fabric: Fabric) -> Bool {
  cut.lie is :either_way
    and not fabric.is_directional
    and max(cut.width, cut.height) <= fabric.usable_width
}

fn must_rotate(cut: Cut, fabric: Fabric) -> Bool {
  cut.lie is :rotated or cut.width > fabric.usable_width
}

// With up to this many of the block's pieces, every choice is tried. One more doubles the work.
const max_pieces_to_search = 8

// The rules of thumb come first, so that a layout stays as they have it unless another is shorter.
fn choices_to_try(cuts: [Cut], fabric: Fabric) -> List<Choice> {
  claim result.size > 0 and every choice in result { choice.size == cuts.size }

  if fabric.is_directional { return [List.filled(cuts.size, false)] }
  by_rules = RuleOfThumb.all.map(rule => cuts.map(cut => rule.rotates(cut, fabric)))
  if cuts.count(cut => cut.lie is :either_way) > max_pieces_to_search { return by_rules }

  var others = every_choice(cuts, fabric)
  others.retain(choice => not by_rules.has(choice))
  by_rules + others
}

// Starts by rotating nothing. Then for each cut, every choice so far is repeated with that one
// rotated too, unless it's a square or can't be.
fn every_choice(cuts: [Cut], fabric: Fabric) -> List<Choice> {
  claim every choice in result { choice.size == cuts.size }

  var choices: List<Choice> = [List.filled(cuts.size, false)]
  for at, cut in cuts {
    invariant every choice in choices { choice.size == cuts.size }

    if cut.width != cut.height and can_lie_both_ways(cut, fabric) {
      choices.append(choices.map(choice => also_rotating(at, choice)))
    }
  }

  choices
}

fn also_rotating(at: Size, take choice: Choice) -> Choice {
  choice[at] = true
  choice
}

// Which side to lay across the fabric, for a cut that can lie both ways. None of these always wins.
type RuleOfThumb = width_across | long_side_across | short_side_across | best_alone

fn RuleOfThumb.rotates(self, cut: Cut, fabric: Fabric) -> Bool {
  can_lie_both_ways(cut, fabric) and match self {
    :width_across => false
    :long_side_across => cut.height > cut.width
    :short_side_across => cut.height < cut.width
    :best_alone => length_alone(cut.height, cut.width, cut.count, fabric)
      < length_alone(cut.width, cut.height, cut.count, fabric)
  }
}

// The length of fabric that some rectangles would take, if they shared no strip with others.
fn length_alone(across: Side, along: Side, count: Size, fabric: Fabric) -> Eighths {
  along * count.ceil_div(fabric.usable_width / across)
}
