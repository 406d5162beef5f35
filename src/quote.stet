// Works out how much of each fabric to buy for a design, and how to cut it.
import json { Json }
import ./design { Design }
import ./layout { Cut, Fabric }
import ./measure { Eighths, Yards, yard }
import ./piece { Name, Piece }
import ./quilt { Dimensions }
import ./quilt_cuts
import ./strips { Strip }

// The step by which the shop cuts fabric.
pub type Increment = Yards where 0 < it.length <= yard * 10, "must be over 0, and at most 10 yards"

// `quilt` is the finished size, if the design has a quilt.
pub data Quote is Json { increment: Increment, quilt: Dimensions?, fabrics: List<FabricQuote> }

// A run in one of the `strips` names its cut by its position in `cuts`.
pub data FabricQuote {
  fabric: Name,
  is_directional: Bool,
  yards: Yards,
  strips_length: Eighths,
  cuts: List<Cut>,
  strips: List<Strip>,
}

pub fn for_design(plan: Design, increment: Increment) -> Quote {
  require plan.problem() is none

  // Every design that can be saved gets a quote.
  claim never panics
  claim terminates

  claim result.increment == increment and result.fabrics.size == plan.fabrics.size
  claim match plan.quilt {
    none => result.quilt is none
    some(quilt) => result.quilt is some(size)
      and Int(size.width) == quilt.width_with(quilt.borders.size)
      and Int(size.height) == quilt.height_with(quilt.borders.size)
  }

  claim every at, quoted in result.fabrics {
    spec fabric = plan.fabrics[at]
    quoted.fabric == fabric.name
      and quoted.is_directional == fabric.is_directional
      and are_cuts_of(quoted.cuts, plan, fabric)
      and layout.is_sound(quoted.strips, quoted.cuts, fabric)
      and buys_just_enough(quoted, increment)
  }

  Quote {
    increment,
    quilt: plan.quilt.map(quilt => quilt.finished_size()),
    fabrics: plan.fabrics.map(fabric => for_fabric(plan, fabric, increment)),
  }
}

// The yardage is the fewest whole increments that cover the strips.
spec fn buys_just_enough(quoted: FabricQuote, increment: Increment) -> Bool {
  needed = quoted.strips.sum(strip => Int(strip.length) * strip.copies)
  (bought, step) = (Int(quoted.yards.length), Int(increment.length))
  Int(quoted.strips_length) == needed and needed <= bought < needed + step and bought % step == 0
}

fn for_fabric(plan: Design, fabric: Fabric, increment: Increment) -> FabricQuote {
  proved require plan.problem() is none and plan.fabrics.has(fabric)
  claim result.fabric == fabric.name and result.is_directional == fabric.is_directional
  claim are_cuts_of(result.cuts, plan, fabric)
  claim layout.is_sound(result.strips, result.cuts, fabric) and buys_just_enough(result, increment)

  var cuts = block_cuts(plan, fabric)
  if plan.quilt is some(quilt) {
    cuts.append(quilt_cuts.from_fabric(quilt, fabric, plan.seam_allowance))
  }

  laid = layout.lay_out(cuts, fabric)
  strips_length = strips.total_length(laid)
  yards = Yards { length: Eighths(Int(strips_length).round_up(Int(increment.length))) }
  FabricQuote {
    fabric: fabric.name,
    is_directional: fabric.is_directional,
    yards,
    strips_length,
    cuts,
    strips: laid,
  }
}

// Whether the cuts are those of the block's pieces, and then those of any quilt.
spec fn are_cuts_of(cuts: [Cut], plan: Design, fabric: Fabric) -> Bool {
  quilt = plan.quilt else return are_block_cuts(cuts, plan, fabric)
  count = plan.pieces.filter(each => each.fabric == fabric.name).size
  count <= cuts.size
    and are_block_cuts(cuts[..count], plan, fabric)
    and quilt_cuts.are_cuts_of(cuts[count..], quilt, fabric, Int(plan.seam_allowance))
}

// Whether there's one cut for each piece that uses this fabric, in the design's order, with that
// piece's label and shape, its size with seam allowances, and its count for the whole quilt.
spec fn are_block_cuts(cuts: [Cut], plan: Design, fabric: Fabric) -> Bool {
  pieces = plan.pieces.filter(each => each.fabric == fabric.name)
  cuts.size == pieces.size and every at, each in pieces {
    cuts[at].label == each.label
      and cuts[at].shape == each.shape
      and cuts[at].lie is :either_way
      and cuts[at].joined is none
      and cuts[at].width == each.cut_size(plan.seam_allowance).width
      and cuts[at].height == each.cut_size(plan.seam_allowance).height
      and cuts[at].count == each.cuts_needed(plan.blocks, fabric.is_directional)
  }
}

fn block_cuts(plan: Design, fabric: Fabric) -> List<Cut> {
  claim are_block_cuts(result, plan, fabric)

  plan.pieces.filter(each => each.fabric == fabric.name).map(each => cut_for(each, plan, fabric))
}

fn cut_for(wanted: Piece, plan: Design, fabric: Fabric) -> Cut {
  size = wanted.cut_size(plan.seam_allowance)
  count = wanted.cuts_needed(plan.blocks, fabric.is_directional)
  Cut { label: wanted.label, shape: wanted.shape, width: size.width, height: size.height, count }
}
