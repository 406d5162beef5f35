// Works out how much of each fabric to buy for a design, and how to cut it.
import json { Json }
import ./design { Design }
import ./layout { Cut, Fabric }
import ./measure { Eighths, Yards, yard }
import ./piece { Name, Piece }
import ./strips { Strip }

// The step by which the shop cuts fabric.
pub type Increment = Yards where 0 < it.length <= yard * 10, "must be over 0, and at most 10 yards"

pub data Quote is Json { increment: Increment, fabrics: List<FabricQuote> }

// A run in one of the `strips` names its cut by its position in `cuts`.
pub data FabricQuote {
  fabric: Name,
  is_directional: Bool,
  yards: Yards,
  strips_length: Eighths,
  cuts: List<Cut>,
  strips: List<Strip>,
}

pub fn for_design(plan: Design, increment: Increment) -> Quote {
  require plan.problem() is none
  claim result.fabrics.size == plan.fabrics.size
  claim every at, quoted in result.fabrics {
    spec fabric = plan.fabrics[at]
    quoted.fabric == fabric.name
      and quoted.is_directional == fabric.is_directional
      and quoted.cuts == cuts_from(plan, fabric)
      and layout.is_sound(quoted.strips, quoted.cuts, fabric)
      and buys_just_enough(quoted, increment)
  }

  Quote { increment, fabrics: plan.fabrics.map(fabric => for_fabric(plan, fabric, increment)) }
}

// The yardage is the fewest whole increments that cover the strips.
spec fn buys_just_enough(quoted: FabricQuote, increment: Increment) -> Bool {
  needed = quoted.strips.sum(strip => Int(strip.length) * strip.copies)
  (bought, step) = (Int(quoted.yards.length), Int(increment.length))
  Int(quoted.strips_length) == needed and needed <= bought < needed + step and bought % step == 0
}

fn for_fabric(plan: Design, fabric: Fabric, increment: Increment) -> FabricQuote {
  claim result.fabric == fabric.name and result.is_directional == fabric.is_directional
  claim result.cuts == cuts_from(plan, fabric)
  claim layout.is_sound(result.strips, result.cuts, fabric) and buys_just_enough(result, increment)

  cuts = cuts_from(plan, fabric)
  laid = layout.lay_out(cuts, fabric)
  strips_length = strips.total_length(laid)
  yards = Yards { length: Eighths(Int(strips_length).round_up(Int(increment.length))) }
  FabricQuote {
    fabric: fabric.name,
    is_directional: fabric.is_directional,
    yards,
    strips_length,
    cuts,
    strips: laid,
  }
}

// Returns a cut for each of the pieces that use this fabric.
fn cuts_from(plan: Design, fabric: Fabric) -> List<Cut> {
  // No piece is left out, or cut too small, or too few times for the whole quilt.
  claim every each in plan.pieces {
    if each.fabric == fabric.name {
      any cut in result {
        cut.label == each.label
          and cut.width == each.cut_size(plan.seam_allowance).width
          and cut.height == each.cut_size(plan.seam_allowance).height
          and cut.count == each.cuts_needed(plan.blocks, fabric.is_directional)
      }
    }
  }

  claim result.size == plan.pieces.count(each => each.fabric == fabric.name)

  plan.pieces.filter(each => each.fabric == fabric.name).map(each => cut_for(each, plan, fabric))
}

fn cut_for(wanted: Piece, plan: Design, fabric: Fabric) -> Cut {
  size = wanted.cut_size(plan.seam_allowance)
  count = wanted.cuts_needed(plan.blocks, fabric.is_directional)
  Cut { label: wanted.label, shape: wanted.shape, width: size.width, height: size.height, count }
}
