// What a quilt's cuts have to be, in exact eighths of an inch. Only claims use this.
part of quilt_cuts

// Whether there's one cut for each of the quilt's parts that comes from this fabric, in order.
pub spec fn are_cuts_of(cuts: [Cut], whole: Quilt, fabric: Fabric, seam: Int) -> Bool {
  parts = whole.parts().filter(each => {
    each.fabric == fabric.name and if each.kind is :sides(_, _) { fabric.is_directional }
  })

  cuts.size == parts.size
    and every at, each in parts { is_cut_for(cuts[at], each.kind, whole, fabric, seam) }
}

spec fn is_cut_for(cut: Cut, kind: Kind, whole: Quilt, fabric: Fabric, seam: Int) -> Bool {
  (width, height) = (whole.width_with(whole.borders.size), whole.height_with(whole.borders.size))
  cut.shape is :rectangle and match kind {
    :border(at, border_width) => cut.label.bytes == "border " + decimal(at + 1)
      and makes_border(
        cut,
        whole.width_with(at),
        whole.height_with(at),
        Int(border_width),
        fabric,
        seam,
      )
    :sides(at, border_width) | :seamless_sides(at, border_width) => cut.label.bytes
        == "border " + decimal(at + 1) + " sides"
      and cut.joined is none
      and cut.lie is :as_drawn
      and cut.count == 2
      and Int(cut.width) == Int(border_width) + 2 * seam
      and Int(cut.height) == whole.height_with(at) + 2 * seam
    :seamless_top_and_bottom(at, border_width) => cut.label.bytes
        == "border " + decimal(at + 1) + " top and bottom"
      and cut.joined is none
      and (if fabric.is_directional { cut.lie is :as_drawn } else { cut.lie is :rotated })
      and cut.count == 2
      and Int(cut.width) == whole.width_with(at) + 2 * Int(border_width) + 2 * seam
      and Int(cut.height) == Int(border_width) + 2 * seam
    :binding(strip_width) => cut.label == "binding"
      and cut.joined is some(:binding)
      and cut.lie is :as_drawn
      and cut.height == strip_width
      and joins_to(cut.count, cut.width, 2 * (width + height) + 10 * 8, Int(strip_width), fabric)
    :backing(overhang) => cut.label == "backing"
      and makes_backing(
        cut,
        width + 2 * (Int(overhang) + seam),
        height + 2 * (Int(overhang) + seam),
        fabric,
        seam,
      )
  }
}

// Whether there are whole lengths to fill the gap between the quilt without the border at `at` and
// the quilt with it, once their seams are sewn.
spec fn goes_round_without_seams(cuts: [Cut], whole: Quilt, at: Int, seam: Int) -> Bool {
  gap = whole.rim(at + 1) - whole.rim(at)
  (any cut in cuts { is_whole_pair(cut, gap, whole.height_with(at), seam) })
    and any cut in cuts { is_whole_pair(cut, whole.width_with(at + 1), gap, seam) }
}

spec fn is_whole_pair(cut: Cut, width: Int, height: Int, seam: Int) -> Bool {
  cut.joined is none
    and cut.count == 2
    and Int(cut.width) - 2 * seam == width
    and Int(cut.height) - 2 * seam == height
}

// Whether the strips span the fabric, and are just enough for `length` once they're joined.
spec fn joins_to(count: Int, across: Eighths, length: Int, loss: Int, fabric: Fabric) -> Bool {
  across == fabric.usable_width and joining.is_just_enough(count, length, Int(across), loss)
}

// `width` and `height` are those of the quilt so far.
spec fn makes_border(
  cut: Cut,
  width: Int,
  height: Int,
  border_width: Int,
  fabric: Fabric,
  seam: Int,
) -> Bool {
  cut.lie is :as_drawn and Int(cut.height) == border_width + 2 * seam and match cut.joined {
    some(:border(sides, top)) => not fabric.is_directional
      and Int(sides) == height + 2 * seam
      and Int(top) == width + 2 * border_width + 2 * seam
      and joins_to(cut.count, cut.width, 2 * Int(sides) + 2 * Int(top), 2 * seam, fabric)
    some(:top_and_bottom(top)) => fabric.is_directional
      and Int(top) == width + 2 * border_width + 2 * seam
      and joins_to(cut.count, cut.width, 2 * Int(top), 2 * seam, fabric)
    else => false
  }
}

// The panels cover `width` by `height`. They're rotated just when that's allowed and takes less.
spec fn makes_backing(cut: Cut, width: Int, height: Int, fabric: Fabric, seam: Int) -> Bool {
  usable = Int(fabric.usable_width)
  cut.joined is some(:backing) and match cut.lie {
    :as_drawn => Int(cut.height) == height
      and joins_to(cut.count, cut.width, width, 2 * seam, fabric)
      and every turned: Int {
        if not fabric.is_directional and joining.is_just_enough(turned, height, usable, 2 * seam) {
          cut.count * height <= turned * width
        }
      }
    :rotated => not fabric.is_directional
      and Int(cut.width) == width
      and joins_to(cut.count, cut.height, height, 2 * seam, fabric)
      and every upright: Int {
        if joining.is_just_enough(upright, width, usable, 2 * seam) {
          cut.count * width < upright * height
        }
      }
    :either_way => false
  }
}

spec fn area_of(cut: Cut) -> Int { cut.count * Int(cut.width) * Int(cut.height) }
