// What a quilt's cuts have to be, in exact eighths of an inch. Only claims use this.
part of quilt_cuts

// Whether these are just the cuts that come from this fabric: those of its borders, from the
// innermost, and then any binding's and any backing's.
pub spec fn are_cuts_of(cuts: [Cut], quilt: Quilt, fabric: Fabric, seam: Int) -> Bool {
  (width, height) = (quilt.width_with(quilt.borders.size), quilt.height_with(quilt.borders.size))
  bindings = if quilt.binding is some(binding) and binding.fabric == fabric.name { 1 } else { 0 }
  backings = if quilt.backing is some(backing) and backing.fabric == fabric.name { 1 } else { 0 }
  end = cuts.size - bindings - backings
  end >= 0
    and are_cuts_of_borders(cuts[..end], quilt, quilt.borders.size, fabric, seam)
    and (if bindings == 1 and quilt.binding is some(binding) {
      is_binding(cuts[end], width, height, Int(binding.strip_width), fabric)
    })
    and if backings == 1 and quilt.backing is some(backing) {
      margins = 2 * (Int(backing.overhang) + seam)
      makes_backing(cuts[cuts.size - 1], width + margins, height + margins, fabric, seam)
    }
}

// The same, for just the first few borders.
spec fn are_cuts_of_borders(
  cuts: [Cut],
  quilt: Quilt,
  border_count: Int,
  fabric: Fabric,
  seam: Int,
) -> Bool {
  decreases max(border_count, 0)

  at = border_count - 1
  border = quilt.borders.get(at) else return cuts.size == 0
  if border.fabric != fabric.name { return are_cuts_of_borders(cuts, quilt, at, fabric, seam) }
  start = cuts.size - if border.is_seamless or fabric.is_directional { 2 } else { 1 }
  start >= 0
    and are_cuts_of_borders(cuts[..start], quilt, at, fabric, seam)
    and are_border_cuts(cuts[start..], quilt, at, fabric, seam)
}

spec fn are_border_cuts(cuts: [Cut], quilt: Quilt, at: Int, fabric: Fabric, seam: Int) -> Bool {
  border = quilt.borders.get(at) else return false
  (width, height, border_width) = (quilt.width_with(at), quilt.height_with(at), Int(border.width))
  label = "border " + decimal(at + 1)
  if border.is_seamless {
    cuts.size == 2
      and is_rectangle(cuts[0], label + " sides")
      and is_unjoined_pair(cuts[0], border_width, height, seam)
      and cuts[0].lie is :as_drawn
      and is_rectangle(cuts[1], label + " top and bottom")
      and is_unjoined_pair(cuts[1], width + 2 * border_width, border_width, seam)
      and if fabric.is_directional { cuts[1].lie is :as_drawn } else { cuts[1].lie is :rotated }
  } else {
    cuts.size == (if fabric.is_directional { 2 } else { 1 })
      and is_rectangle(cuts[0], label)
      and makes_border(cuts[0], width, height, border_width, fabric, seam)
      and if fabric.is_directional {
        is_rectangle(cuts[1], label + " sides")
          and is_unjoined_pair(cuts[1], border_width, height, seam)
          and cuts[1].lie is :as_drawn
      }
  }
}

spec fn is_rectangle(cut: Cut, label: [u8]) -> Bool {
  cut.shape is :rectangle and cut.label.bytes == label
}

// `width` and `height` are those of the finished quilt.
spec fn is_binding(cut: Cut, width: Int, height: Int, strip_width: Int, fabric: Fabric) -> Bool {
  is_rectangle(cut, "binding")
    and cut.joined is some(:binding)
    and cut.lie is :as_drawn
    and Int(cut.height) == strip_width
    and joins_to(cut.count, cut.width, 2 * (width + height) + 10 * 8, strip_width, fabric)
}

// Whether there are unjoined lengths to fill the gap between the quilt without the border at `at`
// and the quilt with it, once their seams are sewn.
spec fn goes_round_without_seams(cuts: [Cut], quilt: Quilt, at: Int, seam: Int) -> Bool {
  gap = quilt.rim(at + 1) - quilt.rim(at)
  (any cut in cuts { is_unjoined_pair(cut, gap, quilt.height_with(at), seam) })
    and any cut in cuts { is_unjoined_pair(cut, quilt.width_with(at + 1), gap, seam) }
}

spec fn is_unjoined_pair(cut: Cut, width: Int, height: Int, seam: Int) -> Bool {
  cut.joined is none
    and cut.count == 2
    and Int(cut.width) - 2 * seam == width
    and Int(cut.height) - 2 * seam == height
}

// Whether the strips span the fabric, and are just enough for `length` once they're joined.
spec fn joins_to(count: Int, across: Eighths, length: Int, loss: Int, fabric: Fabric) -> Bool {
  across == fabric.usable_width and joining.is_just_enough(count, length, Int(across), loss)
}

// `width` and `height` are those of the quilt so far.
spec fn makes_border(
  cut: Cut,
  width: Int,
  height: Int,
  border_width: Int,
  fabric: Fabric,
  seam: Int,
) -> Bool {
  cut.lie is :as_drawn and Int(cut.height) == border_width + 2 * seam and match cut.joined {
    some(:border(sides, top)) => not fabric.is_directional
      and Int(sides) == height + 2 * seam
      and Int(top) == width + 2 * border_width + 2 * seam
      and joins_to(cut.count, cut.width, 2 * Int(sides) + 2 * Int(top), 2 * seam, fabric)
    some(:top_and_bottom(top)) => fabric.is_directional
      and Int(top) == width + 2 * border_width + 2 * seam
      and joins_to(cut.count, cut.width, 2 * Int(top), 2 * seam, fabric)
    else => false
  }
}

// The panels cover `width` by `height`. They're rotated just when that's allowed and takes less.
spec fn makes_backing(cut: Cut, width: Int, height: Int, fabric: Fabric, seam: Int) -> Bool {
  usable = Int(fabric.usable_width)
  is_rectangle(cut, "backing") and cut.joined is some(:backing) and match cut.lie {
    :as_drawn => Int(cut.height) == height
      and joins_to(cut.count, cut.width, width, 2 * seam, fabric)
      and every turned: Int {
        if not fabric.is_directional and joining.is_just_enough(turned, height, usable, 2 * seam) {
          cut.count * height <= turned * width
        }
      }
    :rotated => not fabric.is_directional
      and Int(cut.width) == width
      and joins_to(cut.count, cut.height, height, 2 * seam, fabric)
      and every upright: Int {
        if joining.is_just_enough(upright, width, usable, 2 * seam) {
          cut.count * width < upright * height
        }
      }
    :either_way => false
  }
}

spec fn area_of(cut: Cut) -> Int { cut.count * Int(cut.width) * Int(cut.height) }

// The area that the border at `at` adds to the quilt, less any sides that are cut in one piece.
spec fn area_to_join(quilt: Quilt, at: Int, fabric: Fabric) -> Int {
  border = quilt.borders.get(at) else return 0
  (width, height, border_width) = (quilt.width_with(at), quilt.height_with(at), Int(border.width))
  added = 2 * border_width * (width + height + 2 * border_width)
  added - if fabric.is_directional { 2 * border_width * height } else { 0 }
}
