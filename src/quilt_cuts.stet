// What has to be cut for a quilt's borders, binding and backing.
part quilt_cuts_rules

import ./joining { Joined }
import ./layout { Cut, Fabric, Lie }
import ./measure { Eighths, inch }
import ./piece { Length, Name, SeamAllowance }
import ./quilt { Dimensions, Overhang, Quilt }
import ./strips { Side }

// This is for turning the corners, and for joining the two ends.
const extra_binding = inch * 10

pub fn from_fabric(quilt: Quilt, fabric: Fabric, seam: SeamAllowance) -> List<Cut> {
  proved require quilt.is_within_limits() and quilt.has_room_in(fabric, Int(seam))
  claim never panics
  claim terminates
  claim are_cuts_of(result, quilt, fabric, Int(seam))
  claim every at, border in quilt.borders {
    if border.is_seamless and border.fabric == fabric.name {
      goes_round_without_seams(result, quilt, at, Int(seam))
    }
  }

  claim result.size <= 2 * quilt.borders.size + 2  // The last two are a binding and a backing.
  claim every cut in result {
    fabric.fits_as_it_must_lie(cut) and layout.is_within_limits(cut)
  }

  var cuts = List<Cut>()
  for at, border in quilt.borders {
    invariant are_cuts_of_borders(cuts, quilt, at, fabric, Int(seam)) and cuts.size <= 2 * at
    invariant every i, done in quilt.borders[..at] {
      if done.is_seamless and done.fabric == fabric.name {
        goes_round_without_seams(cuts, quilt, i, Int(seam))
      }
    }

    if border.fabric == fabric.name { cuts.append(border_cuts(quilt, at, fabric, seam)) }
  }

  if quilt.binding is some(binding) and binding.fabric == fabric.name {
    cuts.push(binding_cut(quilt.finished_size(), binding.strip_width, fabric))
  }

  if quilt.backing is some(backing) and backing.fabric == fabric.name {
    cuts.push(backing_cut(quilt.finished_size(), backing.overhang, fabric, seam))
  }

  cuts
}

// The sides go on first, and the top and bottom then span them too.
fn border_cuts(quilt: Quilt, at: Size, fabric: Fabric, seam: SeamAllowance) -> List<Cut> {
  proved require at < quilt.borders.size and quilt.borders[at].fabric == fabric.name
  proved require quilt.is_within_limits() and quilt.has_room_in(fabric, Int(seam))
  claim are_border_cuts(result, quilt, at, fabric, Int(seam))
  claim every cut in result {
    fabric.fits_as_it_must_lie(cut) and layout.is_within_limits(cut)
  }

  // The joined strips have as much fabric in them as they add to the quilt.
  claim if not quilt.borders[at].is_seamless {
    area_of(result[0]) >= area_to_join(quilt, at, fabric)
  }

  (border, inside) = (quilt.borders[at], quilt.size_with(at))
  width = border.width + seam * 2
  (sides, top) = (inside.height + seam * 2, inside.width + border.width * 2 + seam * 2)
  label = "border {at + 1}"
  match border.joins_in(fabric) {
    :all_four => [joined_cut(label, :border(sides, top), width, (sides + top) * 2, fabric, seam)]
    :top_and_bottom => [
      joined_cut(label, :top_and_bottom(top), width, top * 2, fabric, seam),
      sides_cut(label, width, sides),
    ]
    :seamless => [sides_cut(label, width, sides), top_and_bottom_cut(label, width, top, fabric)]
  }
}

// Strips of `width` that come to `length` once they're joined.
fn joined_cut(
  label: Name,
  joined: Joined,
  width: Side,
  length: Side,
  fabric: Fabric,
  seam: SeamAllowance,
) -> Cut {
  count = joining.strips_needed(length, fabric.usable_width, loss: seam * 2)
  full_strips(label, joined, width, count, fabric)
}

fn sides_cut(border_label: Str, width: Side, length: Side) -> Cut {
  label = "{border_label} sides"
  Cut { label, shape: :rectangle, width, height: length, count: 2, lie: :as_drawn }
}

// These are rotated to lie along the bolt, unless that would turn a one-way print.
fn top_and_bottom_cut(border_label: Str, width: Side, length: Side, fabric: Fabric) -> Cut {
  label = "{border_label} top and bottom"
  lie: Lie = if fabric.is_directional { :as_drawn } else { :rotated }
  Cut { label, shape: :rectangle, width: length, height: width, count: 2, lie }
}

fn binding_cut(size: Dimensions, strip_width: Length, fabric: Fabric) -> Cut {
  // However much the joins use up, the binding goes all the way round.
  claim result.count * Int(result.width) - (result.count - 1) * Int(result.height)
    > 2 * (Int(size.width) + Int(size.height))

  length = (size.width + size.height) * 2 + extra_binding
  count = joining.strips_needed(length, fabric.usable_width, loss: strip_width)
  full_strips("binding", :binding, strip_width, count, fabric)
}

// A tie isn't rotated.
fn backing_cut(size: Dimensions, overhang: Overhang, fabric: Fabric, seam: SeamAllowance) -> Cut {
  proved require Int(size.width) <= 1_000 * 8 and Int(size.height) <= 1_000 * 8
  proved require 2 * Int(seam) < Int(fabric.usable_width)
  claim never panics

  spec margins = 2 * (Int(overhang) + Int(seam))
  claim makes_backing(
    result,
    Int(size.width) + margins,
    Int(size.height) + margins,
    fabric,
    Int(seam),
  )

  // The back never has less fabric in it than the front.
  claim area_of(result) >= Int(size.width) * Int(size.height)

  (width, height) = (size.width + (overhang + seam) * 2, size.height + (overhang + seam) * 2)
  upright = joining.strips_needed(width, fabric.usable_width, loss: seam * 2)
  turned = joining.strips_needed(height, fabric.usable_width, loss: seam * 2)
  if not fabric.is_directional and width * turned < height * upright {
    full_strips("backing", :backing, width, turned, fabric, lie: :rotated)
  } else {
    full_strips("backing", :backing, height, upright, fabric)
  }
}

// These fill the usable width, so nothing else is packed into their strips.
fn full_strips(
  label: Name,
  joined: Joined,
  along: Side,
  count: Size,
  fabric: Fabric,
  lie: Lie = :as_drawn,
) -> Cut {
  across = fabric.usable_width
  (width, height) = if lie is :rotated { (along, across) } else { (across, along) }
  Cut { label, shape: :rectangle, width, height, count, lie, joined }
}
