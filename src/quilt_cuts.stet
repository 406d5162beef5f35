// What has to be cut for a quilt's borders, binding and backing.
part quilt_cuts_rules

import ./joining { Joined }
import ./layout { Cut, Fabric, Lie }
import ./measure { Eighths, inch }
import ./piece { Length, Name, SeamAllowance }
import ./quilt { Dimensions, Kind, Overhang, Quilt }
import ./strips { Side }

// This is for turning the corners, and for joining the two ends.
const extra_binding = inch * 10

pub fn from_fabric(whole: Quilt, fabric: Fabric, seam: SeamAllowance) -> List<Cut> {
  proved require whole.is_within_limits()
  proved require every each in whole.parts() {
    if each.is_cut_from(fabric) { each.kind.has_room_in(whole, fabric, seam) }
  }

  claim never panics
  claim terminates
  claim are_cuts_of(result, whole, fabric, Int(seam))
  claim every at, border in whole.borders {
    if border.is_seamless and border.fabric == fabric.name {
      goes_round_without_seams(result, whole, at, Int(seam))
    }
  }

  claim result.size <= 22
    and every cut in result { fabric.can_yield(cut) and layout.is_within_limits(cut) }

  whole.parts()
    .filter(each => each.is_cut_from(fabric))
    .map(each => cut_for(each.kind, whole, fabric, seam))
}

fn cut_for(kind: Kind, whole: Quilt, fabric: Fabric, seam: SeamAllowance) -> Cut {
  proved require whole.is_within_limits() and kind.has_room_in(whole, fabric, seam)
  proved require whole.agrees_with(kind)
  claim is_cut_for(result, kind, whole, fabric, Int(seam))
  claim fabric.can_yield(result) and layout.is_within_limits(result)

  match kind {
    :border(at, width) => border_cut("border {at + 1}", whole.size_with(at), width, fabric, seam)
    :sides(at, width) | :seamless_sides(at, width) =>
      sides_cut("border {at + 1} sides", whole.size_with(at), width, seam)
    :seamless_top_and_bottom(at, width) =>
      top_and_bottom_cut("border {at + 1} top and bottom", whole.size_with(at), width, fabric, seam)
    :binding(strip_width) => binding_cut(whole.finished_size(), strip_width, fabric)
    :backing(overhang) => backing_cut(whole.finished_size(), overhang, fabric, seam)
  }
}

// The sides go on first, and the top and bottom then span them too. Sides that were cut across a
// one-way print would be turned, so they're left out.
fn border_cut(
  label: Name,
  inside: Dimensions,
  width: Length,
  fabric: Fabric,
  seam: SeamAllowance,
) -> Cut {
  // The strips have as much fabric in them as the border adds to the quilt, less any whole sides.
  spec added = 2 * Int(width) * (Int(inside.width) + Int(inside.height) + 2 * Int(width))
  spec in_sides = if fabric.is_directional { 2 * Int(width) * Int(inside.height) } else { 0 }
  claim area_of(result) >= added - in_sides

  (sides, top) = (inside.height + seam * 2, inside.width + width * 2 + seam * 2)
  (joined, length) = if fabric.is_directional {
    (Joined.top_and_bottom(top), top * 2)
  } else {
    (Joined.border(sides, top), (sides + top) * 2)
  }

  count = joining.strips_needed(length, fabric.usable_width, loss: seam * 2)
  full_strips(label, joined, width + seam * 2, count, fabric)
}

fn sides_cut(label: Name, inside: Dimensions, width: Length, seam: SeamAllowance) -> Cut {
  Cut {
    label,
    shape: :rectangle,
    width: width + seam * 2,
    height: inside.height + seam * 2,
    count: 2,
    lie: :as_drawn,
  }
}

// These are rotated to lie along the bolt, unless that would turn a one-way print.
fn top_and_bottom_cut(
  label: Name,
  inside: Dimensions,
  width: Length,
  fabric: Fabric,
  seam: SeamAllowance,
) -> Cut {
  Cut {
    label,
    shape: :rectangle,
    width: inside.width + width * 2 + seam * 2,
    height: width + seam * 2,
    count: 2,
    lie: if fabric.is_directional { :as_drawn } else { :rotated },
  }
}

fn binding_cut(size: Dimensions, strip_width: Length, fabric: Fabric) -> Cut {
  // However much the joins use up, the binding goes all the way round.
  claim result.count * Int(result.width) - (result.count - 1) * Int(result.height)
    > 2 * (Int(size.width) + Int(size.height))

  length = (size.width + size.height) * 2 + extra_binding
  count = joining.strips_needed(length, fabric.usable_width, loss: strip_width)
  full_strips("binding", :binding, strip_width, count, fabric)
}

// A tie isn't rotated.
fn backing_cut(size: Dimensions, overhang: Overhang, fabric: Fabric, seam: SeamAllowance) -> Cut {
  proved require Int(size.width) <= 1_000 * 8 and Int(size.height) <= 1_000 * 8
  proved require 2 * Int(seam) < Int(fabric.usable_width)
  claim never panics

  spec margins = 2 * (Int(overhang) + Int(seam))
  claim makes_backing(
    result,
    Int(size.width) + margins,
    Int(size.height) + margins,
    fabric,
    Int(seam),
  )

  // The back never has less fabric in it than the front.
  claim area_of(result) >= Int(size.width) * Int(size.height)

  (width, height) = (size.width + (overhang + seam) * 2, size.height + (overhang + seam) * 2)
  upright = joining.strips_needed(width, fabric.usable_width, loss: seam * 2)
  turned = joining.strips_needed(height, fabric.usable_width, loss: seam * 2)
  if not fabric.is_directional and width * turned < height * upright {
    full_strips("backing", :backing, width, turned, fabric, lie: :rotated)
  } else {
    full_strips("backing", :backing, height, upright, fabric)
  }
}

// These fill the usable width, so nothing else is packed into their strips.
fn full_strips(
  label: Name,
  joined: Joined,
  along: Side,
  count: Size,
  fabric: Fabric,
  lie: Lie = :as_drawn,
) -> Cut {
  across = fabric.usable_width
  (width, height) = if lie is :rotated { (along, across) } else { (across, along) }
  Cut { label, shape: :rectangle, width, height, count, lie, joined }
}
