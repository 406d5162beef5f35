// The whole quilt that a design's blocks are sewn into, and what makes one fit to save.
import json { Json }
import ./layout { Fabric }
import ./measure { Eighths, inch }
import ./piece { Length, Name, SeamAllowance }
import ./strips { Side }

// A seamless border's four lengths are each cut whole, and not from joined strips.
pub data Border is Json { fabric: Name, width: Length, is_seamless: Bool = false }

type Borders = List<Border> where it.size <= 10, "must have at most 10 borders"

// `strip_width` is what's cut, with no seam allowance added.
pub data Binding is Json { fabric: Name, strip_width: Length = inch * 5 / 2 }

pub type Overhang = Eighths where 0 <= it <= inch * 12, "must be 0 to 12 inches"
pub data Backing is Json { fabric: Name, overhang: Overhang = inch * 4 }

// `width` and `height` are the finished size of the blocks sewn together. The innermost border is
// first.
pub data Quilt is Json {
  width: Length,
  height: Length,
  borders: Borders = [],
  binding: Binding? = none,
  backing: Backing? = none,
}

pub data Dimensions is Json { width: Side, height: Side }

// How far the first few borders reach past the blocks, on each side.
pub spec fn Quilt.rim(self, border_count: Int) -> Int {
  @borders[..border_count.clamp(0, @borders.size)].sum(border => Int(border.width))
}

pub spec fn Quilt.width_with(self, border_count: Int) -> Int {
  Int(@width) + 2 * @rim(border_count)
}

pub spec fn Quilt.height_with(self, border_count: Int) -> Int {
  Int(@height) + 2 * @rim(border_count)
}

// The size with just the first few borders sewn on.
pub fn Quilt.size_with(self, border_count: Size) -> Dimensions {
  claim Int(result.width) == @width_with(border_count)
    and Int(result.height) == @height_with(border_count)

  added = Eighths(2 * @borders.first_items(border_count).sum(border => Int(border.width)))
  Dimensions { width: @width + added, height: @height + added }
}

pub fn Quilt.finished_size(self) -> Dimensions { @size_with(@borders.size) }

// Something to cut for a quilt, besides its blocks.
pub data Part { fabric: Name, kind: Kind }

// A joined border's `sides` are a part of their own only in a one-way print, where they're cut
// whole.
pub type Kind =
  | border(at: Size, width: Length)
  | sides(at: Size, width: Length)
  | seamless_sides(at: Size, width: Length)
  | seamless_top_and_bottom(at: Size, width: Length)
  | binding(strip_width: Length)
  | backing(Overhang)

pub fn Quilt.parts(self) -> List<Part> {
  claim never panics
  claim terminates

  // Each part that the quilt has is listed once, in order, and nothing else is.
  spec end = 2 * @borders.size
  claim result.size
    == end + (if @binding is none { 0 } else { 1 }) + (if @backing is none { 0 } else { 1 })
  claim every at, border in @borders {
    spec (first, second) = (result[2 * at], result[2 * at + 1])
    first.fabric == border.fabric
      and second.fabric == border.fabric
      and if border.is_seamless {
        first.kind == :seamless_sides(at, border.width)
          and second.kind == :seamless_top_and_bottom(at, border.width)
      } else {
        first.kind == :border(at, border.width) and second.kind == :sides(at, border.width)
      }
  }

  claim if @binding is some(binding) {
    result[end] == Part { fabric: binding.fabric, kind: :binding(binding.strip_width) }
  }

  claim if @backing is some(backing) {
    result[result.size - 1] == Part { fabric: backing.fabric, kind: :backing(backing.overhang) }
  }

  claim every each in result { @agrees_with(each.kind) }

  var parts = List<Part>()
  for at, border in @borders {
    (first, second) = if border.is_seamless {
      (Kind.seamless_sides(at, border.width), Kind.seamless_top_and_bottom(at, border.width))
    } else {
      (Kind.border(at, border.width), Kind.sides(at, border.width))
    }

    parts.push(Part { fabric: border.fabric, kind: first })
    parts.push(Part { fabric: border.fabric, kind: second })
  }

  if @binding is some(binding) {
    parts.push(Part { fabric: binding.fabric, kind: :binding(binding.strip_width) })
  }

  if @backing is some(backing) {
    parts.push(Part { fabric: backing.fabric, kind: :backing(backing.overhang) })
  }

  parts
}

// A top and a bottom span their own border, so only its true width keeps them within the quilt's.
pub spec fn Quilt.agrees_with(self, kind: Kind) -> Bool {
  if kind is :seamless_top_and_bottom(at, width) {
    at < @borders.size and @borders[at].width == width
  }
}

pub fn Part.is_cut_from(self, fabric: Fabric) -> Bool {
  @fabric == fabric.name and (fabric.is_directional or @kind is not :sides(_, _))
}

// Where a part is in its quilt's JSON.
pub fn Kind.field(self) -> Text {
  match self {
    :border(at, _) | :sides(at, _) | :seamless_sides(at, _) | :seamless_top_and_bottom(at, _) =>
      "borders[{at}]"
    :binding(_) => "binding"
    :backing(_) => "backing"
  }
}

// Strips have to be wider than a join uses up, or adding one would gain nothing. A top and a bottom
// can't be rotated to lie along a one-way print, so there they have to fit across it.
pub fn Kind.has_room_in(self, whole: Quilt, fabric: Fabric, seam: SeamAllowance) -> Bool {
  match self {
    :border(_, _) | :backing(_) => seam * 2 < fabric.usable_width
    :sides(_, width) | :seamless_sides(_, width) => width + seam * 2 <= fabric.usable_width
    :seamless_top_and_bottom(at, width) => {
      across = if fabric.is_directional { whole.size_with(at).width + width * 2 } else { width }
      across + seam * 2 <= fabric.usable_width
    }
    :binding(strip_width) => strip_width < fabric.usable_width
  }
}

pub spec fn Quilt.is_within_limits(self) -> Bool {
  @width_with(@borders.size) <= 1_000 * 8 and @height_with(@borders.size) <= 1_000 * 8
}

// Whether the quilt isn't too large, and each of its fabrics is listed and is wide enough.
pub spec fn Quilt.can_be_made(self, fabrics: [Fabric], seam: Int) -> Bool {
  @is_within_limits()
    and (every at, border in @borders {
      any fabric in fabrics { can_cut_border(fabric, border, @width_with(at), seam) }
    })
    and (if @binding is some(binding) {
      any fabric in fabrics { can_join(fabric, binding.fabric, Int(binding.strip_width)) }
    })
    and if @backing is some(backing) {
      any fabric in fabrics { can_join(fabric, backing.fabric, 2 * seam) }
    }
}

// `inside_width` is that of the quilt so far.
spec fn can_cut_border(fabric: Fabric, border: Border, inside_width: Int, seam: Int) -> Bool {
  (width, usable) = (Int(border.width), Int(fabric.usable_width))
  if border.is_seamless {
    fabric.name == border.fabric
      and width + 2 * seam <= usable
      and if fabric.is_directional { inside_width + 2 * width + 2 * seam <= usable }
  } else {
    can_join(fabric, border.fabric, 2 * seam)
      and if fabric.is_directional { width + 2 * seam <= usable }
  }
}

spec fn can_join(fabric: Fabric, name: Str, loss: Int) -> Bool {
  fabric.name == name and Int(fabric.usable_width) > loss
}

pub type Problem = unknown_fabric(Kind) | narrow_fabric(Kind) | too_wide | too_high

pub fn Quilt.problem(self, fabrics: [Fabric], seam: SeamAllowance) -> Problem? {
  size = @finished_size()
  if size.width > piece.max_length { return :too_wide }
  if size.height > piece.max_length { return :too_high }

  for each in @parts() {
    fabric = fabrics.first_where(fabric => fabric.name == each.fabric)
      else return :unknown_fabric(each.kind)
    if each.is_cut_from(fabric) and not each.kind.has_room_in(self, fabric, seam) {
      return :narrow_fabric(each.kind)
    }
  }

  none
}
