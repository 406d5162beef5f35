// The quilt that a design's blocks are sewn into, and what makes one fit to save. Once it's
// accepted, src/quilt_cuts.stet says what to cut for it.
import json { Json }
import ./layout { Fabric }
import ./measure { Eighths, inch }
import ./piece { Length, Name, SeamAllowance }
import ./strips { Side }

// A border has four lengths: two sides, a top and a bottom.
pub data Border is Json { fabric: Name, width: Length, is_seamless: Bool = false }

type Borders = List<Border> where it.size <= 10, "must have at most 10 borders"

// Which of a border's lengths are cut from joined strips. The others are each cut in one piece.
pub type Joins = all_four | top_and_bottom | seamless

// Sides that were cut from strips across a one-way print would be turned.
pub fn Border.joins_in(self, fabric: Fabric) -> Joins {
  if @is_seamless { :seamless } else if fabric.is_directional { :top_and_bottom } else { :all_four }
}

// `strip_width` is what's cut, with no seam allowance added.
pub data Binding is Json { fabric: Name, strip_width: Length = inch * 5 / 2 }

pub type Overhang = Eighths where 0 <= it <= inch * 12, "must be 0 to 12 inches"
pub data Backing is Json { fabric: Name, overhang: Overhang = inch * 4 }

// `width` and `height` are the finished size of the blocks sewn together. The innermost border is
// first.
pub data Quilt is Json {
  width: Length,
  height: Length,
  borders: Borders = [],
  binding: Binding? = none,
  backing: Backing? = none,
}

pub data Dimensions is Json { width: Side, height: Side }

// How far the first few borders reach past the blocks, on each side.
pub spec fn Quilt.rim(self, border_count: Int) -> Int {
  @borders[..border_count.clamp(0, @borders.size)].sum(border => Int(border.width))
}

pub spec fn Quilt.width_with(self, border_count: Int) -> Int {
  Int(@width) + 2 * @rim(border_count)
}

pub spec fn Quilt.height_with(self, border_count: Int) -> Int {
  Int(@height) + 2 * @rim(border_count)
}

// The size with just the first few borders sewn on.
pub fn Quilt.size_with(self, border_count: Size) -> Dimensions {
  claim Int(result.width) == @width_with(border_count)
    and Int(result.height) == @height_with(border_count)

  added = Eighths(2 * @borders.first_items(border_count).sum(border => Int(border.width)))
  Dimensions { width: @width + added, height: @height + added }
}

pub fn Quilt.finished_size(self) -> Dimensions { @size_with(@borders.size) }

// Something in a quilt that names a fabric.
pub type Part = border(at: Size) | binding | backing

// Where a part is in its quilt's JSON.
pub fn Part.field(self) -> Text {
  match self {
    :border(at) => "borders[{at}]"
    :binding => "binding"
    :backing => "backing"
  }
}

// Each case is one refusal, which src/design.stet puts into words. A Size is a border's position.
pub type Problem =
  | width_over_limit
  | height_over_limit
  | unknown_fabric(Part)
  | no_room_to_join(Part)
  | no_room_for_one_way_sides(Size)
  | no_room_for_seamless_width(Size)
  | no_room_for_one_way_top(Size)

pub fn Quilt.problem(self, fabrics: [Fabric], seam: SeamAllowance) -> Problem? {
  size = @finished_size()
  if size.width > piece.max_length { return :width_over_limit }
  if size.height > piece.max_length { return :height_over_limit }

  for at, border in @borders {
    fabric = layout.fabric_named(border.fabric, fabrics) else return :unknown_fabric(:border(at))
    if @border_problem(at, fabric, seam) is some(problem) { return problem }
  }

  if @binding is some(binding) {
    fabric = layout.fabric_named(binding.fabric, fabrics) else return :unknown_fabric(:binding)
    if not has_room_to_join(fabric, loss: binding.strip_width) { return :no_room_to_join(:binding) }
  }

  if @backing is some(backing) {
    fabric = layout.fabric_named(backing.fabric, fabrics) else return :unknown_fabric(:backing)
    if not has_room_to_join(fabric, loss: seam * 2) { return :no_room_to_join(:backing) }
  }

  none
}

fn Quilt.border_problem(self, at: Size, fabric: Fabric, seam: SeamAllowance) -> Problem? {
  proved require at < @borders.size

  border = @borders[at]
  is_wider_than_fabric = border.width + seam * 2 > fabric.usable_width
  match border.joins_in(fabric) {
    :all_four | :top_and_bottom if not has_room_to_join(fabric, loss: seam * 2) =>
      :no_room_to_join(:border(at))
    :top_and_bottom if is_wider_than_fabric => :no_room_for_one_way_sides(at)
    :seamless if is_wider_than_fabric => :no_room_for_seamless_width(at)

    // A top and a bottom can't be rotated to lie along a one-way print, so they have to fit across.
    :seamless
      if fabric.is_directional and @size_with(at + 1).width + seam * 2 > fabric.usable_width =>
        :no_room_for_one_way_top(at)
    else => none
  }
}

// Strips have to be wider than a join uses up, or adding one would gain nothing.
fn has_room_to_join(fabric: Fabric, loss: Eighths) -> Bool { loss < fabric.usable_width }

pub spec fn Quilt.is_within_limits(self) -> Bool {
  @width_with(@borders.size) <= 1_000 * 8 and @height_with(@borders.size) <= 1_000 * 8
}

// Whether the quilt isn't too large, and each of its fabrics is listed and is wide enough.
pub spec fn Quilt.can_be_made(self, fabrics: [Fabric], seam: Int) -> Bool {
  @is_within_limits()
    and (every at, border in @borders {
      any fabric in fabrics { can_cut_border(fabric, border, @width_with(at), seam) }
    })
    and (if @binding is some(binding) {
      any fabric in fabrics { can_join(fabric, binding.fabric, Int(binding.strip_width)) }
    })
    and if @backing is some(backing) {
      any fabric in fabrics { can_join(fabric, backing.fabric, 2 * seam) }
    }
}

// Whether this fabric is wide enough for everything in the quilt that names it.
pub spec fn Quilt.has_room_in(self, fabric: Fabric, seam: Int) -> Bool {
  (every at, border in @borders {
    if border.fabric == fabric.name { can_cut_border(fabric, border, @width_with(at), seam) }
  })
    and (if @binding is some(binding) and binding.fabric == fabric.name {
      can_join(fabric, binding.fabric, Int(binding.strip_width))
    })
    and if @backing is some(backing) and backing.fabric == fabric.name {
      can_join(fabric, backing.fabric, 2 * seam)
    }
}

// `inside_width` is that of the quilt so far.
spec fn can_cut_border(fabric: Fabric, border: Border, inside_width: Int, seam: Int) -> Bool {
  (width, usable) = (Int(border.width), Int(fabric.usable_width))
  if border.is_seamless {
    fabric.name == border.fabric
      and width + 2 * seam <= usable
      and if fabric.is_directional { inside_width + 2 * width + 2 * seam <= usable }
  } else {
    can_join(fabric, border.fabric, 2 * seam)
      and if fabric.is_directional { width + 2 * seam <= usable }
  }
}

spec fn can_join(fabric: Fabric, name: Str, loss: Int) -> Bool {
  fabric.name == name and Int(fabric.usable_width) > loss
}
