// The whole quilt that a design's blocks are sewn into, and what makes one fit to save.
import json { Json }
import ./layout { Fabric }
import ./measure { Eighths, inch }
import ./piece { Length, Name }

// `strip_width` is what's cut, with no seam allowance added.
pub data Binding is Json { fabric: Name, strip_width: Length = inch * 5 / 2 }

// `width` and `height` are the finished size of the blocks sewn together.
pub data Quilt is Json { width: Length, height: Length, binding: Binding? = none }

pub data Dimensions is Json { width: Eighths, height: Eighths }

pub fn Quilt.finished_size(self) -> Dimensions { Dimensions { width: @width, height: @height } }

// Something to cut for a quilt, besides its blocks.
pub data Part { fabric: Name, kind: Kind }

pub type Kind = binding(strip_width: Length)

pub fn Quilt.parts(self) -> List<Part> {
  var parts = List<Part>()
  if @binding is some(binding) {
    parts.push(Part { fabric: binding.fabric, kind: :binding(binding.strip_width) })
  }

  parts
}

pub fn Part.is_cut_from(self, fabric: Fabric) -> Bool { @fabric == fabric.name }

// Where a part is in its quilt's JSON.
pub fn Kind.field(self) -> Text {
  match self {
    :binding(_) => "binding"
  }
}

pub fn Kind.has_room_in(self, fabric: Fabric) -> Bool {
  match self {
    :binding(strip_width) => strip_width < fabric.usable_width
  }
}

pub type Problem = unknown_fabric(Kind) | narrow_fabric(Kind)

pub fn Quilt.problem(self, fabrics: [Fabric]) -> Problem? {
  for each in @parts() {
    fabric = fabrics.first_where(fabric => fabric.name == each.fabric)
      else return :unknown_fabric(each.kind)
    if not each.kind.has_room_in(fabric) { return :narrow_fabric(each.kind) }
  }

  none
}
