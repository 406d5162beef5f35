// What has to be cut for a quilt's borders, binding and backing.
import ./joining { Joined }
import ./layout { Cut, Fabric }
import ./measure { Eighths, inch }
import ./piece { Length, Name }
import ./quilt { Dimensions, Kind, Quilt }
import ./strips { Side }

// This is for turning the corners, and for joining the two ends.
const extra_binding = inch * 10

pub fn from_fabric(whole: Quilt, fabric: Fabric) -> List<Cut> {
  whole.parts()
    .filter(each => each.is_cut_from(fabric))
    .map(each => cut_for(each.kind, whole, fabric))
}

fn cut_for(kind: Kind, whole: Quilt, fabric: Fabric) -> Cut {
  match kind {
    :binding(strip_width) => binding_cut(whole.finished_size(), strip_width, fabric)
  }
}

fn binding_cut(size: Dimensions, strip_width: Length, fabric: Fabric) -> Cut {
  length = (size.width + size.height) * 2 + extra_binding
  count = joining.strips_needed(length, fabric.usable_width, loss: strip_width)
  full_strips("binding", :binding, strip_width, count, fabric)
}

// These fill the usable width, so nothing else is packed into their strips.
fn full_strips(label: Name, joined: Joined, along: Side, count: Size, fabric: Fabric) -> Cut {
  Cut { label, shape: :rectangle, width: fabric.usable_width, height: along, count, joined }
}
