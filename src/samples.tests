// Fabrics, pieces and quilts that several modules' tests use.
import ./layout { Fabric }
import ./measure { inch }
import ./piece { Count, Length, Name, Piece, Shape }
import ./quilt { Backing, Binding, Border, Quilt }

pub fn fabric_of(
  name: Name,
  is_directional: Bool = false,
  usable_width: Length = inch * 40,
) -> Fabric {
  Fabric { name, usable_width, is_directional }
}

pub fn piece_of(
  fabric: Name,
  shape: Shape,
  width: Length,
  height: Length? = none,
  per_block: Count = 1,
) -> Piece {
  Piece { label: "A", fabric, shape, width, height, per_block }
}

// These quilts are all in the fabric `red`.
pub fn bordered(width: Length, height: Length, border_widths: [Length]) -> Quilt {
  Quilt { width, height, borders: border_widths.map(each => Border { fabric: "red", width: each }) }
}

pub fn seamless(width: Length, height: Length, border_width: Length) -> Quilt {
  Quilt {
    width,
    height,
    borders: [Border { fabric: "red", width: border_width, is_seamless: true }],
  }
}

pub fn bound(width: Length, height: Length) -> Quilt {
  Quilt { width, height, binding: Binding { fabric: "red" } }
}

pub fn backed(width: Length, height: Length) -> Quilt {
  Quilt { width, height, backing: Backing { fabric: "red" } }
}
