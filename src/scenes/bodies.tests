// Designs and quilts as the scenes send them, in JSON.
import json

pub const plain: Str = `{"name":"Plain","blocks":9,"seam_allowance":"1/2","fabrics":[{"name":"blue","usable_width":"44","is_directional":false}],"pieces":[{"label":"all","fabric":"blue","shape":"square","width":"10","per_block":1}]}`

// A Sawtooth Star, with a twelve-inch block. This is just how the service writes it.
pub fn star(name: Str = "Star") -> Text {
  """
    \{"name":{json.quote(name)},"blocks":42,"seam_allowance":"1/4","fabrics":[
    \{"name":"cream","usable_width":"40","is_directional":false},
    \{"name":"red/white stripe","usable_width":"42 1/2","is_directional":true}],"pieces":[
    \{"label":"center","fabric":"red/white stripe","shape":"square","width":"6","per_block":1},
    \{"label":"point","fabric":"red/white stripe","shape":"half_square_triangle","width":"3","per_block":8},
    \{"label":"goose","fabric":"cream","shape":"quarter_square_triangle","width":"6","per_block":4},
    \{"label":"corner","fabric":"cream","shape":"square","width":"3","per_block":4},
    \{"label":"sashing","fabric":"cream","shape":"rectangle","width":"2","height":"12","per_block":2}]}
    """.replace("\n", "")
}

// A design whose block has no pieces, with one fabric.
pub fn red_quilt(quilt_json: Str, usable_width: Str = "40", is_directional: Bool = false) -> Text {
  red = json.object()
    .put("name", "red")
    .put("usable_width", usable_width)
    .put("is_directional", is_directional)
    .finish()
  json.object()
    .put("name", "Red")
    .put("blocks", 1)
    .raw_list("fabrics", [red])
    .raw_list("pieces", [])
    .raw("quilt", quilt_json)
    .finish()
}

// A quilt whose borders are all alike. `is_seamless` is only sent if it's given.
pub fn red_borders(
  count: Size,
  width: Str,
  size: (Str, Str) = ("9", "9"),
  is_seamless: Bool? = none,
) -> Text {
  var border = json.object().put("fabric", "red").put("width", width)
  if is_seamless is some(given) { border = border.put("is_seamless", given) }
  json.object()
    .put("width", size.0)
    .put("height", size.1)
    .raw_list("borders", List.filled(count, border.finish()))
    .finish()
}

// It's 84 inches square, inside a border of 4.
pub fn bed_quilt(is_seamless: Bool? = none) -> Text {
  red_quilt(red_borders(1, "4", ("84", "84"), is_seamless))
}

pub fn revision(version: Int, design_json: Str) -> Text {
  "\{\"version\":{version},\"design\":{design_json}}"
}

// Sets the value at a path such as "quilt.borders.0.width".
pub fn with_field(object_json: Str, path: Str, value_json: Str) -> Text {
  var tree = tree_of(object_json)
  expect tree.put_at(path.split('.').list(), tree_of(value_json))
  tree.json()
}

pub fn tree_of(text: Str) -> json.Tree {
  json.try_decode<json.Tree>(text) else panic("it isn't JSON")
}
