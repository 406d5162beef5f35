// A block design, and what makes one fit to save.
import error
import json { Json }
import ./layout { Fabric }
import ./measure { inch }
import ./piece { Count, Name, Piece, SeamAllowance }
import ./quilt { Quilt }

type Fabrics = List<Fabric> where it.size <= 100, "must have at most 100 fabrics"
type Pieces = List<Piece> where it.size <= 500, "must have at most 500 pieces"

// `blocks` is how many times the quilt repeats the block.
pub data Design is Json {
  name: Name,
  blocks: Count,
  seam_allowance: SeamAllowance = inch / 4,
  fabrics: Fabrics,
  pieces: Pieces,
  quilt: Quilt? = none,
}

// A Size is the position of the fabric or the piece that's at fault.
pub type Problem =
  | repeated_fabric(Size)
  | unknown_fabric(Size)
  | piece_too_wide(Size)
  | in_quilt(quilt.Problem)

pub fn Design.problem(self) -> Problem? {
  // A design is accepted just when every piece can be cut from the one fabric that it names, and
  // so can every part of its quilt.
  claim (result is none)
    == (@has_distinct_fabrics()
      and (every each in @pieces { @can_cut(each) })
      and if @quilt is some(quilt) { quilt.can_be_made(@fabrics, Int(@seam_allowance)) })

  for at, fabric in @fabrics {
    if @fabrics[..at].any(earlier => earlier.name == fabric.name) { return :repeated_fabric(at) }
  }

  for at, each in @pieces {
    fabric = layout.fabric_named(each.fabric, @fabrics) else return :unknown_fabric(at)
    size = each.cut_size(@seam_allowance)
    if not fabric.fits_some_way_round(size.width, size.height) { return :piece_too_wide(at) }
  }

  quilt = try @quilt
  :in_quilt(try quilt.problem(@fabrics, @seam_allowance))
}

spec fn Design.has_distinct_fabrics(self) -> Bool {
  every i in 0..@fabrics.size {
    every j in 0..i { @fabrics[j].name != @fabrics[i].name }
  }
}

spec fn Design.can_cut(self, wanted: Piece) -> Bool {
  size = wanted.cut_size(@seam_allowance)
  any fabric in @fabrics {
    fabric.name == wanted.fabric and fabric.fits_some_way_round(size.width, size.height)
  }
}

// Fails with a 400 that names the field at fault. `path` says where the design is in the request.
pub fn Design.check(self, path: Str = "") {
  claim succeeds == (@problem() is none)

  problem = @problem() else return
  (field, refusal) = match problem {
    :repeated_fabric(at) => (
      "fabrics[{at}].name",
      error.bad_request("two fabrics have this name", code: "repeated_fabric"),
    )
    :unknown_fabric(at) => ("pieces[{at}].fabric", unknown_fabric())
    :piece_too_wide(at) => (
      "pieces[{at}].width",
      error.bad_request(
        "with its seam allowances, this piece is wider than its fabric",
        code: "too_wide",
      ),
    )
    :in_quilt(inner) => quilt_refusal(inner)
  }

  fail error.with_field(refusal, "{path}{field}")
}

// Returns the field at fault, and the 400.
fn quilt_refusal(problem: quilt.Problem) -> (Text, error.Error) {
  match problem {
    :width_over_limit => ("quilt.width", too_large())
    :height_over_limit => ("quilt.height", too_large())
    :unknown_fabric(part) => ("quilt.{part.field()}.fabric", unknown_fabric())
    :no_room_to_join(part) => (
      "quilt.{part.field()}.fabric",
      error.bad_request("one join would use up this fabric's whole width", code: "too_narrow"),
    )
    :no_room_for_one_way_sides(at) => (
      "quilt.borders[{at}].width",
      error.bad_request(
        "with its seam allowances, this border's side is wider than its one-way print",
        code: "too_wide",
      ),
    )
    :no_room_for_seamless_width(at) => (
      "quilt.borders[{at}].width",
      error.bad_request(
        "with its seam allowances, this seamless border is wider than its fabric",
        code: "too_wide",
      ),
    )
    :no_room_for_one_way_top(at) => (
      "quilt.borders[{at}].is_seamless",
      error.bad_request(
        "this border's top and bottom are too long to cut whole without rotating its one-way print",
        code: "too_wide",
      ),
    )
  }
}

fn unknown_fabric() -> error.Error {
  error.bad_request("the design has no fabric of this name", code: "unknown_fabric")
}

fn too_large() -> error.Error {
  error.bad_request("with its borders, the quilt is over 1000 inches", code: "too_large")
}
