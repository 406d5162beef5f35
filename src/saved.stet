// Saved designs. Only this module can name their tables, and each of its functions reaches only the
// rows of the quilter that it's given. Another's design gets 404, as if it didn't exist.
import error
import json { Json }
import sql { Row }
import server/auth { Owner }
import server/db { Page, Tx }
import server/db_group
import server/row
import server/tables
import ./design { Design }
import ./layout { Fabric }
import ./piece { Count, Name, Piece, SeamAllowance }
import ./quilt { Quilt }

const max_designs_per_quilter = 1_000

type Designs {}

Designs is tables.OfMember {
  name = "design"
  member_column = "quilter_id"
}

type Fabrics {}

Fabrics is tables.OfMember {
  name = "fabric"
  member_column = "quilter_id"
}

type Pieces {}

Pieces is tables.OfMember {
  name = "piece"
  member_column = "quilter_id"
}

type Counters {}

Counters is tables.OfMember {
  name = "design_counter"
  member_column = "quilter_id"
}

data Heading is Row {
  version: Int,
  name: Name,
  blocks: Count,
  seam_allowance: SeamAllowance,
  quilt: json.AsText<Quilt>?,
}

// One design's rows, which are locked and saved together. A Map's keys are positions in the design.
data Group {
  heading: Heading? = none,
  fabrics: Map<Int, Fabric> = Map(),
  pieces: Map<Int, Piece> = Map(),
}

fn Group.tables(edit self, edit group_tables: db_group.Tables) {
  group_tables.row("design (quilter_id, id)", edit @heading)
  group_tables.rows("fabric (quilter_id, design_id, position)", edit @fabrics)
  group_tables.rows("piece (quilter_id, design_id, position)", edit @pieces)
}

fn Group.of(plan: Design, version: Int) -> Group {
  Group {
    heading: Heading {
      version,
      name: plan.name,
      blocks: plan.blocks,
      seam_allowance: plan.seam_allowance,
      quilt: plan.quilt.map(quilt => json.AsText(quilt)),
    },
    fabrics: by_position(plan.fabrics),
    pieces: by_position(plan.pieces),
  }
}

fn by_position<T: Copy + Owned>(items: [T]) -> Map<Int, T> {
  var rows = Map<Int, T>()
  for at, item in items { rows[at] = item }
  rows
}

fn Heading.to_design(self, fabrics: [Fabric], pieces: [Piece]) -> Design {
  Design {
    name: @name,
    blocks: @blocks,
    seam_allowance: @seam_allowance,
    fabrics,
    pieces,
    quilt: @quilt?.value,
  }
}

fn Group.is_valid(self) -> Bool {
  heading = @heading else return @fabrics.is_empty() and @pieces.is_empty()
  heading.to_design(@fabrics.values(), @pieces.values()).problem() is none
}

// What a device asks for. `seen_version` is the one that it read before it made its revision.
type Change = add(read Design) | revise(read Design, seen_version: Int) | remove

// This is the version check. `update` calls it for every change, while the design is locked, so its
// claims are about the rows as they're stored. A new kind of change has to keep them too.
fn Group.apply_if_current(edit self, change: Change) {
  // Nothing is saved over a design except by a device that has seen its latest version.
  claim if succeeds and (old self).heading is some(before) and @heading is some(after) {
    change is :revise(_, seen_version)
      and seen_version == before.version
      and after.version == before.version + 1
  }

  // A device that still has a deleted design can't bring it back.
  claim if succeeds and (old self).heading is none and @heading is some(after) {
    change is :add(_) and after.version == 1
  }

  match change {
    :add(plan) => {
      if @heading is not none { panic("a new id has no design yet") }
      self = Group.of(plan, 1)
    }
    :revise(plan, seen_version) => {
      if seen_version != error.found(@heading).version {
        fail error.conflict("this design has changed since you read it", code: "stale_version")
      }

      self = Group.of(plan, seen_version + 1)
    }
    :remove => {
      if @heading is none { fail error.not_found() }
      self = Group {}
    }
  }
}

// Locks a design, changes it and saves it. A claim in src/main.stet rules out other ways to write
// it.
fn update(edit tx: Tx, quilter: Owner, id: Int, change: Change) {
  key = db_group.owned_tables(Designs.writable(quilter))
    .with_table(Fabrics.writable(quilter))
    .with_table(Pieces.writable(quilter))
    .key(["{id}"])
  _ = db_group.update(
    edit tx,
    key,
    Group {},
    Group.tables,
    Group.is_valid,
    group => group.apply_if_current(change),
  )
}

pub data Receipt is Json { id: Int, version: Int }

pub fn add(edit tx: Tx, quilter: Owner, plan: Design) -> Receipt {
  plan.check()
  count = row.required(tx.one<Int>("select count(*) from {Designs.readable(quilter)}"))
  if count >= max_designs_per_quilter {
    fail error.conflict("delete a design to make room for this one", code: "too_many_designs")
  }

  id = next_id(edit tx, quilter)
  update(edit tx, quilter, id, :add(plan))
  Receipt { id, version: 1 }
}

// A deleted design's id is never used again, or a device that still had it could save over another.
fn next_id(edit tx: Tx, quilter: Owner) -> Int {
  row.required(tx.execute_one<Int>("""
    insert into {Counters.writable(quilter)} (last_id) values (1)
    on conflict (quilter_id) do update set last_id = design_counter.last_id + 1 returning last_id
    """))
}

// `version` goes up by one at each save.
pub data Versioned is Json { version: Int, design: Design }

pub fn find(edit tx: Tx, quilter: Owner, id: Int) -> Versioned {
  heading =
    error.found(tx.one<Heading>("select * from {Designs.readable(quilter)} where id = {id}"))
  fabrics = tx.all<Fabric>(
    "select * from {Fabrics.readable(quilter)} where design_id = {id} order by position"
  )
  pieces = tx.all<Piece>(
    "select * from {Pieces.readable(quilter)} where design_id = {id} order by position"
  )
  Versioned { version: heading.version, design: heading.to_design(fabrics, pieces) }
}

pub data Summary is Json, Row { id: Int, version: Int, name: Text }

pub fn list(edit tx: Tx, quilter: Owner, wanted: db.PageRequest) -> Page<Summary> {
  tx.page<Summary>(Designs.readable(quilter), "id", wanted)
}

// Saves `edited.design`, unless another device has saved since `edited.version` was read.
pub fn revise(edit tx: Tx, quilter: Owner, id: Int, edited: Versioned) -> Receipt {
  // The check is given the version that this device sent, and not one that was looked up for it.
  claim before Group.apply_if_current(_, change) {
    change is :revise(_, seen_version) and seen_version == edited.version
  }

  edited.design.check("design.")
  update(edit tx, quilter, id, :revise(edited.design, seen_version: edited.version))
  Receipt { id, version: edited.version + 1 }
}

pub fn remove(edit tx: Tx, quilter: Owner, id: Int) { update(edit tx, quilter, id, :remove) }
