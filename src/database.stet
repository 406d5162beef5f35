// The tables, which every statement in the program is checked against.
import server/db
import server/db_group
import server/idempotency_sql
import server/members_sql
import server/session_sql

pub type Migrations {}

// At startup the server runs any of these that it hasn't run before. To change a table, add a step
// at the end, and never edit one that has run.
pub Migrations is db.Schema {
  steps = [
    // Another app has another id, so neither starts on the other's database.
    db.app_id("b54b6c2f2ca09f28"),
    idempotency_sql.create_table,
    members_sql.create_table,
    session_sql.create_table,
    db_group.create_table,

    // A length is kept as its exact text in inches, such as "2 7/8".
    db.step(
      "create_designs",
      """
        create table design (
          quilter_id text not null references st_member,
          id bigserial,
          version bigint not null,
          name text not null,
          blocks integer not null,
          seam_allowance text not null,
          primary key (quilter_id, id));
        create table fabric (
          quilter_id text not null,
          design_id bigint not null,
          position integer not null,
          name text not null,
          usable_width text not null,
          is_directional boolean not null,
          primary key (quilter_id, design_id, position),
          foreign key (quilter_id, design_id) references design);
        create table piece (
          quilter_id text not null,
          design_id bigint not null,
          position integer not null,
          label text not null,
          fabric text not null,
          shape text not null,
          width text not null,
          height text,
          per_block integer not null,
          primary key (quilter_id, design_id, position),
          foreign key (quilter_id, design_id) references design)
        """,
    ),

    // Each quilter numbers their own designs, since one sequence shows how many the others have
    // saved. Those who have already joined go on from a round number past the sequence, so that
    // none of its ids comes back. With it gone, an older build can't hand out an id that's in use.
    db.step(
      "number_designs_by_quilter",
      """
        alter table design alter id drop default;
        create table design_counter (
          quilter_id text primary key references st_member,
          last_id bigint not null);
        insert into design_counter (quilter_id, last_id)
          select id, (last_value / 1000000 + 1) * 1000000 from st_member, design_id_seq;
        drop sequence design_id_seq
        """,
    ).block_rollback(),

    // A quilt is small, and is only read or saved whole. An older build would leave it out of a
    // quote, and so say to buy too little.
    db.step("add_design_quilt", "alter table design add column quilt jsonb").block_rollback(),

    // No table changes, but an older build would quote a seamless border as joined strips, and so
    // say to buy too little.
    db.step("allow_seamless_borders", "select 1 as seamless_borders").block_rollback(),
  ]
}
