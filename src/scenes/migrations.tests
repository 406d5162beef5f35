// Designs that older builds saved, which still have to open.
import error
import json
import keys { FakeKeys }
import sql
import server/db { Db }
import server/scenarios
import server/test_db
import ../main { with_old_rows }
import ../saved
import ./bodies { bed_quilt, plain, revision, star, with_field }
import ./steps { join, save }

with scenarios

// The test database accepts any client, so its password is empty.
with Keys, KeyChecks = FakeKeys.with_keys([("DATABASE_URL", "".bytes)])

test "ids from the shared sequence stay as they were, and aren't given out again" {
  // Ann has design 7. The sequence got to 9, so she may have deleted 8 and 9.
  old_rows: Sql = """
    insert into st_member (id, name, login_name, stamp) values ('a', 'ann', 'ann', '');
    insert into design values ('a', 7, 1, 'Old', 1, '1/4');
    select setval('design_id_seq', 9)
    """
  with_old_rows(old_rows, after_steps: 6, () => {
    with Db = test_db.of_scene() {
      ann = test_db.owner("a")
      kept = db.transaction(tx => saved.find(edit tx, ann, 7)).design
      expect kept.name == "Old"
      expect db.transaction(tx => saved.add(edit tx, ann, kept)).id == 1_000_001
    }

    expect save(join("bo"), star()) == "/designs/1"
  })
}

test "a design that was saved before there were quilts has none, and can be given one" {
  old_rows: Sql = """
    insert into st_member (id, name, login_name, stamp) values ('a', 'ann', 'ann', '');
    insert into design values ('a', 1, 1, 'Plain', 9, '1/2');
    insert into fabric values ('a', 1, 0, 'blue', '44', false);
    insert into piece values ('a', 1, 0, 'all', 'blue', 'square', '10', null, 1)
    """
  with_old_rows(old_rows, after_steps: 7, () => {
    with Db = test_db.of_scene() {
      ann = test_db.owner("a")
      expect json.encode(db.transaction(tx => saved.find(edit tx, ann, 1))) == revision(1, plain)

      quilted = with_field(plain, "quilt", `{"width":30,"height":30}`)
      edited = json.decode<saved.Versioned>(revision(1, quilted))
      expect db.transaction(tx => saved.revise(edit tx, ann, 1, edited)).version == 2
      expect db.transaction(tx => saved.find(edit tx, ann, 1)).design == edited.design
    }
  })
}

test "a border that was saved before any could be seamless isn't, and can be revised or deleted" {
  old_rows: Sql = """
    insert into st_member (id, name, login_name, stamp) values ('a', 'ann', 'ann', '');
    insert into design select 'a', id, 1, 'Red', 1, '1/4',
      '\{"width":"84","height":"84","borders":[\{"fabric":"red","width":"4"}]}'
      from generate_series(1, 2) id;
    insert into fabric select 'a', id, 0, 'red', '40', false from design
    """
  with_old_rows(old_rows, after_steps: 8, () => {
    with Db = test_db.of_scene() {
      ann = test_db.owner("a")
      expect db.transaction(tx => saved.find(edit tx, ann, 1))
        == json.decode<saved.Versioned>(revision(1, bed_quilt(is_seamless: false)))

      edited = json.decode<saved.Versioned>(revision(1, bed_quilt(is_seamless: true)))
      expect db.transaction(tx => saved.revise(edit tx, ann, 1, edited)).version == 2
      expect db.transaction(tx => saved.find(edit tx, ann, 1)).design == edited.design

      db.transaction(tx => saved.remove(edit tx, ann, 2))
      expect db.transaction(tx => saved.find(edit tx, ann, 2)) fails error.Error { status: 404, .. }
    }
  })
}
