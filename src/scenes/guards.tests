// Guarding a table against inside leaks.
import error
import keys
import sql
import tasks
import server/db
import server/scenarios { Reply, TestClient, anonymous, kill, start }
import server/test_db
import ../samples { lone_miner }
import ./helpers/loads { NewTable, load, load_with, unguarded_lone_miner, wages }
import ./helpers/office { admin, held_up, hire, with_table, with_upgrade }
import ./helpers/requests {
  add_draft, add_part, approve, exposed, figures_of, guard, is_guarded, protect, set_blanks,
  york_by_hull,
}

with scenarios
with Keys, keys.KeyChecks = office.fake_keys()

test "a new table is guarded unless its load says otherwise, and its drafts show that" {
  with_table((sam, olga) => {
    for unclear in ["null", "0", `"false"`] {
      expect load_with(sam, wages(), "guarded", unclear).status() == 400
    }

    expect load(sam, NewTable { ..wages(), guarded: false }).int_at("id") == 2
    expect load(sam, NewTable { name: "Profit", figures: [], guarded: true }).int_at("id") == 3
    for (id, expected) in [(1, true), (2, false), (3, true)] {
      expect is_guarded(olga, "/tables/{id}") == expected
      expect is_guarded(sam, "/drafts/{add_draft(sam, "York", id)}") == expected
    }
  })
}

test "only an officer guards a table, and its drafts come under that as they are" {
  with_table(unguarded_lone_miner(), confidential_cells: 2, (sam, olga) => {
    (id, edited) = (add_part(sam, "North Hull York", "Mining"), add_draft(sam, "South"))
    _ = set_blanks(sam, edited, "South/Retail")
    expect [anonymous(), sam, admin()].map(client => guard(client).status()) == [401, 403, 403]
    expect guard(olga, 99).status() == 404 and not is_guarded(olga, "/drafts/{id}")

    for _ in 0..2 {
      reply = guard(olga)
      expect reply.status() == 200 and reply.body == `{"id":1,"guarded":true}`
    }

    expect is_guarded(olga, "/drafts/{id}") and olga.get("/drafts/{id}").int_at("revision") == 1
    expect approve(olga, id).text_at("code") == "leaks"
    expect olga.get("/drafts/{edited}").int_at("revision") == 2
    expect figures_of(olga, edited) == "[[2900,300,null,600]]"
  })
}

test "protection removes the inside leaks of a guarded table" {
  with_table(NewTable { figures: lone_miner() }, confidential_cells: 2, (sam, olga) => {
    id = add_draft(sam, "UK North South Hull York")
    expect protect(sam, id).int_at("blanks_added") == 6
    expect figures_of(olga, id)
      == "[[4430,460,3300,670],[1530,null,1300,null],[2900,null,2000,null],"
        + "[610,null,500,null],[920,null,800,null]]"
    expect approve(olga, id, 2).status() == 201 and exposed(olga).is_empty()
  })
}

test "a table that isn't guarded has its inside leaks shown, but is published with them" {
  with_table(unguarded_lone_miner(), confidential_cells: 2, (sam, olga) => {
    id = add_draft(sam, "UK North South Hull York")
    expect protect(sam, id).int_at("blanks_added") == 2
    expect figures_of(olga, id)
      == "[[4430,460,3300,670],[1530,160,1300,70],[2900,300,2000,600],"
        + "[610,null,500,null],[920,null,800,null]]"
    expect olga.get("/drafts/{id}/leaks").json_at("inside_leaks") == york_by_hull
    expect approve(olga, id, 2).status() == 201
    expect olga.get("/tables/1/exposed").json_at("exposed") == york_by_hull
  })
}

// ## Keeping a guard

test "the database refuses to lift a guard, unless its table is deleted" {
  with_table((sam, _) => {
    with db.Pool = db.new_pool(), db.Db = test_db.of_scene() {
      expect db.execute("delete from guard") fails error.Error { .. }
      expect db.execute("update guard set table_id = table_id") fails error.Error { .. }
    }

    expect is_guarded(sam, "/tables/1") and sam.delete("/tables/1").status() == 204
  })
}

test "a table from before guards has none and keeps its releases, and a guard outlasts a restart" {
  old_table: Sql = `
    insert into stat_table
      (name, min_businesses, regions, industries, figures, businesses, loaded_by)
    values ('Old', 3,
      '[{"code":"North","name":"North"}, {"code":"Hull","name":"Hull","parent":"North"},
        {"code":"York","name":"York","parent":"North"}]',
      '[{"code":"Mining","name":"Mining"}]', array[160, 70, 90], array[3, 1, 2], 1)
    `
  old_officer: Sql = "insert into account (name, role) values ('Otto', 'officer')"
  old_release: Sql = `
    insert into release
      (table_id, number, title, sheet, new_cells, draft_id, drafted_by, approved_by)
    select id, 1, 'North', jsonb_build_object('regions', jsonb_build_array(regions -> 0),
      'industries', industries, 'figures', '[[160]]'::jsonb), array[0], 99, 1, 2
    from stat_table
    `
  inserts = [old_table, old_officer, old_release]
  with_upgrade(:before_guards, inserts, () => {
    (olga, release) = (hire("olga", :officer), anonymous().get("/releases/1"))
    expect release.json_at("sheet.figures") == "[[160]]" and not is_guarded(olga, "/tables/1")
    expect guard(olga).status() == 200

    kill()
    start([])
    expect is_guarded(olga, "/tables/1") and anonymous().get("/releases/1").body == release.body
    expect olga.get("/tables/1/exposed").json_at("exposed") == york_by_hull
  })
}

// ## Several callers at once

// Makes the request, and guards table 1 while its transaction has begun but is waiting for the
// drafts. Returns the reply, and how many releases there were once the guard had been answered.
fn guarded_during(olga: TestClient, request: fn() -> Reply) -> (Reply, Int) {
  held_up(:drafts, request, () => {
    expect guard(olga).status() == 200
    anonymous().get("/releases").int_at("items.size")
  })
}

test "protection is refused if the table becomes guarded while it's choosing" {
  with_table(unguarded_lone_miner(), confidential_cells: 2, (sam, olga) => {
    id = add_draft(sam, "UK North South Hull York")
    (reply, _) = guarded_during(olga, () => protect(sam, id))
    expect reply.status() == 409 and reply.text_at("code") == "draft_changed"
    expect protect(sam, id).body == `{"id":1,"revision":2,"blanks_added":6}`
  })
}

test "an approval that has begun is checked against a guard that's answered before it" {
  with_table(unguarded_lone_miner(), confidential_cells: 2, (sam, olga) => {
    (omar, id) = (hire("omar", :officer), add_part(sam, "North", "Mining"))
    (reply, releases) = guarded_during(olga, () => approve(omar, id))
    expect releases == 0 and reply.status() == 409 and reply.text_at("code") == "leaks"
    expect exposed(olga).is_empty()
  })
}

test "nothing more is exposed once a guard is answered, even if an approval arrives with it" {
  with_table(unguarded_lone_miner(), confidential_cells: 2, (sam, olga) => {
    (omar, id) = (hire("omar", :officer), add_part(sam, "North", "Mining"))
    (reply, when_guarded) = simulate(
      only: [],
      () => tasks.all(
        () => approve(omar, id),
        () => {
          expect guard(olga).status() == 200
          exposed(olga)
        },
      ),
    )

    expect exposed(olga) == when_guarded
    expect reply.status() == if when_guarded.is_empty() { 409 } else { 201 }
  })
}

test "several officers can guard a table at once" {
  with_table(unguarded_lone_miner(), confidential_cells: 2, (_, olga) => {
    officers = [olga, hire("omar", :officer)]
    statuses = simulate(only: [], () => tasks.map_index(2, at => guard(officers[at]).status()))
    expect statuses == [200, 200] and is_guarded(olga, "/tables/1")
  })
}
