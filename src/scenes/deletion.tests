// Deleting a table.
import keys
import random
import sql
import tasks
import server/scenarios { Reply, TestClient, kill, start }
import ../samples { marking }
import ./helpers/loads { NewTable, load, table_ids, wages }
import ./helpers/office { held_up, hire, with_server, with_table, with_upgrade }
import ./helpers/requests { add_draft, approve, guard, is_guarded, mark, marks_of, revision_of }

with scenarios
with Keys, keys.KeyChecks = office.fake_keys()

test "a table that was loaded by mistake can be deleted" {
  with_table((sam, olga) => {
    expect olga.delete("/tables/1").status() == 403
    expect sam.delete("/tables/1").status() == 204
    expect sam.get("/tables/1").status() == 404 and sam.delete("/tables/1").status() == 404
  })
}

test "a table that has a release can't be deleted" {
  with_table((sam, olga) => {
    _ = approve(olga, add_draft(sam, "York"))
    expect sam.delete("/tables/1").text_at("code") == "has_releases"
  })
}

// ## A table that has gained marks or a guard

fn expect_safeguards(reply: Reply, has_mark: Bool, has_guard: Bool) {
  expect reply.status() == 409 and reply.text_at("code") == "has_safeguards"
  message = reply.text_at("error")
  expect message.contains("mark") == has_mark and message.contains("guard") == has_guard
}

test "a table that has gained a mark is only deleted if that's to be discarded" {
  with_table((sam, olga) => {
    id = add_draft(sam, "South")
    expect mark(sam, "South/Retail").status() == 200
    expect_safeguards(sam.delete("/tables/1"), has_mark: true, has_guard: false)

    kill()
    start([])
    for query in ["", "?discard=false"] {
      expect_safeguards(sam.delete("/tables/1{query}"), has_mark: true, has_guard: false)
    }

    for unclear in ["maybe", "", "1", "0", "on", "yes", "TRUE", "null", "false&discard=true"] {
      expect sam.delete("/tables/1?discard={unclear}").status() == 400
    }

    expect olga.delete("/tables/1?discard=true").status() == 403
    expect marks_of(sam) == "South/Retail" and revision_of(sam, id) == 2
    expect sam.delete("/tables/1?discard=true").status() == 204
    expect sam.delete("/tables/1?discard=true").status() == 404
    expect marks_of(sam, load(sam, NewTable {}).int_at("id")) == ""
  })
}

test "a table that an officer has guarded isn't deleted, and a release is reported first" {
  with_table(NewTable { guarded: false }, (sam, olga) => {
    expect guard(olga).status() == 200
    expect_safeguards(sam.delete("/tables/1"), has_mark: false, has_guard: true)
    expect approve(olga, add_draft(sam, "South")).status() == 201
    for query in ["", "?discard=true"] {
      reply = sam.delete("/tables/1{query}")
      expect reply.status() == 409 and reply.text_at("code") == "has_releases"
    }
  })
}

test "the load's own marks and guard don't stop a deletion, even if they're asked for again" {
  with_table(NewTable { figures: marking("South/Retail") }, confidential_cells: 2, (sam, olga) => {
    for reply in [mark(sam, "South/Retail"), mark(sam, ""), guard(olga)] {
      expect reply.status() == 200
    }

    expect sam.delete("/tables/1").status() == 204
  })
}

test "a deletion is refused exactly when loading the file again would lose something" (seed: u32) {
  set_time_limit(5m)
  with_server(() => {
    (sam, sue) = (hire("sam", :statistician), hire("sue", :statistician))
    olga = hire("olga", :officer)
    var rng = random.new(seed)

    // What another table has gained makes no difference.
    _ = load(sam, NewTable { ..wages(), guarded: false })
    expect mark(sam, "UK/All").status() == 200 and guard(olga).status() == 200

    cells = ["", "South/Retail", "Hull/Mining", "South/Retail Leeds/Retail"]
    for _ in 0..10 {
      var table = NewTable { figures: marking(cells[rng.below(3)]) }
      if rng.below(2) == 0 { table.guarded = false }
      id = load(sam, table).int_at("id")
      (loaded_marks, was_guarded) = (marks_of(sam, id), is_guarded(sam, "/tables/{id}"))
      for _ in 0..rng.below(4) {
        _ = if rng.below(3) == 0 { guard(olga, id) } else { mark(sue, cells[rng.below(4)], id) }
      }

      shown = sam.get("/tables/{id}").body
      has_mark = marks_of(sam, id) != loaded_marks
      has_guard = is_guarded(sam, "/tables/{id}") != was_guarded
      var reply = [sam, sue][rng.below(2)].delete("/tables/{id}")
      if has_mark or has_guard {
        expect_safeguards(reply, has_mark, has_guard)
        expect sam.get("/tables/{id}").body == shown
        reply = sam.delete("/tables/{id}?discard=true")
      }

      expect reply.status() == 204 and table_ids(sam) == [1]
    }
  })
}

test "a table that's already loaded keeps what it has gained since its load" {
  old_rows: Sql = `
    insert into account (name, role) values ('Sid', 'statistician'), ('Otto', 'officer');
    insert into stat_table
      (name, min_businesses, regions, industries, figures, businesses, loaded_by)
    select name, 3, '[{"code":"Hull","name":"Hull"}]', '[{"code":"Mining","name":"Mining"}]',
      array[70], array[9], 2
    from unnest(array['Guarded by its load', 'Guarded later', 'Marked later']) name;
    insert into guard (table_id, earlier_releases, guarded_by) values (1, 0, 2), (2, 0, 3);
    insert into later_marks (table_id, cells, marked_by) values (3, array[0], 2)
    `
  with_upgrade(:before_ending_first_token, [old_rows], () => {
    sam = hire("sam", :statistician)
    expect sam.delete("/tables/1").status() == 204
    expect_safeguards(sam.delete("/tables/2"), has_mark: false, has_guard: true)
    expect_safeguards(sam.delete("/tables/3"), has_mark: true, has_guard: false)
  })
}

// ## Several callers at once

fn add_safeguard(sam: TestClient, olga: TestClient, is_mark: Bool) -> Int {
  if is_mark { mark(sam, "South/Retail").status() } else { guard(olga).status() }
}

test "of a deletion and a mark or a guard that arrive at once, only one succeeds" {
  set_time_limit(5m)
  with_table(NewTable { guarded: false }, (sam, olga) => {
    is_mark = each(true, false)
    (deleted, status) = simulate(
      only: [],
      () => tasks.all(() => sam.delete("/tables/1"), () => add_safeguard(sam, olga, is_mark)),
    )

    if status == 200 {
      expect_safeguards(deleted, has_mark: is_mark, has_guard: not is_mark)
    } else {
      expect status == 404 and deleted.status() == 204
    }
  })
}

test "a deletion that has begun is refused if a mark or a guard is answered before it" {
  with_table(NewTable { guarded: false }, (sam, olga) => {
    is_mark = each(true, false)
    (deleted, status) = held_up(
      :deleting_tables,
      () => sam.delete("/tables/1"),
      () => add_safeguard(sam, olga, is_mark),
    )

    expect status == 200 and table_ids(sam) == [1]
    expect_safeguards(deleted, has_mark: is_mark, has_guard: not is_mark)
  })
}

test "a mark gets 404 if its table is being deleted" {
  with_table((sam, _) => {
    (reply, status) =
      held_up(:deleting_guards, () => sam.delete("/tables/1"), () => mark(sam, "York/All").status())
    expect reply.status() == 204 and status == 404
  })
}
