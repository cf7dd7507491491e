// Copies and near copies of a loaded table, and declaring that two tables are separate.
import keys
import random
import sql
import tasks
import server/scenarios { Reply, anonymous }
import ../grid { Given }
import ../samples { categories, corrected, figure, marking }
import ../slow_reader { Upload }
import ./helpers/loads {
  NewTable, as_table, extract, load, load_as_separate, load_with, near_copy, table_ids,
}
import ./helpers/office { hire, with_server, with_staff, with_table, with_upgrade }
import ./helpers/requests {
  add_draft, add_part, approve, expect_bad_field, figures_of, leaks_of, protect,
}

with scenarios
with Keys, keys.KeyChecks = office.fake_keys()

fn expect_in_the_way(reply: Reply, id: Int) {
  expect reply.status() == 409 and reply.text_at("code") == "already_loaded"
  expect reply.text_at("error").contains("table {id} ")
}

// ## Getting around the releases

test "loading a table again under another name doesn't get around its releases" {
  with_table((sam, olga) => {
    expect approve(olga, add_draft(sam, "North")).status() == 201

    // As a table of its own, the copy could release York, and so give away Hull.
    again = load(sam, NewTable { name: "Turnover (final)" })
    expect again.status() == 409 and again.text_at("code") == "already_loaded"
    expect again.text_at("error").contains("table 1")
    expect sam.get("/tables").int_at("items.size") == 1
  })
}

test "correcting a figure doesn't get around a table's releases" {
  with_table((sam, olga) => {
    expect approve(olga, add_draft(sam, "North")).status() == 201
    expect_in_the_way(load(sam, near_copy("Corrected")), 1)
    expect table_ids(sam) == [1]
  })
}

test "an extract doesn't get around a table's releases, nor a table around an extract's" {
  with_staff((sam, olga) => {
    (tables, first) = ([NewTable {}, extract("The North")], each(0, 1))
    expect load(sam, tables[first]).status() == 201
    expect approve(olga, add_draft(sam, "North")).status() == 201
    expect_in_the_way(load(sam, tables[1 - first]), 1)
    expect table_ids(sam) == [1]
  })
}

test "broader groups that are levels of one table are protected from its finer releases" {
  with_staff((sam, olga) => {
    levels = categories("All Mining<All Other<All Retail<Other Farming<Other")
    expect load(sam, NewTable { industries: levels }).status() == 201
    expect approve(olga, add_part(sam, "North", "All Mining Retail Farming")).status() == 201
    expect anonymous().get("/releases/1").json_at("sheet.figures") == "[[1530,160,1300,70]]"

    york = add_part(sam, "York", "All Mining Other")
    expect figures_of(olga, york) == "[[920,90,830]]" and leaks_of(olga, york) == "Hull/Mining"
    expect approve(olga, york, protect(sam, york).int_at("revision")).status() == 201
    expect anonymous().get("/releases/2").json_at("sheet.figures") == "[[920,null,null]]"
  })
}

// ## Which tables are alike

test "a table is refused if more than half of its figures match, and half isn't enough" {
  with_table((sam, _) => {
    expect_in_the_way(load(sam, NewTable { name: "5 of 9", figures: corrected(4) }), 1)
    id = load(sam, NewTable { name: "4 of 9", figures: corrected(5) }).int_at("id")
    expect sam.delete("/tables/{id}").status() == 204

    expect_in_the_way(load(sam, extract("4 of 6", corrected(2))), 1)
    expect load(sam, extract("3 of 6", corrected(3))).status() == 201
  })
}

test "marks don't make a copy or a near copy into another table" {
  with_table((sam, _) => {
    all = samples.figures(each(2000, 2010)).map(given => Given { ..given, confidential: true })
    expect_in_the_way(load(sam, NewTable { name: "Marked", figures: all }), 1)
    one = NewTable { name: "Marked", figures: marking("York/Retail") }
    expect_in_the_way(load_as_separate(sam, one), 1)
  })
}

test "leaving a table unguarded doesn't make a copy or a near copy into another table" {
  with_table((sam, _) => {
    table = NewTable { ..near_copy("Unguarded", each(2000, 2010)), guarded: false }
    expect_in_the_way(load(sam, table), 1)
  })
}

test "tables from before marks and declarations have none, and still stand in a new one's way" {
  old_tables: Sql = `
    insert into stat_table
      (name, min_businesses, regions, industries, figures, businesses, loaded_by)
    select name, 3, '[{"code":"Hull","name":"Hull"}]', '[{"code":"Mining","name":"Mining"}]',
      array[70], array[2], 1
    from unnest(array['Old', 'Its copy']) name
    `
  with_upgrade(:before_separate_from, [old_tables], () => {
    sam = hire("sam", :statistician)
    shown = sam.get("/tables/2")
    expect shown.json_at("marked") == "[]" and shown.json_at("separate_from") == "[]"

    draft = sam.get("/drafts/{add_draft(sam, "Hull")}")
    expect draft.json_at("separate_from") == "[]"
      and draft.text_at("blanks.0.reason") == "confidential"
    expect_in_the_way(load(sam, NewTable {}), 1)
  })
}

// ## Separate tables

test "a table may resemble just those that it's declared separate from, and be a copy of none" {
  with_table((sam, _) => {
    expect_in_the_way(load(sam, NewTable { name: "Copy", separate_from: [1] }), 1)
    second = load_as_separate(sam, near_copy("Second")).int_at("id")

    third = near_copy("Third", 2020)
    expect_in_the_way(load(sam, third), 1)
    expect_in_the_way(load(sam, NewTable { ..third, separate_from: [second] }), 1)
    expect_in_the_way(load(sam, NewTable { ..third, separate_from: [1] }), second)
    id = load(sam, NewTable { ..third, separate_from: [second, 1] }).int_at("id")
    expect sam.get("/tables/{id}").json_at("separate_from") == "[1,{second}]"

    // All of its figures match, but its overall total differs, so it's no copy.
    expect load_as_separate(sam, extract("The North")).status() == 201
  })
}

test "staff see which tables one was declared separate from, even after they're deleted" {
  with_table((sam, olga) => {
    expect load_as_separate(sam, near_copy("Second")).int_at("id") == 2
    third = NewTable { ..near_copy("Third", 2020), separate_from: [2, 1] }
    expect load(sam, third).int_at("id") == 3
    for (id, expected) in [(3, "[1,2]"), (1, "[]"), (2, "[1]")] {
      draft = add_part(sam, "York", "All", table_id: id)
      expect olga.get("/drafts/{draft}").json_at("separate_from") == expected
      expect olga.get("/tables/{id}").json_at("separate_from") == expected
    }

    expect sam.delete("/tables/1").status() == 204
    expect sam.get("/tables/3").json_at("separate_from") == "[1,2]"
    expect sam.get("/drafts/1").json_at("separate_from") == "[1,2]"
  })
}

test "a table can only be separate from loaded tables, once each" {
  with_table((sam, _) => {
    table = near_copy("Next quarter")

    // The new table would be number 2.
    for (ids, at) in [("[2]", 0), ("[99]", 0), ("[-1]", 0), ("[1,1]", 1), ("[1,0]", 1)] {
      reply = load_with(sam, table, "separate_from", ids)
      expect_bad_field(reply, "separate_from[{at}]")
    }

    expect table_ids(sam) == [1]
    expect sam.delete("/tables/1").status() == 204
    expect load(sam, NewTable { ..table, separate_from: [1] }).status() == 400
  })
}

// ## Random tables, beside the slow model

// Returns other figures with the same overall total, or none if there aren't two to change.
fn with_one_moved(take upload: Upload) -> Upload? {
  from = try upload.figures.find_where(given => given.businesses > 0)
  to = try upload.figures.find_last_where(given => given.businesses > 0)
  if from == to { return none }

  upload.figures[from].value -= 1
  upload.figures[to].value += 1
  upload
}

test "the same figures are never two tables, however they're laid out" (seed: u32) {
  set_time_limit(5m)
  with_server(() => {
    sam = hire("sam", :statistician)
    var rng = random.new(seed)
    for _ in 0..10 {
      world = slow_reader.random_world(edit rng)
      var uploads = [world.upload(), world.rearranged(edit rng)]
      rng.shuffle(edit uploads)

      // A table that only has the same total is no copy, and mustn't hide one that is.
      if with_one_moved(uploads[0]) is some(other) {
        expect load(sam, as_table("Other", other, 3)).status() == 201
      }

      expect load_as_separate(sam, as_table("First", uploads[0], 2 + rng.below(3))).status() == 201
      again = load_as_separate(sam, as_table("Again", uploads[1], 2 + rng.below(3)))
      if world.finest.is_empty() {
        expect again.status() == 201
      } else {
        expect again.status() == 409 and again.text_at("code") == "already_loaded"
      }

      for id in table_ids(sam) { expect sam.delete("/tables/{id}").status() == 204 }
    }
  })
}

test "a table is refused exactly when one is in its way, and the first is named" (seed: u32) {
  set_time_limit(5m)
  with_server(() => {
    sam = hire("sam", :statistician)
    var rng = random.new(seed), loaded = List<(Int, Upload)>()
    world = slow_reader.random_world(edit rng)
    for turn in 0..30 {
      upload = world.related(edit rng)
      thirds_declared = rng.below(4)
      var declared = loaded.map(((id, _)) => id).filter(_ => rng.below(3) < thirds_declared)
      rng.shuffle(edit declared)

      table = as_table("Table {turn}", upload, 2 + rng.below(3))
      reply = load(sam, NewTable { ..table, separate_from: declared })
      in_the_way = loaded.find_where(((id, other)) => {
        upload.is_copy_of(other) or (upload.resembles(other) and not declared.has(id))
      })

      if in_the_way is some(at) {
        expect_in_the_way(reply, loaded[at].0)
      } else {
        expect reply.status() == 201
        loaded.push((reply.int_at("id"), upload))
      }

      if loaded.size > 4 {
        (id, _) = loaded.remove(rng.below(loaded.size))
        expect sam.delete("/tables/{id}").status() == 204
      }
    }

    expect table_ids(sam) == loaded.map(((id, _)) => id)
  })
}

// ## Several loads at once

test "of a table, its correction and its extract that are loaded at once, only one is kept" {
  set_time_limit(5m)
  with_server(() => {
    staff = ["sam", "sue", "sid"].map(name => hire(name, :statistician))
    tables = [NewTable { name: "One" }, near_copy("Two"), extract("Three")]
    replies = simulate(only: [], () => tasks.map_index(3, at => load(staff[at], tables[at])))

    [kept] = table_ids(staff[0]) else panic("just one table is kept")
    expect replies.count(reply => reply.status() == 201) == 1
    for reply in replies.filter(reply => reply.status() != 201) { expect_in_the_way(reply, kept) }
  })
}

test "of two copies of a table that are loaded at once, only one is kept" {
  with_server(() => {
    staff = [hire("sam", :statistician), hire("sue", :statistician)]
    replies = simulate(only: [], () => tasks.map_index(2, at => {
      load(staff[at], NewTable { name: "Copy {at}" })
    }))

    expect replies.map(reply => reply.status()).sorted() == [201, 409]
    expect replies.any(reply => reply.contains(`"code":"already_loaded"`))
    expect staff[0].get("/tables").int_at("items.size") == 1
  })
}

test "tables that don't resemble each other can all be loaded at once" {
  with_server(() => {
    sam = hire("sam", :statistician)
    statuses = tasks.map_index(20, at => {
      load(sam, NewTable { name: "Table {at}", figures: [figure("York", "Retail", at)] }).status()
    })

    expect statuses.all(status => status == 201) and table_ids(sam).size == 20
  })
}

test "a load that's repeated under its key isn't taken for a copy" {
  with_server(() => {
    sam = hire("sam", :statistician).with_header("idempotency-key", "k")
    for _ in 0..2 { expect load(sam, NewTable {}).int_at("id") == 1 }

    expect table_ids(sam) == [1]
  })
}
