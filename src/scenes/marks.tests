// Figures that are marked confidential, in the load or later.
import error
import json
import keys
import sql
import tasks
import server/db
import server/scenarios { Reply, TestClient, anonymous, kill, start }
import server/test_db
import ../samples { counting, figure, marking }
import ./helpers/loads { NewTable, load, load_with, table_ids, wages }
import ./helpers/office { admin, held_up, hire, with_server, with_table, with_upgrade }
import ./helpers/requests {
  add_draft, add_part, approve, cell_list, expect_bad_field, exposed, figures_of, inside_leaks,
  leaks_of, mark, marks_of, protect, revision_of, set_blanks,
}

with scenarios
with Keys, keys.KeyChecks = office.fake_keys()

// ## In the load

test "a marked figure is blank, and is protected in every release" {
  with_table(NewTable { figures: marking("South/Retail") }, confidential_cells: 2, (sam, olga) => {
    leak = `[{"region":"South","industry":"Retail","value":2000,"businesses":10}]`
    south = add_draft(sam, "South")
    expect olga.get("/drafts/{south}").json_at("sheet.figures") == "[[2900,300,null,600]]"
    expect olga.get("/drafts/{south}").text_at("blanks.0.reason") == "marked"
    expect olga.get("/drafts/{south}/leaks").json_at("leaks") == leak
    chain = olga.get("/drafts/{south}/steps?region=South&industry=Retail")
    expect chain.int_at("steps.size") == 1
    expect chain.text_at("steps.0.text").ends_with("2900 - 300 - 600 = 2000")
    expect approve(olga, south).text_at("code") == "leaks"

    expect protect(sam, south).int_at("blanks_added") == 1
    expect approve(olga, south, 2).status() == 201
    expect anonymous().get("/releases/1").json_at("sheet.figures") == "[[2900,null,null,600]]"

    retail = add_part(sam, "UK North", "Retail")
    expect olga.get("/drafts/{retail}/leaks").json_at("leaks") == leak
    expect olga.get("/drafts/{retail}/steps?region=South&industry=Retail").contains("3300 - 1300")
    _ = protect(sam, retail)
    expect olga.get("/drafts/{retail}").json_at("sheet.figures") == "[[3300],[null]]"
  })
}

test "marking a total doesn't mark its parts, but they can't all be shown" {
  figures = samples.figures() + [figure("North", "Retail", 1300, businesses: 20)]
  marked = NewTable { figures: marking("North/Retail", figures) }
  with_table(marked, confidential_cells: 2, (sam, _) => {
    id = add_part(sam, "Hull York", "Retail")
    expect sam.get("/drafts/{id}").json_at("sheet.figures") == "[[500],[800]]"
    expect sam.get("/drafts/{id}/leaks").json_at("leaks")
      == `[{"region":"North","industry":"Retail","value":1300,"businesses":20}]`
    _ = protect(sam, id)
    expect sam.get("/drafts/{id}").json_at("sheet.figures") == "[[null],[800]]"
  })
}

test "a figure with too few businesses is confidential once, whether or not it's marked" {
  for (words, marked) in [("Hull/Mining", `[{"region":"Hull","industry":"Mining"}]`), ("", "[]")] {
    figures = marking(words)
    expect json.encode(figures[0]).contains("\"confidential\":{words != ""}")
    with_table(NewTable { figures }, (sam, olga) => {
      expect olga.get("/tables/1").json_at("marked") == marked
      expect olga.get("/drafts/{add_draft(sam, "Hull")}").text_at("blanks.0.reason")
        == "confidential"
    })
  }
}

test "marks are listed in the table's order" {
  figures = marking("Hull/Retail South/Farming South/Mining")
  with_table(NewTable { figures }, confidential_cells: 4, (sam, _) => {
    expect sam.get("/tables/1").json_at("marked")
      == `[{"region":"South","industry":"Mining"},{"region":"South","industry":"Farming"},`
        + `{"region":"Hull","industry":"Retail"}]`
  })
}

test "a mark has to be true or false, and on a figure that has businesses" {
  with_server(() => {
    sam = hire("sam", :statistician)
    for unclear in ["null", "1", `"true"`] {
      expect load_with(sam, NewTable {}, "figures.5.confidential", unclear).status() == 400
    }

    var figures = marking("York/Farming")
    (figures[5].value, figures[5].businesses) = (0, 0)
    reply = load(sam, NewTable { figures })
    expect_bad_field(reply, "figures[5]")
    expect table_ids(sam).is_empty()
  })
}

// ## After the load

test "a later mark blanks its figure in a draft, which has to be protected and reviewed again" {
  with_table((sam, olga) => {
    id = add_draft(sam, "South")
    expect figures_of(olga, id) == "[[2900,300,2000,600]]"
    reply = mark(sam, "South/Retail")
    expect reply.status() == 200
    expect reply.body == `{"id":1,"marked":[{"region":"South","industry":"Retail"}]}`

    expect figures_of(olga, id) == "[[2900,300,null,600]]" and revision_of(olga, id) == 2
    expect olga.get("/drafts/{id}").text_at("blanks.0.reason") == "marked"
    expect leaks_of(olga, id) == "South/Retail"
    expect approve(olga, id, 1).text_at("code") == "draft_changed"
    expect approve(olga, id, 2).text_at("code") == "leaks"

    expect protect(sam, id).int_at("revision") == 3 and approve(olga, id, 3).status() == 201
    expect anonymous().get("/releases/1").json_at("sheet.figures") == "[[2900,null,null,600]]"
  })
}

test "a figure can be marked after a release, and is then protected from that too" {
  with_table((sam, olga) => {
    expect approve(olga, add_part(sam, "UK", "Retail")).status() == 201
    first = anonymous().get("/releases/1")
    expect first.json_at("sheet.figures") == "[[3300]]" and mark(sam, "York/Retail").status() == 200

    id = add_part(sam, "South Hull", "Retail")
    expect figures_of(olga, id) == "[[2000],[500]]" and revision_of(olga, id) == 1
    expect leaks_of(olga, id) == "York/Retail"
    expect approve(olga, id, protect(sam, id).int_at("revision")).status() == 201
    expect anonymous().get("/releases/2").json_at("sheet.figures") == "[[2000],[null]]"
    expect anonymous().get("/releases/1").body == first.body
  })
}

test "a draft keeps its extra blanks, and only changes its revision for a new mark" {
  with_table((sam, olga) => {
    id = add_part(sam, "North Hull", "Mining Retail")
    expect set_blanks(sam, id, "Hull/Retail").int_at("revision") == 2
    expect figures_of(olga, id) == "[[160,1300],[null,null]]"

    cells = "Hull/Mining North/Retail Hull/Mining"
    for listed in [cells, cells, ""] {
      expect cell_list(mark(sam, listed), "marked") == "North/Retail Hull/Mining"
      expect figures_of(olga, id) == "[[160,null],[null,null]]" and revision_of(olga, id) == 3
    }

    draft = olga.get("/drafts/{id}")
    expect [0, 1, 2].map(at => draft.text_at("blanks.{at}.reason"))
      == ["marked", "confidential", "extra"]
  })
}

test "a figure that was marked in the load isn't marked again" {
  with_table(NewTable { figures: marking("South/Retail") }, confidential_cells: 2, (sam, _) => {
    ids = [add_draft(sam, "South"), add_draft(sam, "UK")]
    expect cell_list(mark(sam, "South/Retail"), "marked") == "South/Retail"
    expect ids.map(id => revision_of(sam, id)) == [1, 1]
    expect cell_list(mark(sam, "York/All South/Retail"), "marked") == "South/Retail York/All"
    expect ids.map(id => revision_of(sam, id)) == [2, 2]
  })
}

test "a later mark is guarded from a lone business" {
  with_table(NewTable { figures: counting("Hull/Mining=1") }, (sam, olga) => {
    id = add_part(sam, "North", "Mining")
    expect figures_of(olga, id) == "[[160]]" and inside_leaks(olga, id).is_empty()
    expect mark(sam, "York/Mining").status() == 200

    expect figures_of(olga, id) == "[[160]]" and revision_of(olga, id) == 2
    expect inside_leaks(olga, id) == ["York/Mining by Hull/Mining"]
    expect approve(olga, id, 2).text_at("code") == "leaks"
    _ = protect(sam, id)
    expect figures_of(olga, id) == "[[null]]"
  })
}

test "a release's blank that only a lone business can work out can be marked, and is exposed" {
  with_table(NewTable { figures: counting("Hull/Mining=1") }, (sam, olga) => {
    hull = add_draft(sam, "Hull")
    expect approve(olga, hull, protect(sam, hull).int_at("revision")).status() == 201
    expect anonymous().get("/releases/1").json_at("sheet.figures") == "[[610,null,500,null]]"
    expect mark(sam, "Hull/Farming").status() == 200
    expect exposed(olga) == ["Hull/Farming by Hull/Mining"]

    // It's still kept from everyone else.
    id = add_part(sam, "North Hull York", "Farming")
    expect approve(olga, id, protect(sam, id).int_at("revision")).status() == 201
    expect anonymous().get("/releases/2").json_at("sheet.figures") == "[[70],[null],[null]]"
  })
}

// ## Requests that are refused

test "a request with a cell that isn't in the table, or has no businesses, marks nothing" {
  figures = samples.figures().filter(given => given.region != "York" or given.industry != "Farming")
  with_table(NewTable { figures }, (sam, _) => {
    id = add_draft(sam, "South")
    for bad in ["York/Farming", "Leeds/Retail"] {
      reply = mark(sam, "South/Retail {bad}")
      expect_bad_field(reply, "cells[1]")
    }

    expect marks_of(sam) == "" and revision_of(sam, id) == 1
  })
}

test "a request with a figure that's already out marks nothing, and releases go on" {
  with_table((sam, olga) => {
    expect approve(olga, add_part(sam, "UK South", "Retail")).status() == 201
    id = add_part(sam, "North South York", "Retail")

    // One is on the sheet, and the other is 3300 - 2000.
    for known in ["South/Retail", "North/Retail"] {
      reply = mark(sam, "York/Retail {known}")
      expect reply.status() == 409 and reply.text_at("code") == "already_known"
      expect reply.text_at("field") == "cells[1]"
    }

    expect marks_of(sam) == "" and protect(sam, id).int_at("blanks_added") == 0
    expect approve(olga, id, 1).status() == 201
  })
}

test "only a statistician marks a figure, and only of a table that exists" {
  with_table((sam, olga) => {
    expect [anonymous(), olga, admin()].map(client => mark(client, "South/Retail").status())
      == [401, 403, 403]
    expect mark(sam, each("South/Retail", ""), table_id: 99).status() == 404 and marks_of(sam) == ""
  })
}

// ## Keeping them

test "a table from before later marks keeps those of its load, and can be given more" {
  old_table: Sql = `
    insert into stat_table
      (name, min_businesses, regions, industries, figures, businesses, marked, loaded_by)
    values ('Old', 3,
      '[{"code":"North","name":"North"}, {"code":"Hull","name":"Hull","parent":"North"}]',
      '[{"code":"Mining","name":"Mining"}]', array[70, 70], array[9, 9], array[1], 1)
    `
  with_upgrade(:before_later_marks, [old_table], () => {
    sam = hire("sam", :statistician)
    expect marks_of(sam) == "Hull/Mining"
    expect cell_list(mark(sam, "North/Mining"), "marked") == "North/Mining Hull/Mining"
  })
}

test "later marks outlast a restart, leave other tables alone and go with their table" {
  with_table(NewTable { figures: marking("South/Mining") }, confidential_cells: 2, (sam, _) => {
    expect load(sam, wages()).int_at("id") == 2
    ids = [1, 2].map(table_id => add_draft(sam, "South", table_id))
    expect cell_list(mark(sam, "UK/Farming"), "marked") == "UK/Farming South/Mining"

    kill()
    start([])
    expect marks_of(sam) == "UK/Farming South/Mining" and marks_of(sam, 2) == ""
    expect ids.map(id => revision_of(sam, id)) == [2, 1]
    expect sam.delete("/tables/1?discard=true").status() == 204
  })
}

test "the database refuses to lift a later mark" {
  with_table((sam, _) => {
    _ = mark(sam, "South/Retail")
    with db.Pool = db.new_pool(), db.Db = test_db.of_scene() {
      expect db.execute("delete from later_marks") fails error.Error { .. }
      expect db.execute("update later_marks set cells = cells[:0]") fails error.Error { .. }
    }

    expect marks_of(sam) == "South/Retail"
  })
}

// ## Several callers at once, repeats and failures

test "of a mark and an approval that arrive at once, only one succeeds" {
  with_table((sam, olga) => {
    // The first draft shows the figure, and the second gives it away.
    id = add_part(sam, each("South", "UK North"), "Retail")
    (marked, approved) =
      simulate(only: [], () => tasks.all(() => mark(sam, "South/Retail"), () => approve(olga, id)))

    if marked.status() == 200 {
      expect approved.text_at("code") == "draft_changed" and marks_of(sam) == "South/Retail"
      expect anonymous().get("/releases").int_at("items.size") == 0
    } else {
      expect marked.text_at("code") == "already_known" and marks_of(sam) == ""
      expect approved.status() == 201
    }
  })
}

// Marks South/Retail, and calls `meanwhile` once that has been checked but is waiting to be saved.
fn marked_during(sam: TestClient, meanwhile: fn() -> Int) -> (Reply, Int) {
  held_up(:saving_marks, () => mark(sam, "South/Retail"), meanwhile)
}

test "a mark that has begun is refused if its figure is drafted and released before it's saved" {
  with_table((sam, olga) => {
    (reply, status) = marked_during(sam, () => approve(olga, add_draft(sam, "South")).status())
    expect status == 201 and reply.text_at("code") == "already_known" and marks_of(sam) == ""
  })
}

test "a draft that's made while a mark is waiting to be saved has to be reviewed again" {
  with_table((sam, olga) => {
    (reply, id) = marked_during(sam, () => add_part(sam, "South", "Retail"))
    expect reply.status() == 200 and approve(olga, id, 1).text_at("code") == "draft_changed"
  })
}

test "protection is refused if the table gets a mark while it's choosing" {
  with_table((sam, _) => {
    id = add_draft(sam, "Hull")
    (reply, status) =
      held_up(:drafts, () => protect(sam, id), () => mark(sam, "Hull/Retail").status())
    expect status == 200 and reply.text_at("code") == "draft_changed"
    expect protect(sam, id).body == `{"id":1,"revision":2,"blanks_added":0}`
  })
}

test "marks that arrive at once are all kept, and each is added once" {
  set_time_limit(5m)
  with_table((sam, _) => {
    (id, cells) = (add_draft(sam, "South"), ["South/Retail", "York/Retail", "South/Retail"])
    replies = simulate(only: [], () => tasks.map_index(3, at => mark(sam, cells[at])))
    for at, reply in replies { expect cell_list(reply, "marked").contains(cells[at]) }
    expect marks_of(sam) == "South/Retail York/Retail" and revision_of(sam, id) == 3
  })
}

test "a mark that's repeated under its key lists the marks as they are now" {
  with_table((sam, _) => {
    retrying = sam.with_header("idempotency-key", "k")
    expect mark(retrying, "York/All").status() == 200 and mark(sam, "UK/All").status() == 200
    expect cell_list(mark(retrying, "York/All"), "marked") == "UK/All York/All"
    expect sam.delete("/tables/1?discard=true").status() == 204
    expect mark(retrying, "York/All").text_at("code") == "already_done"
  })
}

test "whatever fails during a mark, it's saved together with the drafts' revisions" {
  set_time_limit(5m)
  with_table((sam, _) => {
    id = add_draft(sam, "South")
    reply = simulate(() => mark(sam, "South/Retail"))
    is_marked = marks_of(sam) == "South/Retail"
    expect is_marked or reply.end is not :status(200)
    expect revision_of(sam, id) == if is_marked { 2 } else { 1 }
  })
}
