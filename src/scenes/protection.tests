// Having the service choose the extra blanks.
import keys
import tasks
import server/scenarios { anonymous }
import ./helpers/loads { example }
import ./helpers/office { with_table }
import ./helpers/requests { add_draft, add_part, approve, figures_of, protect, set_blanks }

with scenarios
with Keys, keys.KeyChecks = office.fake_keys()

test "protection stops the leaks, and then has nothing to add" {
  with_table((sam, _) => {
    id = add_draft(sam, "North Hull York")
    expect protect(sam, id).body == `{"id":1,"revision":2,"blanks_added":3}`
    expect sam.get("/drafts/{id}").json_at("sheet.figures")
      == "[[1530,160,1300,70],[610,null,500,null],[920,null,800,null]]"
    expect sam.get("/drafts/{id}/leaks").int_at("leaks.size") == 0
    expect protect(sam, id).body == `{"id":1,"revision":2,"blanks_added":0}`
  })
}

test "of two equal figures, the one that the table lists first is shown, in any draft" {
  var table = example()
  table.figures[2].value = 500  // Hull/Farming now ties with Hull/Retail.
  with_table(table, (sam, _) => {
    id = add_part(sam, "Hull", "All Farming Retail Mining")
    expect protect(sam, id).status() == 200 and figures_of(sam, id) == "[[1070,null,500,null]]"
  })
}

// ## Several callers at once

test "protection doesn't undo an edit that's made at the same time" {
  with_table((sam, _) => {
    id = add_draft(sam, "Hull")
    statuses = simulate(only: [], () => tasks.map_index(2, at => {
      if at == 0 { protect(sam, id).status() } else { set_blanks(sam, id, "Hull/Retail").status() }
    }))

    expect statuses == [200, 200] or statuses == [409, 200]
    expect sam.get("/drafts/{id}").json_at("sheet.figures") == "[[610,null,null,40]]"
  })
}

test "protection that races with a release doesn't choose one of its figures" {
  with_table((sam, olga) => {
    hull = add_draft(sam, "Hull")
    farms =
      sam.post("/drafts", `{"table_id":1,"title":"Farms","industries":["Farming"]}`).int_at("id")
    statuses = simulate(only: [], () => tasks.map_index(2, at => {
      if at == 0 { approve(olga, farms).status() } else { protect(sam, hull).status() }
    }))

    expect statuses == [201, 200] or statuses == [201, 409]

    expect approve(olga, hull, protect(sam, hull).int_at("revision")).status() == 201
    expect anonymous().get("/releases/2").json_at("sheet.figures") == "[[610,null,null,40]]"
  })
}
