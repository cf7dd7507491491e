// Making, editing and deleting drafts.
import json
import keys
import server/scenarios
import ./helpers/loads { example, load_as_separate, near_copy }
import ./helpers/office { with_table }
import ./helpers/requests {
  add_draft, add_part, expect_bad_field, figures_of, revision_of, set_blanks,
}

with scenarios
with Keys, keys.KeyChecks = office.fake_keys()

test "a draft starts with just its confidential figures blank" {
  with_table((sam, olga) => {
    draft = olga.get("/drafts/{add_draft(sam, "York Hull")}")
    expect draft.json_at("sheet.figures") == "[[920,90,800,30],[610,null,500,40]]"
    expect draft.json_at("blanks")
      == `[{"region":"Hull","industry":"Mining","value":70,"businesses":2,"reason":"confidential"}]`
    expect olga.get("/drafts").text_at("items.0.title") == "York Hull"
  })
}

test "a statistician can blank more cells by hand, and take that back" {
  with_table((sam, _) => {
    id = add_draft(sam, "Hull")
    expect set_blanks(sam, id, "Hull/Retail Hull/Mining").int_at("revision") == 2
    expect sam.get("/drafts/{id}").json_at("sheet.figures") == "[[610,null,null,40]]"
    expect sam.get("/drafts/{id}").text_at("blanks.1.reason") == "extra"
    expect set_blanks(sam, id, "York/Retail").status() == 400
    expect set_blanks(sam, id, "Hull/Fishing").status() == 400
    expect set_blanks(sam, id, "").int_at("revision") == 3
    expect sam.get("/drafts/{id}").json_at("sheet.figures") == "[[610,null,500,40]]"
  })
}

test "setting blanks always makes a new revision, unless one is of a cell with no businesses" {
  var table = example()
  table.figures.retain(given => given.region != "York" or given.industry != "Farming")
  with_table(table, (sam, _) => {
    id = add_draft(sam, "York")
    for revision in [2, 3] {
      expect set_blanks(sam, id, "York/Retail").int_at("revision") == revision
    }

    refused = set_blanks(sam, id, "York/Mining York/Farming")
    expect refused.status() == 409 and refused.text_at("code") == "already_known"
    expect refused.text_at("field") == "cells[1]"
    expect figures_of(sam, id) == "[[890,90,null,0]]" and revision_of(sam, id) == 3
  })
}

test "a title has up to 200 characters" {
  with_table(example(), (sam, _) => {
    replies = [200, 201].map(length => {
      sam.post(
        "/drafts",
        json.object().put("table_id", 1).put("title", "é".repeat(length)).finish(),
      )
    })

    expect replies[0].status() == 201
    expect_bad_field(replies[1], "title")
  })
}

test "a draft has to pick some of its table's categories, once each" {
  with_table((sam, _) => {
    for regions in ["[]", "null", `["Paris"]`, `["Hull","Hull"]`] {
      expect sam.post("/drafts", `{"table_id":1,"title":"t","regions":` + regions + "}").status()
        == 400
    }

    expect sam.post("/drafts", `{"table_id":2,"title":"t"}`).status() == 404
  })
}

test "a draft can be deleted, and goes with its table" {
  with_table((sam, _) => {
    (first, second) = (add_draft(sam, "Hull"), add_draft(sam, "York"))
    expect sam.delete("/drafts/{first}").status() == 204
    expect sam.get("/drafts/{first}").status() == 404
      and sam.get("/drafts/{second}").status() == 200
    expect sam.delete("/tables/1").status() == 204
    expect sam.get("/drafts").int_at("items.size") == 0
  })
}

test "deleting a draft or a table leaves the others" {
  with_table((sam, _) => {
    for at, name in ["Wages", "Profit"] { _ = load_as_separate(sam, near_copy(name, at)) }
    for table_id in [1, 1, 1, 2, 3] { _ = add_part(sam, "UK", "All", table_id) }
    expect sam.delete("/drafts/2").status() == 204 and sam.delete("/tables/2").status() == 204

    expect [1, 2, 3].filter(id => sam.get("/tables/{id}").status() == 200) == [1, 3]
    expect [1, 2, 3, 4, 5].filter(id => sam.get("/drafts/{id}").status() == 200) == [1, 3, 5]
  })
}
