// Approving a draft, and what is then published.
import error
import json
import keys
import tasks
import server/db
import server/scenarios { anonymous }
import server/test_db
import ../samples { categories, figure }
import ./helpers/loads { NewTable, example, load, load_as_separate, near_copy }
import ./helpers/office { hire, with_staff, with_table }
import ./helpers/requests { add_draft, add_part, approve, listed_ids, protect, set_blanks }

with scenarios
with Keys, keys.KeyChecks = office.fake_keys()

test "a draft is published once it's safe and an officer approves it" {
  with_table((sam, olga) => {
    id = add_draft(sam, "Hull")
    expect approve(olga, id).text_at("code") == "leaks"
    revision = protect(sam, id).int_at("revision")
    expect approve(sam, id, revision).status() == 403
    expect anonymous().get("/releases").int_at("items.size") == 0

    expect approve(olga, id, revision).int_at("release_id") == 1
    expect approve(olga, id, revision).status() == 404
    expect sam.get("/approvals").json_at("items")
      == `[{"id":1,"draft_id":1,"drafted_by":2,"approved_by":3}]`

    // This is the whole reply, so it has no count of businesses and no reason for a blank.
    release = anonymous().get("/releases/1")
    expect release.body
      == `{"id":1,"table_id":1,"title":"Hull","approved_at":`
        + release.json_at("approved_at")
        + `,"sheet":{"regions":[{"code":"Hull","name":"Hull","parent":"North"}],"industries":`
        + json.encode(categories(samples.industries))
        + `,"figures":[[610,null,500,null]]}}`
  })
}

test "an approval is refused if the draft was edited after its review" {
  with_table((sam, olga) => {
    id = add_draft(sam, "York")
    _ = set_blanks(sam, id, "York/All")
    expect approve(olga, id, 1).text_at("code") == "draft_changed"
    expect approve(olga, id, 3).text_at("code") == "draft_changed"
    expect approve(olga, id, 2).status() == 201
  })
}

test "a table is published under the minimum that it was loaded with" {
  with_staff((sam, olga) => {
    // Mining has 2 businesses in Hull, 10 in York and 12 in the North.
    for (minimum, regions, figures) in [
      (2, "Hull York", "[[70],[90]]"),
      (10, "Hull York", "[[null],[90]]"),
      (11, "Hull York North", "[[null],[null],[160]]"),
      (13, "Hull York North", "[[null],[null],[null]]"),
    ] {
      table = NewTable { ..near_copy("At least {minimum}", minimum), min_businesses: minimum }
      table_id = load_as_separate(sam, table).int_at("id")
      expect olga.get("/tables/{table_id}").int_at("min_businesses") == minimum

      release = approve(olga, add_part(sam, regions, "Mining", table_id)).int_at("release_id")
      expect anonymous().get("/releases/{release}").json_at("sheet.figures") == figures
    }
  })
}

test "figures are published under their own headings, in the order that the draft asked for" {
  with_table((sam, olga) => {
    id = add_part(sam, "York UK", "Farming All Retail")
    reviewed = olga.get("/drafts/{id}").json_at("sheet")
    expect approve(olga, id).status() == 201

    release = anonymous().get("/releases/1")
    expect release.json_at("sheet") == reviewed
    expect release.json_at("sheet.regions") == json.encode(categories("York<North UK"))
    expect release.json_at("sheet.industries")
      == json.encode(categories("Farming<All All Retail<All"))
    expect release.json_at("sheet.figures") == "[[30,920,800],[670,4430,3300]]"
  })
}

test "a blank lapses when another release shows its figure" {
  with_table((sam, olga) => {
    id = add_draft(sam, "Hull")
    revision = protect(sam, id).int_at("revision")
    farming = `{"table_id":1,"title":"Farms","industries":["Farming"]}`
    expect approve(olga, sam.post("/drafts", farming).int_at("id")).status() == 201

    expect sam.get("/drafts/{id}").json_at("sheet.figures") == "[[610,null,500,40]]"
    expect approve(olga, id, revision).text_at("code") == "leaks"
    expect approve(olga, id, protect(sam, id).int_at("revision")).status() == 201
    expect anonymous().get("/releases/2").json_at("sheet.figures") == "[[610,null,null,40]]"
  })
}

test "an approved draft is gone, and its release keeps a blank that a later one shows" {
  with_table(example(), (sam, olga) => {
    id = add_part(sam, "York", "Retail")
    expect approve(olga, id, set_blanks(sam, id, "York/Retail").int_at("revision")).status() == 201
    expect anonymous().get("/releases/1").json_at("sheet.figures") == "[[null]]"
    expect sam.get("/drafts/{id}").status() == 404 and sam.get("/drafts").json_at("items") == "[]"

    expect approve(olga, add_part(sam, "York", "Retail")).status() == 201
    expect anonymous().get("/releases/2").json_at("sheet.figures") == "[[800]]"
    expect anonymous().get("/releases/1").json_at("sheet.figures") == "[[null]]"
  })
}

test "releases and approvals are listed a page at a time" {
  with_table(example(), (sam, olga) => {
    for region in ["UK", "South", "North"] {
      expect approve(olga, add_draft(sam, region)).status() == 201
    }

    for (client, path) in [(anonymous(), "/releases"), (olga, "/approvals")] {
      first = client.get("{path}?limit=2")
      last = client.get("{path}?limit=2&after={first.text_at("next")}")
      expect listed_ids(first) == [1, 2] and listed_ids(last) == [3]
      expect not last.contains(`"next"`)
    }
  })
}

test "a whole number is published exactly, even one that a float would round" {
  with_staff((sam, olga) => {
    given = [figure("Hull", "Mining", 9_007_199_254_740_993), figure("Hull", "Retail", -2)]
    _ = load(sam, NewTable { name: "Profit", figures: given })
    _ = approve(olga, add_draft(sam, "Hull"))
    expect anonymous().get("/releases/1").contains("[[9007199254740991,9007199254740993,-2,0]]")
  })
}

// ## Several callers at once, and failures

test "of two drafts that leak together, only one is published" {
  with_table((sam, olga) => {
    officers = [olga, hire("omar", :officer)]
    ids = [add_draft(sam, "North"), add_draft(sam, "York")]
    for id in ids {
      expect sam.get("/drafts/{id}/leaks").int_at("leaks.size") == 0
    }

    replies = simulate(only: [], () => tasks.map_index(2, at => approve(officers[at], ids[at])))
    expect replies.map(reply => reply.status()).sorted() == [201, 409]
    expect replies.any(reply => reply.contains(`"code":"leaks"`))
    expect anonymous().get("/releases").int_at("items.size") == 1
  })
}

test "an edit that races with an approval is never published unseen" {
  with_table((sam, olga) => {
    id = add_draft(sam, "York")
    statuses = simulate(only: [], () => tasks.map_index(2, at => {
      if at == 0 { approve(olga, id).status() } else { set_blanks(sam, id, "York/All").status() }
    }))

    if statuses == [201, 404] {
      expect anonymous().get("/releases/1").json_at("sheet.figures") == "[[920,90,800,30]]"
    } else {
      expect statuses == [409, 200] and anonymous().get("/releases").int_at("items.size") == 0
    }
  })
}

test "whatever fails during an approval, it's published once and then counts as known" {
  set_time_limit(5m)
  with_table((sam, olga) => {
    (north, retrying) = (add_draft(sam, "North"), olga.with_header("idempotency-key", "k"))
    _ = simulate(() => approve(retrying, north))
    expect approve(retrying, north).status() == 201
    expect anonymous().get("/releases").int_at("items.size") == 1
    expect approve(olga, add_draft(sam, "York")).text_at("code") == "leaks"
  })
}

// ## The database's own rules

test "the database refuses to alter a table or a release" {
  with_table((sam, olga) => {
    _ = approve(olga, add_draft(sam, "York"))
    with db.Pool = db.new_pool(), db.Db = test_db.of_scene() {
      expect db.execute("update stat_table set figures[1] = 0") fails error.Error { .. }
      expect db.execute("update release set sheet = 'null'") fails error.Error { .. }
      expect db.execute("delete from release") fails error.Error { .. }
      expect db.execute("delete from stat_table") fails error.Error { .. }
      expect db.execute("update account set name = name") == 3
    }
  })
}

// Saves another release like the first one, and returns how many rows were added.
fn copy_release(number: Int, approved_by: Int) -> Int {
  db.execute("""
    insert into release
      (table_id, number, title, sheet, new_cells, draft_id, drafted_by, approved_by)
    select table_id, {number}, title, sheet, new_cells, 99, drafted_by, {approved_by} from release
    """)
}

test "the database refuses a release that missed an earlier one, or that its drafter approved" {
  with_table((sam, olga) => {
    _ = approve(olga, add_draft(sam, "York"))
    with db.Pool = db.new_pool(), db.Db = test_db.of_scene() {
      expect copy_release(number: 1, approved_by: 3) fails error.Error { .. }
      expect copy_release(number: 2, approved_by: 2) fails error.Error { .. }
      expect copy_release(number: 2, approved_by: 3) == 1
    }
  })
}
