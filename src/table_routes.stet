// The routes that show tables to staff, and delete them.
import error
import json { Json }
import server/db { Page, Tx }
import server/http
import server/owned
import server/verbs { Verbs }
import ./access { Insider, Statistician }
import ./classification { Category }
import ./grid { CellName }
import ./guards
import ./later_marks
import ./stat_tables { Summary }

pub fn add_routes(edit router: http.Router<Text>) {
  router.read("GET /tables", list)
  router.query("GET /tables/:id", show)
  router.change("DELETE /tables/:id", remove)
}

fn list(insider: Insider, paging: owned.Wanted<100>) -> Page<Summary> {
  db.page<Summary>(access.tables(insider), "id", paging.page())
}

// `values` and `businesses` have a row for each region, and a column for each industry.
data Shown is Json {
  id: Int,
  name: Text,
  min_businesses: Int,
  separate_from: List<Int>,
  guarded: Bool,
  regions: List<Category>,
  industries: List<Category>,
  values: List<List<Int>>,
  businesses: List<List<Size>>,
  marked: List<CellName>,
}

fn show(insider: Insider, edit tx: Tx, id: Int) -> Shown {
  summary = stat_tables.fetch_summary(edit tx, insider, id)
  found = stat_tables.fetch(edit tx, insider, id)
  width = found.industries.count()
  Shown {
    id,
    name: summary.name,
    min_businesses: found.min_businesses,
    separate_from: stat_tables.separate_from(edit tx, insider, id),
    guarded: guards.is_guarded(edit tx, insider, id),
    regions: found.regions.categories,
    industries: found.industries.categories,
    values: found.values.chunks(width).map(row => copy row),
    businesses: found.businesses.chunks(width).map(row => copy row),
    marked: found.marked_names(),
  }
}

// In a query, a Bool would also take other words for true.
type TrueOrFalse = Text where it == "true" or it == "false", "must be true or false"

data Removal is http.Query { discard: TrueOrFalse = "false" }

// A mark or a guard reads the table that this deletes, and this reads what they add, so if they
// overlap, one is run again and sees the other.
fn remove(statistician: Statistician, edit tx: Tx, id: Int, removal: Removal) {
  if stat_tables.count_releases(edit tx, statistician.insider, id) > 0 {
    fail error.conflict("a table that has a release has to be kept", code: "has_releases")
  }

  if removal.discard != "true" { check_nothing_gained(edit tx, statistician.insider, id) }
  tx.must_change("delete from {access.writable_tables(statistician)} where id = {id}")
}

// Fails with a 409 if the table has a mark or a guard that loading it again wouldn't bring back.
fn check_nothing_gained(edit tx: Tx, insider: Insider, id: Int) {
  has_mark = not later_marks.fetch(edit tx, insider, id).is_empty()
  gained: Literal = match (has_mark, guards.is_guarded_since_load(edit tx, insider, id)) {
    (true, true) => "gained a mark and become guarded"
    (true, false) => "gained a mark"
    (false, true) => "become guarded"
    (false, false) => return
  }

  fail error.conflict(
    "the table has {gained} since it was loaded, so deleting it takes discard=true",
    code: "has_safeguards",
  )
}
