// The routes that load statistical tables, guard them and show them to staff. What was loaded
// never changes, and it's always needed whole, so it's kept in one row. A table's guard and its
// later marks are kept apart.
import error
import json { Json }
import sql { Row }
import server/db { Page, Tx }
import server/http { Created }
import server/owned
import server/row
import server/verbs { Verbs }
import ./access { Insider, Statistician }
import ./classification { Category, Classification, Name, invalid }
import ./grid { CellName, Given, Grid, MinBusinesses }
import ./guards
import ./later_marks
import ./request_limits { large_request }

pub fn add_routes(edit router: http.Router<Text>) {
  router.with(large_request, group => group.change_after("POST /tables", prepare, load))
  router.read("GET /tables", list)
  router.query("GET /tables/:id", show)
  router.change("DELETE /tables/:id", remove)
}

data NewTable is Json {
  name: Name,
  min_businesses: MinBusinesses,
  regions: List<Category>,
  industries: List<Category>,
  figures: List<Given>,
  separate_from: List<Int> = [],  // The ids of tables that may look like this one, but aren't.
  guarded: Bool = true,
}

// `compared` has the ids of tables that are known not to clash with this one. That stays true,
// since a table's figures never change and its id is never used again.
data Candidate {
  name: Name,
  table: Grid,
  separate_from: List<Int>,
  is_guarded: Bool,
  compared: Set<Int> = Set(),
}

// Comparing a table with every other can take seconds, so that starts before the transaction that
// saves it. Loads that arrive together conflict, and would otherwise repeat it all at each try.
fn prepare(statistician: Statistician, take _key: http.CallKey, new: NewTable) -> Candidate {
  claim if succeeds {
    result.separate_from == new.separate_from and every id in result.compared {
      any fetch(_, _, asked) returned other {
        asked == id and not result.table.clashes_with(other, new.separate_from.has(id))
      }
    }
  }

  var candidate = Candidate {
    name: new.name,
    table: grid.load(new.regions, new.industries, new.min_businesses, new.figures),
    separate_from: new.separate_from,
    is_guarded: new.guarded,
  }

  candidate.compared = db.snapshot(tx => {
    others = loaded_ids(edit tx, statistician.insider)
    clash = find_clash(edit tx, statistician.insider, candidate, others)
    Set.of(others[..clash else others.size])
  })

  candidate
}

data Loaded is Json { id: Int, cells: Int, confidential_cells: Int }

// The transaction is serializable, so of two tables that arrive at once, one sees the other here.
fn load(statistician: Statistician, edit tx: Tx, new: Candidate) -> Created<Loaded> {
  claim if succeeds {
    any loaded_ids(_, _) returned all {
      any find_clash(_, _, checked, others) returned none {
        identical(checked, new) and others == all
      }
    }
  }

  others = loaded_ids(edit tx, statistician.insider)
  check_separate_from(new.separate_from, others)

  // A name that's taken is reported first. A clash then rolls the new row back.
  id = insert(edit tx, statistician, new)
    else fail error.conflict("a table with that name is already loaded", code: "name_taken")
  if find_clash(edit tx, statistician.insider, new, others) is some(at) {
    fail error.conflict(
      "table {others[at]} shares too many figures with this one",
      code: "already_loaded",
    )
  }

  if new.is_guarded { guards.save_at_load(edit tx, statistician, id) }

  confidential_cells = new.table.confidential().count(is_confidential => is_confidential)
  Created(Loaded { id, cells: new.table.cell_count(), confidential_cells })
}

// Returns the new table's id, or none if its name is taken.
fn insert(edit tx: Tx, statistician: Statistician, new: Candidate) -> Int? {
  table = new.table
  regions = json.AsText(table.regions.categories)
  industries = json.AsText(table.industries.categories)
  tx.execute_one<Int>("""
    insert into {access.writable_tables(statistician)}
      (name, min_businesses, regions, industries, figures, businesses, marked, separate_from,
        loaded_by)
    values ({new.name}, {table.min_businesses}, {regions}, {industries},
      {table.values}::int8[], {table.businesses}::int8[], {table.marked.keys()}::int8[],
      {new.separate_from}::int8[], {statistician.id})
    on conflict (name) do nothing returning id
    """)
}

fn loaded_ids(edit tx: Tx, insider: Insider) -> List<Int> {
  tx.all<Int>("select id from {access.tables(insider)} order by id")
}

// Returns the position of the first of these tables that's in the candidate's way.
fn find_clash(edit tx: Tx, insider: Insider, new: Candidate, others: [Int]) -> Size? {
  claim if succeeds {
    every id in others[..result else others.size] {
      new.compared.has(id) or any fetch(_, _, asked) returned other {
        asked == id and not new.table.clashes_with(other, new.separate_from.has(id))
      }
    }
  }

  claim if succeeds and result is some(at) {
    any fetch(_, _, asked) returned other {
      asked == others[at] and new.table.clashes_with(other, new.separate_from.has(asked))
    }
  }

  for at, id in others {
    if new.compared.has(id) { continue }
    if new.table.clashes_with(fetch(edit tx, insider, id), new.separate_from.has(id)) { return at }
  }

  none
}

// Fails with a 400 unless the ids are of loaded tables, once each.
fn check_separate_from(ids: [Int], loaded: [Int]) {
  var unnamed = Set.of(loaded)
  for at, id in ids {
    if not unnamed.swap_remove(id) {
      fail invalid("separate_from[{at}]", "is listed twice, or isn't a loaded table")
    }
  }
}

pub data Summary { id: Int, name: Text, min_businesses: Int, loaded_by: Int }
pub Summary is Json
pub Summary is Row

// Fails with 404 if there's no such table.
pub fn fetch_summary(edit tx: Tx, insider: Insider, id: Int) -> Summary {
  error.found(tx.find<Summary>(access.tables(insider), id))
}

fn list(insider: Insider, paging: owned.Wanted<100>) -> Page<Summary> {
  db.page<Summary>(access.tables(insider), "id", paging.page())
}

// `values` and `businesses` have a row for each region, and a column for each industry.
data Shown is Json {
  id: Int,
  name: Text,
  min_businesses: Int,
  separate_from: List<Int>,
  guarded: Bool,
  regions: List<Category>,
  industries: List<Category>,
  values: List<List<Int>>,
  businesses: List<List<Size>>,
  marked: List<CellName>,
}

fn show(insider: Insider, edit tx: Tx, id: Int) -> Shown {
  summary = fetch_summary(edit tx, insider, id)
  found = fetch(edit tx, insider, id)
  width = found.industries.count()
  Shown {
    id,
    name: summary.name,
    min_businesses: found.min_businesses,
    separate_from: separate_from(edit tx, insider, id),
    guarded: guards.is_guarded(edit tx, insider, id),
    regions: found.regions.categories,
    industries: found.industries.categories,
    values: found.values.chunks(width).map(row => copy row),
    businesses: found.businesses.chunks(width).map(row => copy row),
    marked: found.marked_names(),
  }
}

// The tables that this one was declared separate from, in ascending order.
pub fn separate_from(edit tx: Tx, insider: Insider, id: Int) -> List<Int> {
  tx.all<Int>(
    "select unnest(separate_from) from {access.tables(insider)} where id = {id} order by 1"
  )
}

// In a query, a Bool would also take other words for true.
type TrueOrFalse = Text where it == "true" or it == "false", "must be true or false"

data Removal is http.Query { discard: TrueOrFalse = "false" }

// A mark or a guard reads the table that this deletes, and this reads what they add, so if they
// overlap, one is run again and sees the other.
fn remove(statistician: Statistician, edit tx: Tx, id: Int, removal: Removal) {
  if count_releases(edit tx, statistician.insider, id) > 0 {
    fail error.conflict("a table that has a release has to be kept", code: "has_releases")
  }

  if removal.discard != "true" { check_nothing_gained(edit tx, statistician.insider, id) }
  tx.must_change("delete from {access.writable_tables(statistician)} where id = {id}")
}

// Fails with a 409 if the table has a mark or a guard that loading it again wouldn't bring back.
fn check_nothing_gained(edit tx: Tx, insider: Insider, id: Int) {
  has_mark = not later_marks.fetch(edit tx, insider, id).is_empty()
  gained: Literal = match (has_mark, guards.is_guarded_since_load(edit tx, insider, id)) {
    (true, true) => "gained a mark and become guarded"
    (true, false) => "gained a mark"
    (false, true) => "become guarded"
    (false, false) => return
  }

  fail error.conflict(
    "the table has {gained} since it was loaded, so deleting it takes discard=true",
    code: "has_safeguards",
  )
}

pub fn count_releases(edit tx: Tx, insider: Insider, id: Int) -> Int {
  row.required(tx.one<Int>("select count(*) from {access.releases(insider)} where table_id = {id}"))
}

data Stored is Row {
  id: Int,
  min_businesses: MinBusinesses,
  regions: json.AsText<List<Category>>,
  industries: json.AsText<List<Category>>,
  figures: List<Int>,
  businesses: List<Size>,
  marked: List<Size>,
}

// Fails with 404 if there's no such table.
pub fn fetch(edit tx: Tx, insider: Insider, id: Int) -> Grid {
  claim if succeeds {
    any read_row(_, _, asked) returned stored {
      asked == id
        and result.regions.categories == stored.regions.value
        and result.industries.categories == stored.industries.value
        and result.min_businesses == stored.min_businesses
        and result.values == stored.figures
        and result.businesses == stored.businesses
        and any later_marks.fetch(_, _, table_id) returned later {
          table_id == id and every cell: Size {
            result.marked.has(cell) == (stored.marked.has(cell) or later.has(cell))
          }
        }
    }
  }

  stored = read_row(edit tx, insider, id)
  later = later_marks.fetch(edit tx, insider, id)
  Grid {
    regions: Classification("regions", stored.regions.value),
    industries: Classification("industries", stored.industries.value),
    min_businesses: stored.min_businesses,
    values: stored.figures,
    businesses: stored.businesses,
    marked: Set.of(stored.marked + later),
  }
}

fn read_row(edit tx: Tx, insider: Insider, id: Int) -> Stored {
  error.found(tx.find<Stored>(access.tables(insider), id))
}
