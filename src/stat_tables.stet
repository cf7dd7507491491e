// The routes that load statistical tables and show them to staff. A table never changes, and it's
// always needed whole, so it's kept in one row.
import error
import json { Json }
import sql { Row }
import server/db { Page, Tx }
import server/http { Created }
import server/owned
import server/row
import server/verbs { Verbs }
import ./access { Insider, Statistician }
import ./classification { Category, Classification, Name, invalid }
import ./grid { Figure, Grid, MinBusinesses }

pub fn add_routes(edit router: http.Router<Text>) {
  router.with(http.Options { max_body: 64 << 20 }, group => group.change("POST /tables", load))
  router.read("GET /tables", list)
  router.query("GET /tables/:id", show)
  router.change("DELETE /tables/:id", remove)
}

data NewTable is Json {
  name: Name,
  min_businesses: MinBusinesses,
  regions: List<Category>,
  industries: List<Category>,
  figures: List<Figure>,
  separate_from: List<Int> = [],  // The ids of tables that may look like this one, but aren't.
}

data Loaded is Json { id: Int, cells: Int, confidential_cells: Int }

fn load(statistician: Statistician, edit tx: Tx, new: NewTable) -> Created<Loaded> {
  loaded = grid.load(new.regions, new.industries, new.min_businesses, new.figures)
  insider = statistician.insider
  others = tx.all<Int>("select id from {access.tables(insider)} order by id")
  check_separate_from(new.separate_from, others)

  (regions, industries) = (json.AsText(new.regions), json.AsText(new.industries))
  id = tx.execute_one<Int>("""
    insert into {access.writable_tables(statistician)}
      (name, min_businesses, regions, industries, figures, businesses, separate_from, loaded_by)
    values ({new.name}, {new.min_businesses}, {regions}, {industries},
      {loaded.values}::int8[], {loaded.businesses}::int8[],
      {new.separate_from}::int8[], {statistician.id})
    on conflict (name) do nothing returning id
    """)
    else fail error.conflict("a table with that name is already loaded", code: "name_taken")

  // The transaction is serializable, so of two tables that arrive at once, one sees the other.
  for other in others {
    if loaded.clashes_with(fetch(edit tx, insider, other), new.separate_from.has(other)) {
      fail error.conflict(
        "table {other} shares too many figures with this one",
        code: "already_loaded",
      )
    }
  }

  confidential_cells = loaded.confidential().count(is_confidential => is_confidential)
  Created(Loaded { id, cells: loaded.cell_count(), confidential_cells })
}

// Fails with a 400 unless the ids are of loaded tables, once each.
fn check_separate_from(ids: [Int], loaded: [Int]) {
  var unnamed = Set.of(loaded)
  for at, id in ids {
    if not unnamed.swap_remove(id) {
      fail invalid("separate_from[{at}]", "is listed twice, or isn't a loaded table")
    }
  }
}

data Summary is Json, Row { id: Int, name: Text, min_businesses: Int, loaded_by: Int }

fn list(insider: Insider, paging: owned.Wanted<100>) -> Page<Summary> {
  db.page<Summary>(access.tables(insider), "id", paging.page())
}

// `values` and `businesses` have a row for each region, and a column for each industry.
data Shown is Json {
  id: Int,
  name: Text,
  min_businesses: Int,
  separate_from: List<Int>,
  regions: List<Category>,
  industries: List<Category>,
  values: List<List<Int>>,
  businesses: List<List<Size>>,
}

fn show(insider: Insider, edit tx: Tx, id: Int) -> Shown {
  summary = error.found(tx.find<Summary>(access.tables(insider), id))
  found = fetch(edit tx, insider, id)
  width = found.industries.count()
  Shown {
    id,
    name: summary.name,
    min_businesses: found.min_businesses,
    separate_from: separate_from(edit tx, insider, id),
    regions: found.regions.categories,
    industries: found.industries.categories,
    values: found.values.chunks(width).map(row => copy row),
    businesses: found.businesses.chunks(width).map(row => copy row),
  }
}

// The tables that this one was declared separate from, in ascending order.
pub fn separate_from(edit tx: Tx, insider: Insider, id: Int) -> List<Int> {
  tx.all<Int>(
    "select unnest(separate_from) from {access.tables(insider)} where id = {id} order by 1"
  )
}

fn remove(statistician: Statistician, edit tx: Tx, id: Int) {
  if count_releases(edit tx, statistician.insider, id) > 0 {
    fail error.conflict("a table that has a release has to be kept", code: "has_releases")
  }

  tx.must_change("delete from {access.writable_tables(statistician)} where id = {id}")
}

pub fn count_releases(edit tx: Tx, insider: Insider, id: Int) -> Int {
  row.required(tx.one<Int>("select count(*) from {access.releases(insider)} where table_id = {id}"))
}

data Stored is Row {
  id: Int,
  min_businesses: MinBusinesses,
  regions: json.AsText<List<Category>>,
  industries: json.AsText<List<Category>>,
  figures: List<Int>,
  businesses: List<Size>,
}

// Fails with 404 if there's no such table.
pub fn fetch(edit tx: Tx, insider: Insider, id: Int) -> Grid {
  claim if succeeds {
    any read_row(_, _, asked) returned stored {
      asked == id
        and result.regions.categories == stored.regions.value
        and result.industries.categories == stored.industries.value
        and result.min_businesses == stored.min_businesses
        and result.values == stored.figures
        and result.businesses == stored.businesses
    }
  }

  stored = read_row(edit tx, insider, id)
  Grid {
    regions: Classification("regions", stored.regions.value),
    industries: Classification("industries", stored.industries.value),
    min_businesses: stored.min_businesses,
    values: stored.figures,
    businesses: stored.businesses,
  }
}

fn read_row(edit tx: Tx, insider: Insider, id: Int) -> Stored {
  error.found(tx.find<Stored>(access.tables(insider), id))
}
