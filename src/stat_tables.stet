// Saves and reads statistical tables, for all the routes. What was loaded never changes, and it's
// always needed whole, so it's kept in one row. A table's guard and its later marks are kept apart.
import error
import json { Json }
import sql { Row }
import server/db { Tx }
import server/row
import ./access { Insider, Statistician }
import ./classification { Category, Classification }
import ./grid { Grid, MinBusinesses }
import ./guards
import ./later_marks
import ./table_state { Release, TableState }

// Returns the new table's id, or none if its name is taken.
pub fn insert(
  edit tx: Tx,
  statistician: Statistician,
  name: Str,
  table: Grid,
  separate_from: [Int],
) -> Int? {
  regions = json.AsText(table.regions.categories)
  industries = json.AsText(table.industries.categories)
  tx.execute_one<Int>("""
    insert into {access.writable_tables(statistician)}
      (name, min_businesses, regions, industries, figures, businesses, marked, separate_from,
        loaded_by)
    values ({name}, {table.min_businesses}, {regions}, {industries},
      {table.values}::int8[], {table.businesses}::int8[], {table.marked.keys()}::int8[],
      {separate_from}::int8[], {statistician.id})
    on conflict (name) do nothing returning id
    """)
}

pub fn loaded_ids(edit tx: Tx, insider: Insider) -> List<Int> {
  tx.all<Int>("select id from {access.tables(insider)} order by id")
}

pub data Summary { id: Int, name: Text, min_businesses: Int, loaded_by: Int }
pub Summary is Json
pub Summary is Row

// Fails with 404 if there's no such table.
pub fn fetch_summary(edit tx: Tx, insider: Insider, id: Int) -> Summary {
  error.found(tx.find<Summary>(access.tables(insider), id))
}

// The tables that this one was declared separate from, in ascending order.
pub fn separate_from(edit tx: Tx, insider: Insider, id: Int) -> List<Int> {
  tx.all<Int>(
    "select unnest(separate_from) from {access.tables(insider)} where id = {id} order by 1"
  )
}

data Stored is Row {
  id: Int,
  min_businesses: MinBusinesses,
  regions: json.AsText<List<Category>>,
  industries: json.AsText<List<Category>>,
  figures: List<Int>,
  businesses: List<Size>,
  marked: List<Size>,
}

// Fails with 404 if there's no such table.
pub fn fetch(edit tx: Tx, insider: Insider, id: Int) -> Grid {
  claim if succeeds {
    any read_row(_, _, asked) returned stored {
      asked == id
        and result.regions.categories == stored.regions.value
        and result.industries.categories == stored.industries.value
        and result.min_businesses == stored.min_businesses
        and result.values == stored.figures
        and result.businesses == stored.businesses
        and any later_marks.fetch(_, _, table_id) returned later {
          table_id == id and every cell: Size {
            result.marked.has(cell) == (stored.marked.has(cell) or later.has(cell))
          }
        }
    }
  }

  stored = read_row(edit tx, insider, id)
  later = later_marks.fetch(edit tx, insider, id)
  Grid {
    regions: Classification("regions", stored.regions.value),
    industries: Classification("industries", stored.industries.value),
    min_businesses: stored.min_businesses,
    values: stored.figures,
    businesses: stored.businesses,
    marked: Set.of(stored.marked + later),
  }
}

fn read_row(edit tx: Tx, insider: Insider, id: Int) -> Stored {
  error.found(tx.find<Stored>(access.tables(insider), id))
}

// Returns a table with its guard and all of its releases. Fails with 404 if there's no such table.
pub fn fetch_state(edit tx: Tx, insider: Insider, id: Int) -> TableState {
  claim if succeeds {
    any fetch(_, _, asked) returned table { asked == id and identical(table, result.grid) }
  }

  claim if succeeds {
    any guards.is_guarded(_, _, asked) returned is_guarded {
      asked == id and is_guarded == result.is_guarded
    }
  }

  claim if succeeds {
    any read_releases(_, _, asked) returned releases {
      asked == id and result.release_count == releases.size and every cell: Size {
        result.released_in.has(cell) == any release in releases { release.new_cells.has(cell) }
      }
    }
  }

  table = fetch(edit tx, insider, id)
  releases = read_releases(edit tx, insider, id)
  TableState(table, releases, guards.is_guarded(edit tx, insider, id))
}

// If this missed a release, an approval would reuse a `number`, which the database refuses.
fn read_releases(edit tx: Tx, insider: Insider, id: Int) -> List<Release> {
  tx.all<Release>("select id, new_cells from {access.releases(insider)} where table_id = {id}")
}

pub fn count_releases(edit tx: Tx, insider: Insider, id: Int) -> Int {
  row.required(tx.one<Int>("select count(*) from {access.releases(insider)} where table_id = {id}"))
}
