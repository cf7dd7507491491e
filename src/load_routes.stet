// The route that loads a table, and compares it with those that are already loaded.
import error
import json { Json }
import server/db { Tx }
import server/http { Created }
import server/verbs { Verbs }
import ./access { Insider, Statistician }
import ./classification { Category, Name, invalid }
import ./grid { Given, Grid, MinBusinesses }
import ./guards
import ./request_limits { large_request }
import ./stat_tables

pub fn add_routes(edit router: http.Router<Text>) {
  router.with(large_request, group => group.change_after("POST /tables", prepare, load))
}

data NewTable is Json {
  name: Name,
  min_businesses: MinBusinesses,
  regions: List<Category>,
  industries: List<Category>,
  figures: List<Given>,
  separate_from: List<Int> = [],  // The ids of tables that may look like this one, but aren't.
  guarded: Bool = true,
}

// `compared` has the ids of tables that are known not to clash with this one. That stays true,
// since a table's figures never change and its id is never used again.
data Candidate {
  name: Name,
  table: Grid,
  separate_from: List<Int>,
  is_guarded: Bool,
  compared: Set<Int> = Set(),
}

// Comparing a table with every other can take seconds, so that starts before the transaction that
// saves it. Loads that arrive together conflict, and would otherwise repeat it all at each try.
fn prepare(statistician: Statistician, take _key: http.CallKey, new: NewTable) -> Candidate {
  claim if succeeds {
    result.separate_from == new.separate_from and every id in result.compared {
      any stat_tables.fetch(_, _, asked) returned other {
        asked == id and not result.table.clashes_with(other, new.separate_from.has(id))
      }
    }
  }

  var candidate = Candidate {
    name: new.name,
    table: grid.load(new.regions, new.industries, new.min_businesses, new.figures),
    separate_from: new.separate_from,
    is_guarded: new.guarded,
  }

  candidate.compared = db.snapshot(tx => {
    others = stat_tables.loaded_ids(edit tx, statistician.insider)
    clash = find_clash(edit tx, statistician.insider, candidate, others)
    Set.of(others[..clash else others.size])
  })

  candidate
}

data Loaded is Json { id: Int, cells: Int, confidential_cells: Int }

// The transaction is serializable, so of two tables that arrive at once, one sees the other here.
fn load(statistician: Statistician, edit tx: Tx, new: Candidate) -> Created<Loaded> {
  claim if succeeds {
    any stat_tables.loaded_ids(_, _) returned all {
      any find_clash(_, _, checked, others) returned none {
        identical(checked, new) and others == all
      }
    }
  }

  others = stat_tables.loaded_ids(edit tx, statistician.insider)
  check_separate_from(new.separate_from, others)

  // A name that's taken is reported first. A clash then rolls the new row back.
  id = stat_tables.insert(edit tx, statistician, new.name, new.table, new.separate_from)
    else fail error.conflict("a table with that name is already loaded", code: "name_taken")
  if find_clash(edit tx, statistician.insider, new, others) is some(at) {
    fail error.conflict(
      "table {others[at]} shares too many figures with this one",
      code: "already_loaded",
    )
  }

  if new.is_guarded { guards.save_at_load(edit tx, statistician, id) }

  confidential_cells = new.table.confidential().count(is_confidential => is_confidential)
  Created(Loaded { id, cells: new.table.cell_count(), confidential_cells })
}

// Returns the position of the first of these tables that's in the candidate's way.
fn find_clash(edit tx: Tx, insider: Insider, new: Candidate, others: [Int]) -> Size? {
  claim if succeeds {
    every id in others[..result else others.size] {
      new.compared.has(id) or any stat_tables.fetch(_, _, asked) returned other {
        asked == id and not new.table.clashes_with(other, new.separate_from.has(id))
      }
    }
  }

  claim if succeeds and result is some(at) {
    any stat_tables.fetch(_, _, asked) returned other {
      asked == others[at] and new.table.clashes_with(other, new.separate_from.has(asked))
    }
  }

  for at, id in others {
    if new.compared.has(id) { continue }
    if new.table.clashes_with(stat_tables.fetch(edit tx, insider, id), new.separate_from.has(id)) {
      return at
    }
  }

  none
}

// Fails with a 400 unless the ids are of loaded tables, once each.
fn check_separate_from(ids: [Int], loaded: [Int]) {
  var unnamed = Set.of(loaded)
  for at, id in ids {
    if not unnamed.swap_remove(id) {
      fail invalid("separate_from[{at}]", "is listed twice, or isn't a loaded table")
    }
  }
}
