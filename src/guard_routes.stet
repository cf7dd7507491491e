// The route by which an officer guards a table that's already loaded.
import json { Json }
import server/db { Tx }
import server/http
import server/verbs { Verbs }
import ./access { Officer }
import ./guards
import ./stat_tables

pub fn add_routes(edit router: http.Router<Text>) { router.change("POST /tables/:id/guard", guard) }

data Guarded is Json { id: Int, guarded: Bool }

// An approval reads the guard and adds a release, and this reads the releases and adds the guard,
// so they conflict and one is run again. Without the count, an approval that had already begun
// could be saved unchecked after this had been answered.
fn guard(officer: Officer, edit tx: Tx, id: Int) -> Guarded {
  _ = stat_tables.fetch_summary(edit tx, officer.insider, id)
  releases = stat_tables.count_releases(edit tx, officer.insider, id)
  guards.save_later(edit tx, officer, id, releases)
  Guarded { id, guarded: true }
}
