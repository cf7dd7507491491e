// The routes that look for leaks, and stop them. Each reads the database first, and lets go of it
// before following the chains.
import error
import format
import json { Json }
import server/db { Tx }
import server/http
import server/verbs { Verbs }
import ./access { Insider, Statistician }
import ./classification { Code }
import ./drafts
import ./explanation { Working }
import ./grid { CellName, Figure, Grid }
import ./guards
import ./lone_business { InsideLeak }
import ./stat_tables

pub fn add_routes(edit router: http.Router<Text>) {
  router.read("GET /drafts/:id/leaks", list_leaks)
  router.read("GET /tables/:id/exposed", list_exposed)
  router.change_after("POST /drafts/:id/protection", choose_protection, save_protection)

  // One chain can pass through most of a table.
  router.with(
    http.Options { memory: 1 << 30 },
    group => group.read("GET /drafts/:id/steps", show_steps),
  )
}

data InsideFigure is Json { figure: format.Flat<Figure>, by: CellName }

fn inside_figures(table: Grid, leaks: [InsideLeak]) -> List<InsideFigure> {
  leaks.map(leak => {
    InsideFigure { figure: format.Flat(table.figure(leak.cell)), by: table.name(leak.by) }
  })
}

data Leaks is Json { revision: Int, leaks: List<Figure>, inside_leaks: List<InsideFigure> }

fn list_leaks(insider: Insider, request: http.Request, id: Int) -> Leaks {
  draft = db.snapshot(tx => drafts.fetch(edit tx, insider, id))
  (cells, inside) = request.compute(() => (draft.proposal.leaks(), draft.proposal.inside_leaks()))
  Leaks {
    revision: draft.summary.revision,
    leaks: cells.map(cell => draft.proposal.table.grid.figure(cell)),
    inside_leaks: inside_figures(draft.proposal.table.grid, inside),
  }
}

data Exposed is Json { exposed: List<InsideFigure> }

fn list_exposed(insider: Insider, request: http.Request, id: Int) -> Exposed {
  table = db.snapshot(tx => stat_tables.fetch_state(edit tx, insider, id))
  Exposed { exposed: inside_figures(table.grid, request.compute(() => table.exposed())) }
}

data WhichSteps { region: Code, industry: Code, by_region: Code?, by_industry: Code? }
WhichSteps is http.Query { null_is_none = false }

data Steps is Json { revision: Int, steps: List<Working> }

// One leak at a time, since all of a large table's chains together could run to gigabytes.
fn show_steps(insider: Insider, request: http.Request, id: Int, which: WhichSteps) -> Steps {
  if (which.by_region is none) != (which.by_industry is none) {
    fail error.bad_request("by_region and by_industry have to be given together")
  }

  draft = db.snapshot(tx => drafts.fetch(edit tx, insider, id))
  cell = draft.proposal.table.grid.find(which.region, which.industry)
    else fail error.not_found("that cell isn't in the table")
  by = named_business(draft.proposal.table.grid, which)
  steps = request.compute(() => explanation.explain(draft.proposal, cell, by))
    else fail error.not_found("that cell is public, or can't be worked out")
  Steps { revision: draft.summary.revision, steps }
}

// Returns none if no business was asked for. Fails with 404 if the cell isn't a lone business.
fn named_business(table: Grid, which: WhichSteps) -> Size? {
  found = table.find(try which.by_region, try which.by_industry)
  if found is some(cell) and table.is_lone_business(cell) { return cell }
  fail error.not_found("by_region and by_industry don't name a lone business")
}

// `blanks` has the draft's earlier ones too.
data Protection {
  draft: drafts.Summary,
  earlier_releases: Size,
  is_guarded: Bool,
  blanks: List<Size>,
  added: Int,
}

fn choose_protection(
  statistician: Statistician,
  take _key: http.CallKey,
  request: http.Request,
  id: Int,
) -> Protection {
  draft = db.snapshot(tx => drafts.fetch(edit tx, statistician.insider, id))
  request.compute(() => {
    var protected = copy draft.proposal
    added = protected.protect() else panic("the approved releases leak by themselves")
    Protection {
      draft: draft.summary,
      earlier_releases: draft.proposal.table.release_count,
      is_guarded: draft.proposal.table.is_guarded,
      blanks: protected.extra_blanks.keys(),
      added: added.size,
    }
  })
}

data Protected is Json { id: Int, revision: Int, blanks_added: Int }

fn save_protection(statistician: Statistician, edit tx: Tx, chosen: Protection) -> Protected {
  // The blanks are only saved if the table has just the releases that they were chosen against.
  claim before drafts.save_blanks(_, _, _, blanks) {
    blanks == chosen.blanks
      and last stat_tables.count_releases returned count
      and count == chosen.earlier_releases
  }

  // Nor are they saved if it has become guarded.
  claim before drafts.save_blanks(_, _, _, _) {
    last guards.is_guarded returned is_guarded_now and is_guarded_now == chosen.is_guarded
  }

  id = chosen.draft.id
  current = error.found(tx.find<drafts.Summary>(access.drafts(statistician.insider), id))

  // A release that was approved meanwhile may have shown one of the chosen cells.
  releases = stat_tables.count_releases(edit tx, statistician.insider, current.table_id)
  is_guarded = guards.is_guarded(edit tx, statistician.insider, current.table_id)
  if current.revision != chosen.draft.revision
      or releases != chosen.earlier_releases
      or is_guarded != chosen.is_guarded {
    fail error.conflict(
      "the draft, the releases or the guard changed meanwhile, so try again",
      code: "draft_changed",
    )
  }

  if chosen.added == 0 {
    return Protected { id, revision: current.revision, blanks_added: 0 }
  }

  revision = drafts.save_blanks(edit tx, statistician, id, chosen.blanks)
  Protected { id, revision, blanks_added: chosen.added }
}
