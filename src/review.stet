// The routes that look for leaks in a draft. Each reads the database first, and lets go of it
// before following the chains.
import error
import json { Json }
import server/db
import server/http
import server/verbs { Verbs }
import ./access { Insider }
import ./classification { Code }
import ./drafts
import ./explanation { Working }
import ./grid { Figure }

pub fn add_routes(edit router: http.Router<Text>) {
  router.read("GET /drafts/:id/leaks", list_leaks)
  router.read("GET /drafts/:id/steps", show_steps)
}

data Leaks is Json { revision: Int, leaks: List<Figure> }

fn list_leaks(insider: Insider, request: http.Request, id: Int) -> Leaks {
  draft = db.snapshot(tx => drafts.fetch(edit tx, insider, id))
  cells = request.compute(() => draft.proposal.leaks())
  Leaks {
    revision: draft.summary.revision,
    leaks: cells.map(cell => draft.proposal.grid.figure(cell)),
  }
}

data WhichCell is http.Query { region: Code, industry: Code }
data Steps is Json { revision: Int, steps: List<Working> }

// One leak at a time, since all of a large table's chains together could run to gigabytes.
fn show_steps(insider: Insider, request: http.Request, id: Int, which: WhichCell) -> Steps {
  draft = db.snapshot(tx => drafts.fetch(edit tx, insider, id))
  cell = draft.proposal.grid.find(which.region, which.industry)
    else fail error.not_found("that cell isn't in the table")
  steps = request.compute(() => explanation.explain(draft.proposal, cell))
    else fail error.not_found("that cell is public, or can't be worked out")
  Steps { revision: draft.summary.revision, steps }
}
