// An officer's approval turns a draft into a release, which anyone may read.
import error
import json { Json }
import sql { Row }
import server/db { Page, Tx }
import server/http { Anyone, Created }
import server/owned
import server/row
import server/verbs { Verbs }
import ./access { Insider, Officer }
import ./clearance { Clearance }
import ./drafts { Draft }

pub fn add_routes(edit router: http.Router<Text>) {
  router.change("POST /drafts/:id/approval", approve)
  router.read("GET /approvals", list_approvals)
}

pub fn add_public_routes(edit router: http.Router<Text>) {
  router.read("GET /releases", list)
  router.read("GET /releases/:id", show)
}

data Reviewed is Json { revision: Int }
data Approved is Json, Row { release_id: Int }

// The leaks are looked for again here, in the transaction that publishes, since another release may
// have been approved after the officer looked.
fn approve(officer: Officer, edit tx: Tx, id: Int, reviewed: Reviewed) -> Created<Approved> {
  claim before publish(_, _, draft, _) {
    draft.summary.revision == reviewed.revision and last drafts.fetch(id: id) returned _
  }

  draft = drafts.fetch(edit tx, officer.insider, id)
  if draft.summary.revision != reviewed.revision {
    fail error.conflict(
      "the draft is now at revision {draft.summary.revision}",
      code: "draft_changed",
    )
  }

  cleared = clearance.clear(draft.proposal)
    else fail error.conflict("a confidential figure could be worked out", code: "leaks")
  tx.must_change("delete from {access.drafts_to_approve(officer)} where id = {id}")
  Created(publish(edit tx, officer, draft, cleared))
}

// `number` is unique in a table, so two approvals that didn't see each other can't both be saved.
fn publish(edit tx: Tx, officer: Officer, draft: Draft, cleared: Clearance) -> Approved {
  summary = draft.summary
  number = draft.proposal.table.release_count + 1
  published = json.AsText(cleared.sheet)
  row.required(tx.execute_one<Approved>("""
    insert into {access.writable_releases(officer)}
      (table_id, number, title, sheet, new_cells, draft_id, drafted_by, approved_by)
    values ({summary.table_id}, {number}, {summary.title}, {published},
      {cleared.new_cells}::int8[], {summary.id}, {summary.drafted_by}, {officer.id})
    returning id as release_id
    """))
}

data Approval is Json, Row { id: Int, draft_id: Int, drafted_by: Int, approved_by: Int }

fn list_approvals(insider: Insider, paging: owned.Wanted<100>) -> Page<Approval> {
  db.page<Approval>(access.releases(insider), "id", paging.page())
}

data Summary is Json, Row { id: Int, table_id: Int, title: Text, approved_at: Moment }

fn list(_: Anyone, paging: owned.Wanted<100>) -> Page<Summary> {
  db.page<Summary>(access.public_releases(), "id", paging.page())
}

fn show(_: Anyone, id: Int) -> access.PublicRelease {
  error.found(db.find<access.PublicRelease>(access.public_releases(), id))
}
