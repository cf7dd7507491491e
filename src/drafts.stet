// The routes that make and edit drafts. A draft picks some of a table's regions and industries, and
// has a cell for each pair.
import error
import format
import json { Json }
import sql { Row }
import server/db { Page, Tx }
import server/http { Created }
import server/owned
import server/row
import server/verbs { Verbs }
import ./access { Insider, Statistician }
import ./classification { Code, Name, invalid }
import ./grid { CellName, Figure }
import ./proposal { Layout, Proposal, Reason }
import ./request_limits { large_request }
import ./sheet { Sheet }
import ./stat_tables

pub fn add_routes(edit router: http.Router<Text>) {
  router.read("GET /drafts", list)
  router.query("GET /drafts/:id", show)
  router.change("DELETE /drafts/:id", remove)

  // The largest valid draft has 5,050 codes, which JSON can write in 2.5 MB.
  router.with(http.Options { max_body: 4 << 20 }, group => group.change("POST /drafts", add))
  router.with(large_request, group => group.change("PUT /drafts/:id/blanks", set_blanks))
}

// `revision` goes up whenever the blanks are edited or the table gets a mark, so that an approval
// can say which it's for.
pub data Summary { id: Int, table_id: Int, title: Text, revision: Int, drafted_by: Int }
pub Summary is Json
pub Summary is Row

pub data Draft { summary: Summary, proposal: Proposal }

data Stored is Row {
  summary: Summary,
  regions: List<Size>,
  industries: List<Size>,
  blanks: List<Size>,
}

// Returns a draft with its table, and all that has been released from that. Fails with 404 if
// there's no such draft.
pub fn fetch(edit tx: Tx, insider: Insider, id: Int) -> Draft {
  claim if succeeds {
    any stat_tables.fetch_state(_, _, table_id) returned table {
      table_id == result.summary.table_id and identical(table, result.proposal.table)
    }
  }

  stored = error.found(tx.find<Stored>(access.drafts(insider), id))
  table = stat_tables.fetch_state(edit tx, insider, stored.summary.table_id)
  layout = Layout { regions: stored.regions, industries: stored.industries }
  Draft { summary: stored.summary, proposal: Proposal(table, layout, stored.blanks) }
}

// Leave out `regions` or `industries` to have all of them.
data NewDraft { table_id: Int, title: Name, regions: List<Code>?, industries: List<Code>? }
NewDraft is Json { null_is_none = false }

data Saved is Json, Row { id: Int, revision: Int }

fn add(statistician: Statistician, edit tx: Tx, new: NewDraft) -> Created<Saved> {
  table = stat_tables.fetch(edit tx, statistician.insider, new.table_id)
  regions = table.regions.select("regions", new.regions)
  industries = table.industries.select("industries", new.industries)
  Created(row.required(tx.execute_one<Saved>("""
    insert into {access.writable_drafts(statistician)}
      (table_id, title, regions, industries, drafted_by)
    values ({new.table_id}, {new.title}, {regions}::int8[], {industries}::int8[], {statistician.id})
    returning id, revision
    """)))
}

fn list(insider: Insider, paging: owned.Wanted<100>) -> Page<Summary> {
  db.page<Summary>(access.drafts(insider), "id", paging.page())
}

data Blank is Json { figure: format.Flat<Figure>, reason: Reason }

data Shown is Json {
  summary: format.Flat<Summary>,
  min_businesses: Int,
  separate_from: List<Int>,
  guarded: Bool,
  sheet: Sheet,
  blanks: List<Blank>,
}

fn show(insider: Insider, edit tx: Tx, id: Int) -> Shown {
  Draft { summary, proposal: proposed } = fetch(edit tx, insider, id)
  separate_from = stat_tables.separate_from(edit tx, insider, summary.table_id)
  Shown {
    summary: format.Flat(summary),
    min_businesses: proposed.table.grid.min_businesses,
    separate_from,
    guarded: proposed.table.is_guarded,
    sheet: Sheet(proposed),
    blanks: proposed.cells.filter_map(cell => {
      reason = try proposed.reason_to_blank(cell)
      Blank { figure: format.Flat(proposed.table.grid.figure(cell)), reason }
    }),
  }
}

data NewBlanks is Json { cells: List<CellName> }

// Replaces the extra blanks. Confidential cells are blank whether or not they're listed.
fn set_blanks(statistician: Statistician, edit tx: Tx, id: Int, new: NewBlanks) -> Saved {
  draft = fetch(edit tx, statistician.insider, id)
  in_draft = Set.of(draft.proposal.cells)
  var blanks = Set<Size>()
  for at, name in new.cells {
    field = "cells[{at}]"
    cell = draft.proposal.table.grid.find(name.region, name.industry)
      else fail invalid(field, "isn't in the table")
    if not in_draft.has(cell) { fail invalid(field, "isn't in the draft") }
    if draft.proposal.table.is_already_known(cell) {
      reason = error.conflict("has been released, or has no businesses", code: "already_known")
      fail error.with_field(reason, field)
    }

    blanks.add(cell)
  }

  Saved { id, revision: save_blanks(edit tx, statistician, id, blanks.keys()) }
}

// Returns the draft's new revision.
pub fn save_blanks(edit tx: Tx, statistician: Statistician, id: Int, blanks: [Size]) -> Int {
  error.found(tx.execute_one<Int>("""
    update {access.writable_drafts(statistician)}
    set blanks = {blanks}::int8[], revision = revision + 1
    where id = {id} returning revision
    """))
}

fn remove(statistician: Statistician, edit tx: Tx, id: Int) {
  tx.must_change("delete from {access.writable_drafts(statistician)} where id = {id}")
}
