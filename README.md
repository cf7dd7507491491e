# Hidden Figures Stay Hidden

An HTTP service that keeps withheld statistics from being worked out by subtraction. A statistician
loads a **table** of figures by nested region and industry, and picks some of its rows and columns
as a **draft**. The service blanks each figure that describes too few businesses or was marked
confidential, follows chains of subtraction through the draft and the table's earlier releases,
shows each leak step by step, and picks small extra cells to blank. A disclosure officer's approval
makes the draft a public **release**. A **lone business**, the only one in its cell, knows that
blank and can subtract it too. What a draft would give it is an **inside leak**, and a **guarded**
table isn't published with one. NOTES.md has the rules.

## Running it
It needs Postgres 14 or later. `stet build` writes the program to tmp/main, and `stet release` to
out/. It reads `DATABASE_URL`, `ADMIN_TOKEN` (16 bytes or more), and optionally `HOST` and `PORT`.
This runs it at 127.0.0.1:8080, on a development database:

    stet build
    export ADMIN_TOKEN=$(openssl rand -hex 16)
    kit/bin/with-database tmp/main &

Once it's listening, add a statistician and an officer, and load a table:

    api() { curl -s "127.0.0.1:8080$2" -H "Authorization: Bearer $1" "${@:3}"; echo; }
    api $ADMIN_TOKEN /accounts --json '{"name": "Sam", "role": "statistician"}'
    api $ADMIN_TOKEN /accounts --json '{"name": "Olga", "role": "officer"}'
    SAM=$(api $ADMIN_TOKEN /accounts/2/token -X POST | cut -d'"' -f4)
    OLGA=$(api $ADMIN_TOKEN /accounts/3/token -X POST | cut -d'"' -f4)
    api $SAM /tables --json @examples/turnover.json

Mining in Hull has only two businesses. The national figures are safe to release, but York's would
then give it away:

    api $SAM /drafts --json '{"table_id": 1, "title": "National", "regions": ["UK", "South"]}'
    api $OLGA /drafts/1/approval --json '{"revision": 1}'
    api $SAM /drafts --json '{"table_id": 1, "title": "York", "regions": ["York"]}'
    api $SAM /drafts/2/leaks
    api $SAM '/drafts/2/steps?region=Hull&industry=Mining'
    # North/Mining = UK/Mining - South/Mining = 460 - 300 = 160
    # Hull/Mining = North/Mining - York/Mining = 160 - 90 = 70

    api $SAM /drafts/2/protection -X POST
    api $OLGA /drafts/2/approval --json '{"revision": 2}'
    curl -s 127.0.0.1:8080/releases/2
    # "figures":[[920,null,800,null]]

When upgrading from a build that lacks marks, later marks or guards, stop every old copy before anyone
marks a figure, or loads or guards a table, since it would ignore those. Such a build won't start once
the new one has run. Tables that were already loaded aren't guarded until an officer guards them.
Stop any copy that lacks `discard` too, since it would delete a table with its marks and its guard.
A token that an older build issued for account 1 stops working at the upgrade.

## If an admin's token is stolen
The thief may have added accounts, and issued a token for any account but the first. Those tokens
outlast a change of `ADMIN_TOKEN`, so take all of these steps.

1. Stop every copy of the service. Start one with a new `ADMIN_TOKEN`, where only you can reach it.
   Otherwise an admin that the thief added could undo the next two steps as you take them.
2. List the accounts with `GET /accounts`, following `next` to the last page.
3. Issue a new token for every account but the first, which ends its old one. Give each member of staff
   theirs. Throw away the token of any account that you don't know, so that nobody can sign in as it.
4. Start the other copies, with the new `ADMIN_TOKEN`.
5. Have staff check `GET /approvals`, the tables and the drafts for anything that they didn't do or that
   has gone. Take it that the thief has read every confidential figure.

## Routes
*Staff* are statisticians and officers. A list takes `limit`, and `after` with the last reply's
`next`. A write that's repeated with the same `Idempotency-Key` header is done once, except that
each request for a token gets a new one.

| Route | Who | What it does |
|-|-|-|
| `POST /accounts` | admin | Adds `{name, role}`, where the role is `statistician`, `officer` or `admin` |
| `GET /accounts` | admin | Lists every account as `{id, name, role}`, by id |
| `POST /accounts/:id/token` | admin | Issues a token, and ends the last one. Account 1 gets 409 with the code `uses_admin_token`, since only `ADMIN_TOKEN` signs in as that |
| `POST /tables` | statistician | Loads a table like examples/turnover.json, or gets 409 with the code `name_taken` or `already_loaded`. `separate_from` lists the ids of tables that it may resemble, `"confidential": true` marks a figure, and `"guarded": false` leaves the table unguarded |
| `GET /tables`, `GET /tables/:id` | staff | Lists tables, or shows one with all its figures, its `marked` cells, its `separate_from` and whether it's `guarded` |
| `POST /tables/:id/marks` | statistician | Marks `{cells: [{region, industry}]}` as confidential for good, and lists all of the table's `marked` cells. A new mark moves each of its drafts up one revision. Gets 409 with the code `already_known` if a figure has been released, or can be worked out from the releases |
| `POST /tables/:id/guard` | officer | Guards a table for good, even one that has releases |
| `GET /tables/:id/exposed` | staff | Lists the confidential figures that a lone business can already work out from the releases, each `by` the first that can |
| `DELETE /tables/:id` | statistician | Deletes one that has no release, and its drafts. If it has gained a mark or a guard since its load, this gets 409 with the code `has_safeguards`, unless you add `?discard=true` |
| `POST /drafts` | statistician | Drafts `{table_id, title, regions, industries}`. Leave out a list to have all. A body over 4 MiB gets 413 |
| `GET /drafts`, `GET /drafts/:id` | staff | Lists drafts, or shows one's public sheet, its `revision`, the reason for each blank and its table's `separate_from` and `guarded` |
| `GET /drafts/:id/leaks` | staff | Lists the confidential figures that a reader could work out as `leaks`, and those that only a lone business could as `inside_leaks` |
| `GET /drafts/:id/steps?region=&industry=` | staff | Shows how, with the source of every figure that's used. Add `by_region` and `by_industry` to see how that lone business would |
| `POST /drafts/:id/protection` | statistician | Adds blanks until nothing leaks, even to a lone business if the table is guarded |
| `PUT /drafts/:id/blanks` | statistician | Replaces the extra blanks with `{cells: [{region, industry}]}` |
| `DELETE /drafts/:id` | statistician | Discards a draft |
| `POST /drafts/:id/approval` | officer | Publishes `{revision}`, or gets 409 with the code `leaks` or `draft_changed` |
| `GET /approvals` | staff | Lists who drafted and who approved each release |
| `GET /releases`, `GET /releases/:id` | anyone | Lists releases, or shows one. A blank is `null` |
| `GET /healthz` | anyone | Says whether the server is ready |

## Limits
- **Tables that share figures.** Chains are followed within one table, so a table that resembles a
  loaded one is refused. A correction that changes half of the figures or more, or is wrongly
  declared separate, isn't caught, and tables that were already loaded aren't compared with each other.
  A mark covers only its own table.
- **The same survey in another form gives secrets away.** It may not be taken for a near copy if it's
  regrouped into broader categories, copied under other codes, or has its regions and industries
  swapped. Release the sample's North, load it again with Retail and Farming added together, and York
  is approved as `920, 90, 830`, so Hull/Mining is 160 - 90 = 70. **Load a survey once, with its broader
  groups as levels,** such as an Other that has Retail and Farming under it, and draft the levels that
  you want. York is then protected as `920, blank, blank`.
- **Businesses that pool what they know, or that share a finest cell,** aren't guarded against. So
  one of two businesses in a cell may still learn the other's figure, and a firm that's alone in two
  cells counts as two businesses. A guard can't take back what's already exposed.
- **One unknown at a time.** A reader or a lone business that combines several totals at once, or
  uses the fact that a figure can't be negative, may learn more. Combining totals gave an exact
  confidential figure in 24 of 100 random, protected tables of 10 by 10, with a tenth of the cells
  confidential. And a row of `500, blank, blank, 500` shows that both blanks are 0.
- **Releases from before this service.** It only knows those that were approved in it. An older one
  has to be drafted and approved here, and one that leaked can't be recorded at all.
- **The choice of blanks is a hint.** Protection always blanks the small figures, so a reader can
  guess at a blank's size, or at which one is confidential. In `9507, blank, blank, 4, 500` with one
  confidential figure, the other blank is at most 4, so the secret is 8999 to 9003 if none is negative.
- **Two confidential figures may protect each other.** So `610, blank, blank, 500` gives their sum,
  110, even if that's of just two businesses, and each then knows the other's figure. A guard stops
  that if either is a lone business's.
- **A blank that's set by hand isn't protected.** It may be worked out with no warning, and the next
  draft shows it. To keep a figure secret, mark it.
- **A mark can't take a figure back.** One that a release shows, or that anyone can work out from the
  releases, can't be marked. A figure whose mark was refused may be shown in a later release, with no
  warning to the officer. One that only a lone business can work out can be marked, and is then exposed.
- **Very deep, nearly empty tables.** Lone businesses that can work out each other's cells are followed
  as one. If many others each have their own chains through most of a table, listing inside leaks or
  what's exposed, and protection and approval under a guard, can run out of time or memory. Random
  tables of up to 8 levels each way, full or nearly empty, have taken under a second. So did one with
  250 levels each way and nothing but 1,250 lone businesses, but no time is promised past 8 levels.

## What's proved, and what's tested
The proofs are about a reader who knows which cells have no businesses, and who solves one total with
one unknown at a time, within one table. A run of such steps is a *chain*. A lone business is such a
reader, who also knows its own cell. The proofs say nothing about a cleverer reader, or about two
tables that share figures (Limits, above).

**Proved**
- *Tables.* A table that's accepted has the categories, the minimum and just the marks that were
  given. A finest cell that was left out is empty, and every total, of figures or of businesses, is
  the sum of its parts, both by region and by industry.
- *Copies and near copies.* Two tables clash exactly when one is a copy of the other, or they resemble
  each other and weren't declared separate, as NOTES.md defines those. No table is loaded if it clashes
  with one that it's compared with. That it's compared with all of them is only tested.
- *Confidential figures.* A figure is confidential exactly when it's marked or has too few businesses.
  A blank's reason says which, or that it's neither.
- *Later marks.* A request to mark passes its check exactly when each of its cells is in the table,
  has businesses, hasn't been released, and can't be worked out from the releases. It then adds just
  the marks that are new, in the same transaction as the check. No later mark is added without that
  check, and each counts like one from the load.
- *Totals.* A draft is checked against every one-level total of its own table, and nothing else. A
  total that spans several levels gives a reader no more than those do.
- *Approval.* Its check passes a draft exactly when no chain, of any length, leads from it and the
  earlier releases to a confidential figure, and, on a guarded table, no lone business can work out
  one that it couldn't from the earlier releases. Whatever is published passed that check, on a
  draft that was read in the same transaction. Only the revision that the officer named is published.
  That each edit moves the revision on is only tested.
- *Sheets.* A sheet has the headings that its draft asked for, in that order. Each entry is blank,
  or is the table's figure for the region and the industry in its headings.
- *All of a table's releases together,* however many there are. No chain leads from their sheets to
  a confidential figure, even one that was marked between them or after the last. A figure counts as
  released exactly when an earlier sheet shows it. Once it's shown, no later sheet blanks it. And once
  a table is guarded and a figure is confidential, later releases never give that figure to a lone
  business that couldn't already work it out.
- *What's withheld.* Two drafts with the same headings, blanks and shown figures have the same
  sheet, whatever their other figures, counts of businesses and reasons for a blank. Which cells are
  blank does depend on those.
- *Leaks.* A draft's list has every confidential figure that can be worked out, and no other. Each
  hidden figure that can be worked out has steps that end in it. A step solves one total, with the
  table's own figures, and uses only those that are public or that an earlier step found.
- *Inside leaks.* A draft's list has just the confidential figures that a lone business can work out
  with the draft but not without it. A table's `exposed` has just those that one can work out with the
  releases but not without them. Both leave out what anyone can work out, and have each figure once,
  in order, with the first such business. A business has steps, as above, to each hidden figure that
  it can work out, apart from its own cell.
- *Protection.* The blanks that it chooses leave a draft with no leak, and on a guarded table with no
  inside leak, unless the earlier releases leak by themselves. It keeps the blanks that are there, and
  never chooses a released figure. The search picks only blanks that are needed, but that it's set the
  right task, such as ignoring lone businesses on an unguarded table, is only tested. So is refusing
  to save the blanks if the draft, the releases or the guard changed meanwhile. Approval checks the
  draft again in any case.

**Where the proofs stop**
- They can't see what a SQL statement does. They take it that a table, its guard, a draft and a
  release are read back as they were made, and that an approval or a request to mark reads all of its
  table's earlier releases and marks. It's proved that the check then uses the table, the guard, the
  marks and the releases that were read. The claims on all the releases together (src/history.stet)
  rest on that.
- They end at the values, and don't cover the JSON, or the handlers that take values from a request
  and then save them or put them in a reply, except as said above.
- They're about requests that finish. That none panics, or runs out of time or memory, is only tested.

**Checked as it runs**
- On every load, each given figure is compared with its cell once the totals have been added up, and
  the table is refused if one differs.
- The database never lets a table or a release be updated, a release be deleted, or a drafter approve
  their own draft. A guard or a mark only goes when its table is deleted. The database also refuses a
  release whose number is taken, which stops an approval that missed an earlier release, or that raced
  with one.
- The database never keeps a token for account 1.

**Only tested**
- Saving and reading back. Random tables, with various minimums and marks, go through overlapping
  drafts, releases and later marks on the real server, beside a slow, independent reader. That reader
  then attacks what the public routes return. Other tests have approvals and edits that race, crashes
  during an approval, and generated requests.
- That a later mark is never lost, moves its table's drafts up one revision, and isn't missed by an
  approval or a protection that has already begun. The tests race marks with those and with each other,
  and crash during one. The list in the reply, and the cell that a refusal names, are only tested too.
- That what a lone business gets from its cell and the empty cells alone is just its own figures, so
  that those, and no others, are left out of both lists. The slow reader finds them from the counts.
- That a load or an officer guards a table, and that an approval or a protection that has already
  begun doesn't miss a guard. The tests hold each one up while the guard arrives.
- That a table isn't deleted with a mark or a guard that it has gained, unless those are discarded.
  The tests draw its history, and race the deletion with each.
- That a load is compared with every other table, even one that arrives at the same moment, and that
  a refusal names the lowest id. Random corrections and extracts are loaded beside a slow model.
- That `separate_from` is checked and shown, and that tables from before it, marks and guards still
  open.
- That a valid table or draft is accepted, that the blanks are the small ones, and a step's wording
  and the sources that it names.
- That changing `ADMIN_TOKEN` and then giving every account a new token shuts out a thief, who has
  added accounts and issued tokens at random, and that the list of accounts shows no token.
- Who may call each route. A stranger and an admin get the same replies from two servers whose
  withheld figures, counts, marks, guards and `separate_from` differ, and can't tell that there's a
  draft. Times, and how long a reply takes, aren't compared.
- Size. test/largest.py takes tables of 250,000 cells through the built program, where each request
  has taken about a second at most. It also follows a chain across a thousand releases. Protecting a
  table whose totals have thousands of parts can take two seconds. A load also reads every other
  table, which adds 50 to 80 ms for each of the largest. test/fifty.py, which needs psql, checks
  that one takes under ten seconds beside fifty of those. Beside some 400 to 600, by that rate, any
  load would run out of its 30 seconds. test/lone.py has 20,000 lone businesses in 250,000 cells,
  and plays each of them against the releases. It allows ten seconds for a request, and each has
  taken under one. test/sparse.py and test/guarded_late.py allow the same on sparse tables that are
  guarded after a release, where lone businesses' chains run through most of the blanks. test/marks.py
  marks all but one of 250,000 cells in a request of 64 MiB, which has taken about a second.
  test/repeats.py fills each list of each large request to its limit, with its shortest item.
