# Hidden Figures Stay Hidden

A statistics office blanks out a figure when it describes too few businesses. But a reader can often
work it out anyway, by subtracting the other figures from a total, and one recovered figure then
gives away another. This HTTP service finds those leaks before anything is published, and picks a few
more cells to blank so that they stop.

The rules that it keeps are in NOTES.md. Read [Limits](#limits) before you trust it with real figures.

## Running it
The service needs Postgres 14 or later. `stet build` writes the program to tmp/main, and `stet release`
writes it to out/. It reads `DATABASE_URL` and `ADMIN_TOKEN`, which has to be 16 bytes or more. You can
also set `HOST` and `PORT`. These commands run it at 127.0.0.1:8080, on a development database:

    stet build
    export ADMIN_TOKEN=$(openssl rand -hex 16)
    kit/bin/with-database tmp/main &

## From a load to a release
**Add the staff.** A statistician prepares what is to be published, and a disclosure officer approves
it. Once the service is listening, add one of each, and give them tokens.

    api() { curl -s "127.0.0.1:8080$2" -H "Authorization: Bearer $1" "${@:3}"; echo; }
    api $ADMIN_TOKEN /accounts --json '{"name": "Sam", "role": "statistician"}'
    api $ADMIN_TOKEN /accounts --json '{"name": "Olga", "role": "officer"}'
    SAM=$(api $ADMIN_TOKEN /accounts/2/token -X POST | cut -d'"' -f4)
    OLGA=$(api $ADMIN_TOKEN /accounts/3/token -X POST | cut -d'"' -f4)

**Load a table.** A *table* has a figure for each region and industry, and both of those are nested.
A figure is *confidential* if it has fewer businesses than the table's minimum. In this sample, mining
in Hull has only two.

    api $SAM /tables --json @examples/turnover.json

**Draft part of it, and approve that.** A *draft* picks some of the table's rows and columns, and
starts with its confidential figures blank. An officer's approval makes it a public *release*. The
approval names the revision that the officer reviewed. The national figures are safe as they are.

    api $SAM /drafts --json '{"table_id": 1, "title": "National", "regions": ["UK", "South"]}'
    api $OLGA /drafts/1/approval --json '{"revision": 1}'

**Look for leaks.** A *leak* is a confidential figure that a reader could work out from the draft and
the earlier releases. A draft that has one can't be approved. York's figures would now give away
mining in Hull, and the service shows the *chain* of steps that a reader would take.

    api $SAM /drafts --json '{"table_id": 1, "title": "York", "regions": ["York"]}'
    api $SAM /drafts/2/leaks
    api $SAM '/drafts/2/steps?region=Hull&industry=Mining'
    # North/Mining = UK/Mining - South/Mining = 460 - 300 = 160
    # Hull/Mining = North/Mining - York/Mining = 160 - 90 = 70

**Protect the draft, and release it.** *Protection* blanks small figures until nothing leaks. Anyone
may then read the release.

    api $SAM /drafts/2/protection -X POST
    api $OLGA /drafts/2/approval --json '{"revision": 2}'
    curl -s 127.0.0.1:8080/releases/2
    # "figures":[[920,null,800,null]]

### Marks and guards
A statistician can *mark* any other figure as confidential, in the load or later.

A *lone business* is the only one in its cell. It knows that blank, so it may be able to work out a
figure that other readers can't. That is an *inside leak*. A *guarded* table is never published with
one, and a new table is guarded unless its load says otherwise. A figure that the releases have already
given to a lone business is *exposed*.

## Routes
*Staff* are statisticians and officers. A list takes `limit`, and `after` with the last reply's
`next`. A write that's repeated with the same `Idempotency-Key` header is done once, except that
each request for a token gets a new one.

| Route | Who | What it does |
|-|-|-|
| `POST /accounts` | admin | Adds `{name, role}`, where the role is `statistician`, `officer` or `admin` |
| `GET /accounts` | admin | Lists every account as `{id, name, role}`, by id |
| `POST /accounts/:id/token` | admin | Issues a token, and ends the last one. Account 1 gets 409 with the code `uses_admin_token`, since only `ADMIN_TOKEN` signs in as that |
| `POST /tables` | statistician | Loads a table like examples/turnover.json, or gets 409 with the code `name_taken` or `already_loaded`. `separate_from` lists the ids of tables that it may resemble, `"confidential": true` marks a figure, and `"guarded": false` leaves the table unguarded |
| `GET /tables` | staff | Lists each table as `{id, name, min_businesses, loaded_by}` |
| `GET /tables/:id` | staff | Shows a table with all its figures, its `marked` cells, its `separate_from` and whether it's `guarded` |
| `POST /tables/:id/marks` | statistician | Marks `{cells: [{region, industry}]}` as confidential for good, and lists all of the table's `marked` cells. A new mark moves each of its drafts up one revision. Gets 409 with the code `already_known` if a figure has been released, or can be worked out from the releases |
| `POST /tables/:id/guard` | officer | Guards a table for good, even one that has releases |
| `GET /tables/:id/exposed` | staff | Lists the confidential figures that a lone business can already work out from the releases, each `by` the first that can |
| `DELETE /tables/:id` | statistician | Deletes one that has no release, and its drafts. If it has gained a mark or a guard since its load, this gets 409 with the code `has_safeguards`, unless you add `?discard=true` |
| `POST /drafts` | statistician | Drafts `{table_id, title, regions, industries}`. Leave out a list to have all. A body over 4 MiB gets 413 |
| `GET /drafts` | staff | Lists each draft as `{id, table_id, title, revision, drafted_by}` |
| `GET /drafts/:id` | staff | Shows a draft's public sheet, its `revision`, the reason for each blank and its table's `separate_from` and `guarded` |
| `GET /drafts/:id/leaks` | staff | Lists the confidential figures that a reader could work out as `leaks`, and those that only a lone business could as `inside_leaks` |
| `GET /drafts/:id/steps?region=&industry=` | staff | Shows how, with the source of every figure that's used. Add `by_region` and `by_industry` to see how that lone business would |
| `POST /drafts/:id/protection` | statistician | Adds blanks until nothing leaks, even to a lone business if the table is guarded |
| `PUT /drafts/:id/blanks` | statistician | Replaces the extra blanks with `{cells: [{region, industry}]}` |
| `DELETE /drafts/:id` | statistician | Discards a draft |
| `POST /drafts/:id/approval` | officer | Publishes `{revision}`, or gets 409 with the code `leaks` or `draft_changed` |
| `GET /approvals` | staff | Lists who drafted and who approved each release |
| `GET /releases`, `GET /releases/:id` | anyone | Lists releases, or shows one. A blank is `null` |
| `GET /healthz` | anyone | Says whether the server is ready |

## Upgrading
**Stop every old copy of the service before you start a new build.** Several copies can share a
database, but an old one doesn't keep the newer rules. It might publish a marked figure, ignore a
guard, or delete a table along with both. Don't count on the service to stop it.

The new build updates the database as it starts. A table that was loaded before there were guards isn't
guarded until an officer guards it.

## If an admin's token is stolen
The thief may have added accounts, and issued a token for any account but the first. Those tokens
outlast a change of `ADMIN_TOKEN`, so take all of these steps.

1. Stop every copy of the service. Start one with a new `ADMIN_TOKEN`, where only you can reach it.
   Otherwise an admin that the thief added could undo the next two steps as you take them.
2. List the accounts with `GET /accounts`, following `next` to the last page.
3. Issue a new token for every account but the first, which ends its old one. Give each member of staff
   theirs. Throw away the token of any account that you don't know, so that nobody can sign in as it.
4. Start the other copies, with the new `ADMIN_TOKEN`.
5. Have staff check `GET /approvals`, the tables and the drafts for anything that they didn't do or that
   has gone. Take it that the thief has read every confidential figure.

## Limits

### Tables that share figures
- **The same survey in another form gives secrets away.** It may not be taken for a near copy if it's
  regrouped into broader categories, copied under other codes, or has its regions and industries
  swapped. Release the sample's North, load it again with Retail and Farming added together, and York
  is approved as `920, 90, 830`, so Hull/Mining is 160 - 90 = 70. **Load a survey once, with its broader
  groups as levels,** such as an Other that has Retail and Farming under it, and draft the levels that
  you want. York is then protected as `920, blank, blank`.
- **Chains are only followed within one table,** so a table that resembles a loaded one is refused. But
  a correction isn't caught if it changes half of the figures or more, or is wrongly declared separate.
  Tables that were already loaded aren't compared with each other. A mark covers only its own table.
- **Releases from before this service aren't known.** An older one has to be drafted and approved here,
  and one that leaked can't be recorded at all.

### What a reader may still learn
- **The service solves one unknown at a time.** A reader or a lone business that combines several totals
  at once, or uses the fact that a figure can't be negative, may learn more. Combining totals gave an
  exact confidential figure in 24 of 100 random, protected tables of 10 by 10, with a tenth of the cells
  confidential. And a row of `500, blank, blank, 500` shows that both blanks are 0.
- **The choice of blanks is a hint.** Protection always blanks the small figures, so a reader can
  guess at a blank's size, or at which one is confidential. In `9507, blank, blank, 4, 500` with one
  confidential figure, the other blank is at most 4, so the secret is 8999 to 9003 if none is negative.
- **A blank that's set by hand isn't protected.** It may be worked out with no warning, and the next
  draft shows it. To keep a figure secret, mark it.

### What a business may still learn
- **Two confidential figures may protect each other.** So `610, blank, blank, 500` gives their sum,
  110, even if that's of just two businesses, and each then knows the other's figure. A guard stops
  that if either is a lone business's, but an unguarded table is published with it.
- **A guard doesn't stop businesses that pool what they know.** If three lone businesses are published
  as `620, blank, blank, blank, 500`, any two have the third's figure. So does a firm that's alone in two
  of those cells, since it counts as two businesses.
- **Nor does it stop businesses that share a finest cell.** One of two may still learn the other's
  figure. With a minimum of 2 their cell is published, so each has the other's.

### Marks and guards
- **Neither can take a figure back.** A figure can't be marked if a release shows it, or anyone can work
  it out from the releases. A later release may then show it, with no warning to the officer that a mark
  was refused. One that only a lone business can work out can be marked, with no warning in the reply,
  and is then listed as exposed. What's exposed stays exposed under a guard.
- **Both go with their table.** Until its first release, any statistician can delete a table with
  `discard=true`, even one that an officer has guarded. If its file is then loaded again, nothing warns
  that it has lost its later marks or its guard.

### Size and speed
- **Very deep, nearly empty tables can be too slow.** If many lone businesses each have their own chains
  through most of a table, listing leaks or what's exposed can run out of time or memory. So can
  protection and approval under a guard, which can't be lifted. An approval may fail with 503 after only
  three seconds of such work. No time is promised past 8 levels each way.
- **A load reads every other table,** which takes about a tenth of a second for each of the largest.
  Beside a few hundred of those, any load would run out of its 30 seconds.

## What's proved, and what's tested
The proofs are about a reader who knows which cells have no businesses, and who solves one total with
one unknown at a time, within one table. A lone business is such a reader, who also knows its own cell.
They say nothing about a cleverer reader, or about two tables that share figures.

### Proved
- **Releases keep their secrets.** No chain leads from all of a table's releases to a confidential
  figure, even one that was marked later. Once a table is guarded and a figure is confidential, no later
  release gives that figure to a lone business that couldn't already work it out.
- **Approval is exact.** Its check passes a draft just when it has no leak, and no inside leak if the
  table is guarded. Whatever is published passed that check, at the revision that the officer named.
- **Figures aren't altered.** Each total in a table is the sum of its parts. Each entry of a release is
  blank, or is the table's figure for its headings. A figure that has been shown is never blanked
  later. Apart from where the blanks are, a release's entries don't depend on what's withheld.
- **Every leak is listed.** A draft's leaks are just the confidential figures that a reader can work
  out. Its inside leaks are just the others that it would newly give to a lone business, and a table's
  exposed figures are just those that its releases gave to one. Each hidden figure that a reader or a
  business can work out has steps that they could take.
- **Protection works.** Its blanks leave no leak, and no inside leak if the table is guarded, unless the
  earlier releases leak by themselves. It keeps the blanks that are there, and never chooses a
  released figure.
- **Marks are checked.** A later mark passes its check just when its cell has businesses, and can't be
  read or worked out from the releases. None is saved without that check.
- **Copies are refused.** No table is loaded if one that it's compared with is a copy, or resembles it
  and wasn't declared separate.

The proofs can't see what a SQL statement does. They take it that what was saved is read back as it
was, and that a check reads all of its table's releases and marks. They don't cover the JSON, or the rest
of what a handler does with a request, and they only speak of requests that finish.
`stet prove --list-claims` prints the claims themselves.

### Checked as it runs
Each load compares the figures that it was given with the table that it has added up. The database
refuses to change a table or a release, to delete a release, or to lift a mark or a guard from a table
that's still there. It also refuses an approval by the drafter, an approval that missed another release,
and a token for account 1.

### Only tested
Everything else is only tested, including these:
- Data is saved and read back, even from older builds. Random tables go through the real server beside a
  slow, independent reader, which then attacks what the public routes return.
- Requests that race or crash lose no mark or guard, and no approval, protection or deletion misses one.
  Each edit moves a draft's revision on, and a load is compared with every other table.
- A valid table or draft is accepted. The blanks that protection adds are the small ones, and no more
  than are needed. A step's wording and sources are right, and a business's own figures are the only
  ones that the lists leave out as its own.
- Each route refuses those that it isn't for. A stranger or an admin gets the same replies whatever is
  withheld, though the time that a reply takes isn't compared. The steps after a theft shut the thief out.
- No request panics, or runs out of time or memory. The scripts in test/ send the largest tables and
  requests through the built program. They allow ten seconds for a request on a table with many lone
  businesses, and for a load beside fifty of the largest.
