# Hidden Figures Stay Hidden

An HTTP service that keeps withheld statistics from being worked out by subtraction. A statistician
loads a **table** of figures by nested region and industry, and picks some of its rows and columns
as a **draft**. The service blanks each figure that describes too few businesses, follows chains of
subtraction through the draft and the table's earlier releases, shows each leak step by step, and
picks small extra cells to blank. A disclosure officer's approval makes the draft a public
**release**. NOTES.md has the open questions and the rules.

## Running it
It needs Postgres 14 or later. `stet build` writes the program to tmp/main, and `stet release` to
out/. It reads `DATABASE_URL`, `ADMIN_TOKEN` (16 bytes or more), and optionally `HOST` and `PORT`.
This runs it at 127.0.0.1:8080, on a development database:

    stet build
    export ADMIN_TOKEN=$(openssl rand -hex 16)
    kit/bin/with-database tmp/main &

Once it's listening, add a statistician and an officer, and load a table:

    api() { curl -s "127.0.0.1:8080$2" -H "Authorization: Bearer $1" "${@:3}"; echo; }
    api $ADMIN_TOKEN /accounts --json '{"name": "Sam", "role": "statistician"}'
    api $ADMIN_TOKEN /accounts --json '{"name": "Olga", "role": "officer"}'
    SAM=$(api $ADMIN_TOKEN /accounts/2/token -X POST | cut -d'"' -f4)
    OLGA=$(api $ADMIN_TOKEN /accounts/3/token -X POST | cut -d'"' -f4)
    api $SAM /tables --json @examples/turnover.json

Mining in Hull has only two businesses. The national figures are safe to release, but York's would
then give it away:

    api $SAM /drafts --json '{"table_id": 1, "title": "National", "regions": ["UK", "South"]}'
    api $OLGA /drafts/1/approval --json '{"revision": 1}'
    api $SAM /drafts --json '{"table_id": 1, "title": "York", "regions": ["York"]}'
    api $SAM /drafts/2/leaks
    api $SAM '/drafts/2/steps?region=Hull&industry=Mining'
    # North/Mining = UK/Mining - South/Mining = 460 - 300 = 160
    # Hull/Mining = North/Mining - York/Mining = 160 - 90 = 70

    api $SAM /drafts/2/protection -X POST
    api $OLGA /drafts/2/approval --json '{"revision": 2}'
    curl -s 127.0.0.1:8080/releases/2
    # "figures":[[920,null,800,null]]

## Routes
*Staff* are statisticians and officers. A list takes `limit`, and `after` with the last reply's
`next`. A write that's repeated with the same `Idempotency-Key` header is done once.

| Route | Who | What it does |
|-|-|-|
| `POST /accounts` | admin | Adds `{name, role}`, where the role is `statistician`, `officer` or `admin` |
| `POST /accounts/:id/token` | admin | Issues a token, and ends the last one |
| `POST /tables` | statistician | Loads a table like examples/turnover.json |
| `GET /tables`, `GET /tables/:id` | staff | Lists tables, or shows one with all its figures |
| `DELETE /tables/:id` | statistician | Deletes one that has no release, and its drafts |
| `POST /drafts` | statistician | Drafts `{table_id, title, regions, industries}`. Leave out a list to have all |
| `GET /drafts`, `GET /drafts/:id` | staff | Lists drafts, or shows one's public sheet, its `revision` and the reason for each blank |
| `GET /drafts/:id/leaks` | staff | Lists the confidential figures that a reader could work out |
| `GET /drafts/:id/steps?region=&industry=` | staff | Shows how, with the source of every figure that's used |
| `POST /drafts/:id/protection` | statistician | Adds blanks until nothing leaks |
| `PUT /drafts/:id/blanks` | statistician | Replaces the extra blanks with `{cells: [{region, industry}]}` |
| `DELETE /drafts/:id` | statistician | Discards a draft |
| `POST /drafts/:id/approval` | officer | Publishes `{revision}`, or gets 409 with the code `leaks` or `draft_changed` |
| `GET /approvals` | staff | Lists who drafted and who approved each release |
| `GET /releases`, `GET /releases/:id` | anyone | Lists releases, or shows one. A blank is `null` |
| `GET /healthz` | anyone | Says whether the server is ready |

## What's proved, and what's tested
The proofs start from a table's list of totals and the list of its released cells. They're about a
reader who also knows which cells are empty, and who solves one total with one unknown at a time.
They say nothing about a cleverer one (NOTES.md).

**Proved**
- The check that's run at each approval passes a draft exactly when no chain, of any length, leads
  from it and the earlier releases to a confidential figure.
- A draft's list of leaks has every confidential figure that can be worked out, and no other.
- Each figure that passes the check is the table's own, isn't confidential, and is listed as
  released. A figure that has been released is never blank, and protection never chooses one.
- Unless what's already known leaks by itself, protection leaves a draft with no leak. The routine
  that picks its blanks picks only ones that are needed, given the cells that it's offered.

**Only tested**
- Adding up a table, listing its totals, the steps that are shown for a leak, and that the blanks
  are the small ones. Random tables go through several releases beside a slow, independent reader.
- Saving and loading, laying figures out in rows, and who may call each route. The tests include
  approvals and edits that race, crashes during an approval, and generated requests.
- Size. test/largest.py takes tables of 250,000 cells through the built program, where each
  request has taken under half a second.

**Checked by the database:** a table or a release is never updated, a release is never deleted, its
approver isn't its drafter, and two approvals that didn't see each other can't both be saved.
