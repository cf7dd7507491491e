# Reviews

## 2027-01-09, a second look after later marks
No confidential figure got out by a chain within one table, and nothing was lost. The last review's bug
(below) is still there, and it reaches further than that review found. There was no other.

### Bug: a table just three levels deep also can't be published once it's guarded after a release
**Input.** This table has three levels under each overall total, and 3,147 lone businesses among 9,334
figures, in a request of 635 KB:

    import random
    random.seed(3)
    parents = [None] + [0] * 8 + [1 + n * 8 // 60 for n in range(60)] + [9 + n * 60 // 431 for n in range(431)]
    tree = [{"code": str(n), "name": "n", "parent": None if p is None else str(p)} for n, p in enumerate(parents)]
    figures = [{"region": str(r), "industry": str(i), "value": random.randrange(10**6),
                "businesses": random.choice([1, 1, 2, 3, 5, 9])}
               for r in range(69, 500) for i in range(69, 500) if random.random() < 0.05]
    table = {"name": "Shallow", "min_businesses": 3, "guarded": False,
             "regions": tree, "industries": tree, "figures": figures}

1. Load it, draft all of it, protect the draft and approve it.
2. Guard the table.
3. Draft just the overall total, which is already released: `"regions": ["0"], "industries": ["0"]`.
4. Approve that draft at revision 1.

**The right answer** is 201. The draft shows nothing new, its lists of leaks are empty, and NOTES.md
says that what's already exposed doesn't stop approval. The ticket for guards asked for under ten
seconds on a table of this size and depth, with 20,000 lone businesses.

**What it did,** on 4 cores with no other requests: 503 "it can't be done now" after 4 to 10 s, at each
try and after a restart. Protection took 12 s and added nothing. The table can't be deleted or loaded
again. Seeds 1 and 2 got the same 503, and so did a table with 0.035 in place of 0.05.

This refusal isn't the last review's 500 at the CPU limit. It came after as little as 3.1 s, and the log
says "the transaction was idle for too long between statements". So an approval can fail well inside the
ten seconds that the ticket and test/lone.py allow.

**A table needn't be guarded to suffer.** On the last review's table, never guarded, listing the
leaks of the first protected draft took 19 s. After its release, listing them for the overall total got
504 after 30 s, and four more tries at once took 22 to 29 s. That route is the only list of ordinary
leaks too. README.md still says that tables of up to 8 levels took under a second.

### More gaps for the owner to decide
Each was seen, and isn't in the last review's list. README.md's Limits doesn't name the first two.

1. **The same survey in broader sectors gives a secret away.** Load the sample, and release the North,
   `1530, 160, 1300, 70`. Load it again with Retail and Farming added together as Other. Just 3 of its 6
   figures match, so it gets 201 with no `separate_from`. Its York is approved as `920, 90, 830` with no
   leak listed, and Hull/Mining is 160 - 90 = 70. That keeps the rule for resemblance, but not SPEC.md's
   promise, and it takes no mistake by anyone. Both tables have the same overall total and count.
2. **So does an exact copy under other codes.** The sample with its industries' codes in lower case, or
   with regions and industries swapped, got 201 beside the sample, and published York/Mining too.
3. **A stolen `ADMIN_TOKEN` outlasts being changed.** It issued a token for account 1. Under a new
   `ADMIN_TOKEN`, that one still issued a statistician's token, which read a table's confidential
   figures. No route lists the accounts, so an admin can't see any that a thief has added.
4. **A figure whose mark was refused is then printed.** After `619, 43, 503` was released, marking the
   missing part got 409 `already_known`. The next release showed it, 73, with no warning to the officer
   that a business had asked for it to be withheld (NOTES.md, question 1).
5. **A guard doesn't stop a firm that's alone in two cells.** `624, blank, blank, blank, 501` was
   approved, so a firm with two of those has the third. And with a minimum of 2, a cell of two businesses
   was published, so each has the other's figure.

### Also tried
- Upgrading one database through the builds of three earlier tickets to this one, with drafts and
  releases from each. Every release read as before, and none of the old builds would start afterward.
  Restoring it from `pg_dump` worked too.
- Two copies of the server, with 16 callers racing drafts and marks on 150 tables. For half of those,
  the database's connections were cut every 0.4 s. No mark was lost, no figure was altered, a reader
  written for this review found no secret, and paging listed each release once. Of 12 copies of a table
  that were loaded at once, just one was kept.
- 24 approvals of the largest tables at once, 32 marks on one, a large approval beside a stream of small
  ones, 300 reads of a 10 MB release by 100 strangers at once, and an upload that took 45 s.
- Over 300 large tables through up to four partial releases each, and over 800 guarded ones with sorted
  or tied figures and up to 70% blanked by hand. No request on a draft took two seconds.
- A load beside 350 of the largest tables took 15 s, and beside 50,000 small ones 4 s.
- Tables of up to a million cells and numbers such as `1e3` and `9007199254740993.0`, which get 400.
  Codes such as `null`, `a&b=c` and a line break in a request for steps, replies of up to 97 MB, and an
  `Idempotency-Key` that's reused for another draft or by another caller.

## 2027-01-09, after later marks
No confidential figure got out by a chain within one table. There's one bug.

### Bug: once a sparse table with a release is guarded, none of its drafts can be approved
**Input.** This table has 7 levels each way and 3,878 lone businesses, in a request of 288 KB:

    import random
    random.seed(1)
    tree = [{"code": str(n), "name": "n", "parent": str((n - 1) // 3) if n else None} for n in range(500)]
    figures = [{"region": str(r), "industry": str(i), "value": random.randrange(10**6), "businesses": 1}
               for r in range(167, 500) for i in range(167, 500) if random.random() < 0.035]
    table = {"name": "Sparse", "min_businesses": 2, "guarded": False,
             "regions": tree, "industries": tree, "figures": figures}

1. Load it, draft all of it, protect the draft and approve it. Each takes under half a second.
2. Guard the table.
3. Draft just the overall total, which is already released: `"regions": ["0"], "industries": ["0"]`.
4. Approve that draft at revision 1.

**The right answer** is 201, in a second or so, since the draft shows nothing new. NOTES.md says that
an officer may guard a table after its releases, and that what's already exposed stops neither approval
nor protection. README.md limits only very deep tables, and says that those of up to 8 levels each
way, full or nearly empty, took under a second.

**What it did,** on 4 cores with no other requests:

| Request | Reply |
|-|-|
| `POST /drafts/2/approval` | 500 after 10 s, "this needs more CPU time than a request's limit", at each try and after a restart |
| `POST /drafts/2/protection` | 503 after 30 s |
| `GET /drafts/2/leaks` | Two empty lists after 25 s. Two more tables like it got 504 after 30 s |
| `GET /tables/1/exposed`, before the guard | 200 after 12 s |

There's no way back: the guard can't be lifted, the table can't be deleted (`has_releases`), and it
can't be loaded again (`already_loaded`).

Approval also fails, with 500 or 503, on a more ordinary table: seed 5, a minimum of 3, and
`random.choice([1, 1, 2, 3, 5, 9])` businesses in each cell. Tables like these that were guarded from
the start took under a second.

### Gaps for the owner to decide
Each was seen, and could hurt a business. README.md or NOTES.md names all but the last. A row is
its total and then its parts.

1. **Combining totals** gave an exact confidential figure in 22 of 100 protected, approved tables of
   10 by 10, with a tenth of the cells confidential. That takes only the public sheet and algebra.
2. **The blanks can give a figure away.** `500, blank, blank, 500` was approved, so both are 0 if none
   is negative. So was `9507, blank, blank, 4, 500`, which puts the secret between 8999 and 9003.
3. **A correction gets around the releases.** After `1210, blank, blank, 500, 600`, a copy with the
   last two figures each changed by 1 loaded with no warning. It published the second blank, 40, and
   so gave away the confidential 70.
4. **A mark covers only its own table.** A near copy that was declared separate published the marked
   figure, after the request to mark it had succeeded.
5. **A figure that a lone business can already work out is marked with a plain 200,** even on a
   guarded table. Only `exposed` shows that it isn't secret (NOTES.md, question 2).
6. **Businesses can learn each other's figures.** Unguarded, two lone ones were published as
   `610, blank, blank, 500`. Guarded, three were published as `620, blank, blank, blank, 500`, so any
   two together have the third's.
7. **A blank that's set by hand isn't protected.** `610, blank, 40, 500` was approved.
8. **Deleting a table drops its marks and its guard.** A statistician deleted a marked table that an
   officer had guarded, before its first release, and loaded the original file again. It was unguarded,
   and the figure that had been marked was published, with no warning that there had been a mark.

### Also tried
- 300 random tables, each with 8 drafts and 5 marks racing, beside a reader written for this review.
  No mark was lost, no figure was altered or could be worked out, and `exposed` was exact.
- `kill -9` during a run of marks, 40 loads at once, repeats under an `Idempotency-Key`, and the staff
  routes with no token, a wrong one and an admin's.
- Odd codes, NUL, half a surrogate pair, misspelled and repeated fields, and the ends of 64 bits.
- About 100 tables of 250,000 cells: flat, nested, sparse, tied, negative, and with 40-emoji codes.
- Two 64 MiB requests that no real user would send get 500 for lack of memory: blanks that repeat one
  cell two million times, and a draft that repeats one region 16 million times. Setting blanks on all
  250,000 cells works.
