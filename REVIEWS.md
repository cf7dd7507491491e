# Reviews

## 2027-01-09, after later marks
No confidential figure got out by a chain within one table. There's one bug.

### Bug: once a sparse table with a release is guarded, none of its drafts can be approved
**Input.** This table has 7 levels each way and 3,878 lone businesses, in a request of 288 KB:

    import random
    random.seed(1)
    tree = [{"code": str(n), "name": "n", "parent": str((n - 1) // 3) if n else None} for n in range(500)]
    figures = [{"region": str(r), "industry": str(i), "value": random.randrange(10**6), "businesses": 1}
               for r in range(167, 500) for i in range(167, 500) if random.random() < 0.035]
    table = {"name": "Sparse", "min_businesses": 2, "guarded": False,
             "regions": tree, "industries": tree, "figures": figures}

1. Load it, draft all of it, protect the draft and approve it. Each takes under half a second.
2. Guard the table.
3. Draft just the overall total, which is already released: `"regions": ["0"], "industries": ["0"]`.
4. Approve that draft at revision 1.

**The right answer** is 201, in a second or so, since the draft shows nothing new. NOTES.md says that
an officer may guard a table after its releases, and that what's already exposed stops neither approval
nor protection. README.md limits only very deep tables, and says that those of up to 8 levels each
way, full or nearly empty, took under a second.

**What it did,** on 4 cores with no other requests:

| Request | Reply |
|-|-|
| `POST /drafts/2/approval` | 500 after 10 s, "this needs more CPU time than a request's limit", at each try and after a restart |
| `POST /drafts/2/protection` | 503 after 30 s |
| `GET /drafts/2/leaks` | Two empty lists after 25 s. Two more tables like it got 504 after 30 s |
| `GET /tables/1/exposed`, before the guard | 200 after 12 s |

There's no way back: the guard can't be lifted, the table can't be deleted (`has_releases`), and it
can't be loaded again (`already_loaded`).

Approval also fails, with 500 or 503, on a more ordinary table: seed 5, a minimum of 3, and
`random.choice([1, 1, 2, 3, 5, 9])` businesses in each cell. Tables like these that were guarded from
the start took under a second.

### Gaps for the owner to decide
Each was seen, and could hurt a business. README.md or NOTES.md names all but the last. A row is
its total and then its parts.

1. **Combining totals** gave an exact confidential figure in 22 of 100 protected, approved tables of
   10 by 10, with a tenth of the cells confidential. That takes only the public sheet and algebra.
2. **The blanks can give a figure away.** `500, blank, blank, 500` was approved, so both are 0 if none
   is negative. So was `9507, blank, blank, 4, 500`, which puts the secret between 8999 and 9003.
3. **A correction gets around the releases.** After `1210, blank, blank, 500, 600`, a copy with the
   last two figures each changed by 1 loaded with no warning. It published the second blank, 40, and
   so gave away the confidential 70.
4. **A mark covers only its own table.** A near copy that was declared separate published the marked
   figure, after the request to mark it had succeeded.
5. **A figure that a lone business can already work out is marked with a plain 200,** even on a
   guarded table. Only `exposed` shows that it isn't secret (NOTES.md, question 2).
6. **Businesses can learn each other's figures.** Unguarded, two lone ones were published as
   `610, blank, blank, 500`. Guarded, three were published as `620, blank, blank, blank, 500`, so any
   two together have the third's.
7. **A blank that's set by hand isn't protected.** `610, blank, 40, 500` was approved.
8. **Deleting a table drops its marks and its guard.** A statistician deleted a marked table that an
   officer had guarded, before its first release, and loaded the original file again. It was unguarded,
   and the figure that had been marked was published, with no warning that there had been a mark.

### Also tried
- 300 random tables, each with 8 drafts and 5 marks racing, beside a reader written for this review.
  No mark was lost, no figure was altered or could be worked out, and `exposed` was exact.
- `kill -9` during a run of marks, 40 loads at once, repeats under an `Idempotency-Key`, and the staff
  routes with no token, a wrong one and an admin's.
- Odd codes, NUL, half a surrogate pair, misspelled and repeated fields, and the ends of 64 bits.
- About 100 tables of 250,000 cells: flat, nested, sparse, tied, negative, and with 40-emoji codes.
- Two 64 MiB requests that no real user would send get 500 for lack of memory: blanks that repeat one
  cell two million times, and a draft that repeats one region 16 million times. Setting blanks on all
  250,000 cells works.
