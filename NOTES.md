# Notes

## Rules that must always hold
1. No release shows a confidential figure, and nobody can work one out from its table's releases, taken
   together, by repeatedly solving totals that have one unknown. That covers a marked figure from when
   the request to mark it succeeds, even if the request and an approval arrive at once.
2. Once a table is guarded, no release lets a lone business work out a confidential figure, other than
   its own, that it couldn't before, even if the guard and the approval arrive at once. This covers a
   figure from when it becomes confidential.
3. Every leak is shown, with steps that a reader could really take, and every inside leak, with steps
   that the business could really take.
4. A published figure is exactly the whole number that was loaded, and a release never changes.
5. A figure that has been released counts as known from then on, and is never blanked.
6. Nothing is published until a disclosure officer approves the very draft that they reviewed. But a
   blank that they reviewed may be shown once another release has made its figure public.
7. No table is loaded beside one that it resembles, unless it was declared separate from it, even if
   both arrive at once. None is ever loaded beside a copy.
8. A mark or a guard only goes when its table is deleted, and that takes `discard=true` if it was added
   since the load. None is lost by a restart, or by requests that arrive at once.
9. Only statisticians and officers see a withheld figure, a count of businesses, why a cell is
   blank, inside leaks, what's exposed, a table's marks, its `separate_from` or whether it's guarded.
10. Only an admin sees the accounts, and the list never shows a token or its hash.
11. Only the current `ADMIN_TOKEN` signs in as account 1, even if a token was once issued for it.

## Other rules

### Accounts
- All statisticians share all tables and drafts. An admin can't read them, but is trusted, since an
  admin can issue anyone else's token.

### Sizes
- Lengths are in characters. A code has 1 to 40, and an account's name 1 to 100. A table's name, a
  category's name and a draft's title have 1 to 200.
- A table has at most 5,000 regions, 5,000 industries and 250,000 cells, and a figure that's loaded
  has at most a billion businesses.
- A request to load a table, set blanks or add marks has at most 64 MiB, which the largest table can
  exceed if its codes are long and aren't ASCII. A request for a new draft has at most 4 MiB, which
  every valid one fits unless it's padded with spaces. A larger request gets 413.
- Listing leaks or what's exposed, protection and approval each have to take under ten seconds on a
  table of up to eight levels each way, even a sparse one that was guarded after a release.

### Loading a table
- No two tables have the same name.
- Regions form one tree, as do industries. The overall total is listed first, and every other
  category comes after its parent.
- Totals are added up from the finest cells, so each business has to be counted in just one of
  those. A finest cell that's left out has no businesses. A total that's given has to match.
- A figure is a whole number, and may be negative. Ignoring signs, a table's finest figures have to
  add up to less than 2^63. A figure with no businesses has to be 0.

### Copies and near copies
- A finest figure that has businesses *matches* if the other table has the same value and count of
  businesses under the same codes, at any level. Two tables *resemble* each other if, for either
  one, more than half of those figures match.
- Two tables are *copies* if they have the same overall total and count of businesses, and all of
  either one's figures match. A table with no businesses is no copy. So a table's headings and minimum
  can't be changed once it has a release.
- A load that rule 7 refuses gets 409 `already_loaded`, whose message names the lowest id in its way.
- An id in `separate_from` that's repeated, or isn't a loaded table, gets 400. The list is shown in
  ascending order, and stays as loaded if one of its tables is deleted.

### Confidential figures and marks
- A figure is confidential, at any level, if it's marked, or has at least one business and fewer than
  its table's `min_businesses`, which is 2 or more. `confidential_cells` counts each such cell once.
- `"confidential": false` in a load is the same as leaving that out. Marking a total doesn't mark its
  parts, and marking a figure with no businesses gets 400.
- A table's `marked` lists each of its marks once, row by row.
- A request to mark may repeat a cell, name one that's marked, or name none. Only if it adds a mark,
  even to a figure with too few businesses, do the table's drafts go up one revision. They keep their
  extra blanks.
- A request to mark gets 400 for its first cell that isn't in the table or has no businesses. If it has
  none of those, it gets 409 `already_known` for the first that a release shows, or that anyone can work
  out from the releases. `field` names that cell, and nothing is marked.
- A request to mark that's repeated under its `Idempotency-Key` lists the marks as they are now, or gets
  409 `already_done` if the table has been deleted.

### Drafts and releases
- A blank's reason is `confidential` if it has too few businesses, or else `marked` if it's marked,
  or else `extra`. An extra blank isn't itself protected, whoever chose it.
- Readers are taken to know which cells have no businesses. So such a cell is always a known 0, and
  is never blanked. Blanking one by hand, or a released figure, gets 409 `already_known`.
- A chain may pass through cells that aren't in any draft or release, and may end at one.
- Only approved releases count as known, and other drafts don't. If a release shows a figure that a
  draft has blanked, the draft shows it too, at the same revision, and may need protecting again.
- A figure that one release blanked to protect another may be shown in a later one, if that's safe.
- An approved draft is gone, and only its release remains.

### Protection
- Protection keeps the blanks that are there. It then shows every figure that it safely can, largest
  first and ignoring signs, so it prefers several small blanks to one larger one. Among equal
  figures, it keeps the one whose region, and then industry, is listed first in the table.
- Protection gets 409 `draft_changed` if the draft is edited, or its table gets a release or a mark or
  becomes guarded, while it's choosing.

### Lone businesses
- A *lone business* is the only business in a finest cell, which names it. It has what any reader has,
  and that cell's figure, and shares nothing with other businesses. Its *own* figures are that cell,
  and each total over it that has just one business.
- An *inside leak* is a confidential figure that a lone business could work out once the draft is
  published, unless it's its own or is *exposed* to it, which means that the same business can work it
  out from the approved releases alone. The business still uses such figures in its chains, and
  they're still protected from everyone else. What's exposed stops neither approval nor protection.
- `inside_leaks` and `exposed` are listed on any table, guarded or not. Each has a figure once, `by`
  the first lone business that it applies to. The lists and "first" follow the table's order, row by
  row. A figure in `leaks` isn't in `inside_leaks`.
- Steps get 400 if `by_region` or `by_industry` is empty, or comes without the other. They get 404 if
  those don't name a lone business, or the figure is public, is that very cell, or can't be worked out
  by it. Only its finest figure has the source `own_figure`, and its own totals are steps.

### Guards
- `"guarded": null` in a load gets 400.
- An officer may guard a table that's already guarded. A table's drafts come under its guard at once,
  at the same revisions.

### Deleting a table
- Deleting a table that has a release gets 409 `has_releases`, which comes before `has_safeguards`.
- The message of `has_safeguards` says whether the table has gained a mark, a guard or both. The load's
  own marks and guard don't count, nor does a request that added nothing.
- `discard=false` is the same as leaving it out, and any other value but `true` gets 400 before
  either 409.
