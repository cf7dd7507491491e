# Notes

## Rules that must always hold
1. Nobody can work out a confidential figure, whether it's marked or has too few businesses, from
   its table's approved releases, taken together, by repeatedly solving totals that have one unknown.
2. A published figure is exactly the whole number that was loaded, and a release never changes.
3. A figure that has been released counts as known from then on, and is never blanked.
4. Nothing is published until a disclosure officer approves the very draft that they reviewed. But a
   blank that they reviewed may be shown once another release has made its figure public.
5. Only statisticians and officers see a withheld figure, a count of businesses, why a cell is
   blank, inside leaks, what's exposed, a table's marks, its `separate_from` or whether it's guarded.
6. Every leak is shown, with steps that a reader could really take, and every inside leak, with steps
   that the business could really take.
7. No table is loaded beside one that it resembles, unless it was declared separate from it, even if
   both arrive at once. None is ever loaded beside a copy.
8. Once a table is guarded, no release lets a lone business work out a confidential figure, other than
   its own, that it couldn't before, even if the guard and the approval arrive at once. This covers a
   figure from when it becomes confidential.
9. Once a request to mark a figure has succeeded, no later release shows that figure, even if the
   request and an approval arrive at once.
10. No mark is lifted, or lost by a restart or by two requests that arrive at once.
11. A mark or a guard that was added since the load only goes when its table is deleted with
    `discard=true`, even if it and the deletion arrive at once.
12. Only the current `ADMIN_TOKEN` signs in as account 1.
13. Only an admin sees the accounts, and the list never shows a token or its hash.

## Other rules
- A figure is confidential, at any level, if it has at least one business and fewer than its table's
  `min_businesses`, which is 2 or more, or if it was marked, either later or with `"confidential": true`
  in the load. `false` is the same as leaving that out, and never lifts the minimum. Marking a total
  doesn't mark its parts, and marking a figure with no businesses gets 400.
- `confidential_cells` counts each confidential cell once. A table's `marked` lists each of its marks
  once, row by row. A table that was loaded before there were marks starts with none.
- A request to mark may repeat a cell, name one that's marked, or name none. If it adds a mark, even to
  a figure with too few businesses, each of the table's drafts goes up one revision and keeps its extra
  blanks. Otherwise nothing changes.
- A request to mark gets 400 for its first cell that isn't in the table or has no businesses. If it has
  none of those, it gets 409 `already_known` for the first that a release shows, or that anyone can work
  out from the releases. `field` names that cell, and nothing is marked. That figure stays an ordinary
  one, which a later release may show.
- A figure that only a lone business can already work out can be marked, even on a guarded table, and
  is then listed as exposed. The reply doesn't warn of that.
- A request to mark that's repeated under its `Idempotency-Key` lists the marks as they are now, or gets
  409 `already_done` if the table has been deleted.
- A blank's reason is `confidential` if it has too few businesses, or else `marked` if it's marked,
  or else `extra`. An extra blank isn't protected, even if it was set by hand.
- Readers are taken to know which cells have no businesses. So such a cell is always a known 0, and
  is never blanked.
- Regions form one tree, as do industries. The overall total is listed first, and every other
  category comes after its parent.
- Totals are added up from the finest cells, so each business has to be counted in just one of
  those. A finest cell that's left out has no businesses. A total that's given has to match.
- A figure is a whole number, and may be negative. Ignoring signs, a table's finest figures have to
  add up to less than 2^63. A figure with no businesses has to be 0.
- A table has at most 5,000 regions, 5,000 industries and 250,000 cells, and a figure that's loaded
  has at most a billion businesses. No two tables have the same name.
- A code has at most 40 characters, and a table's or category's name or a title 200. A request to
  load a table, set blanks or add marks has at most 64 MiB, which the largest table can exceed if its
  codes are long and aren't ASCII. A request for a new draft has at most 4 MiB, which every valid one
  fits unless it's padded with spaces. A larger request gets 413.
- A table gets 409 `already_loaded` if it's a copy of another: they have the same overall total and
  count of businesses, and all the finest figures of one are in the other, under the same codes.
  Names, order, grouping, marks and the minimum make no difference. A table with no businesses is no
  copy. So a table's headings and minimum can't be changed once it has a release.
- A finest figure that has businesses *matches* if the other table has the same value and count of
  businesses under the same codes, at any level. Two tables *resemble* each other if, for either
  one, more than half of those figures match. Marks and releases make no difference.
- A table that resembles a loaded one gets 409 `already_loaded` too, unless its `separate_from` has
  that one's id and it isn't a copy. The message names the lowest id that's in the way.
- An id in `separate_from` that's repeated, or isn't a loaded table, gets 400. The list is shown in
  ascending order on the table and on each of its drafts, and stays as loaded if one is deleted.
- A chain may pass through cells that aren't in any draft or release, and may end at one.
- A *lone business* is the only business in a finest cell, which names it. It has what any reader has,
  and that cell's figure, and shares nothing with other businesses. Its *own* figures are that cell,
  and each total over it that has just one business.
- An *inside leak* is a confidential figure that a lone business could work out once the draft is
  published, unless it's its own or is *exposed* to it, which means that the same business can work it
  out from the approved releases alone. The business still uses such figures in its chains, and
  they're still protected from everyone else.
- `inside_leaks` and `exposed` are listed on any table, guarded or not. Each has a figure once, `by`
  the first lone business that it applies to. The lists and "first" follow the table's order, row by
  row. A figure in `leaks` isn't in `inside_leaks`.
- Steps get 400 if `by_region` or `by_industry` is empty, or comes without the other. They get 404 if
  those don't name a lone business, or the figure is public, is that very cell, or can't be worked out
  by it. Only its finest figure has the source `own_figure`, and its own totals are steps.
- A table is guarded unless it was loaded with `"guarded": false`, or before there were guards. `null`
  gets 400. It makes no difference to copies or resemblance. `guarded` is shown on the table and on
  each of its drafts, but not in the lists.
- An officer may guard a table at any time, again or after its releases, and a guard is never lifted.
  Its drafts come under it at once, and keep their revisions and blanks.
- Deleting a table that has a release gets 409 `has_releases`. Otherwise it gets 409 `has_safeguards`
  if the table has gained a mark or become guarded since its load, unless `discard=true`. The message
  says which. The load's own marks and guard don't count, nor does a request that added nothing.
  `discard=false` is the same as leaving it out, and any other value gets 400 before either 409.
- On a guarded table, approval refuses a draft that has an inside leak, and protection removes those
  too. What's already exposed stops neither. On other tables, both ignore inside leaks.
- Listing leaks or what's exposed, protection and approval each have to take under ten seconds on a
  table of up to eight levels each way, even a sparse one that was guarded after a release.
- Protection keeps the blanks that are there. It then shows every figure that it safely can, largest
  first and ignoring signs, so it prefers several small blanks to one larger one. Among equal
  figures, it keeps the one whose region, and then industry, is listed first in the table.
- Protection gets 409 `draft_changed` if the draft is edited, or its table gets a release or a mark or
  becomes guarded, while it's choosing.
- Blanking a released figure or an empty cell by hand gets 409.
- Only approved releases count as known, and other drafts don't. If a release shows a figure that a
  draft has blanked, the draft shows it too, at the same revision, and may need protecting again.
- A figure that one release blanked to protect another may be shown in a later one, if that's safe.
- An approved draft is gone, and only its release remains.
- All statisticians share all tables and drafts. An admin can't read them, but is trusted, since an
  admin can issue a token for any account.
- Issuing a token to account 1 gets 409 `uses_admin_token`, and one that an older build issued to it
  doesn't work. Changing `ADMIN_TOKEN` doesn't end any other account's token.
