# Notes

## Open questions for the owner
1. **Is one unknown at a time enough?** The spec's reader solves totals that have one unknown, and
   that is who the service stops. A reader who combines several totals at once, who uses the fact
   that a figure can't be negative, or who is one of the businesses in a blank cell may learn more.
   Combining totals gave an exact confidential figure in 24 of 100 random, protected tables of 10
   by 10, with a tenth of the cells confidential. And a row of `500, blank, blank, 500` shows that
   both blanks are 0. Stopping those takes a stronger check, and more blanks.
2. **Can two tables share figures?** Subtractions are followed through the releases of one table, so
   a copy of a loaded table is refused (below). Any other two tables are taken to be unrelated. So
   a table that's loaded again with one figure revised, or for just one region, can give away the
   first one's blanks with no warning. So can a copy that was loaded before copies were refused.
   The alternative is to have each table name those that it revises or overlaps, and count their
   releases too.
3. **What about releases from before this service?** It only knows those that were approved in it.
   An older one has to be drafted and approved here, and one that leaked can't be recorded at all.
4. **Do readers know which cells have no businesses?** We assume that they do, which is the safer
   guess. So such a cell is always a known 0, and is never blanked.
5. **May the choice of blanks give a hint?** Protection always blanks the small figures, so a reader
   who knows that can guess at a blank's size, or at which blank is the confidential one. We take
   rule 5 to be about what's shown, given which cells are blank. In `9507, blank, blank, 4, 500`
   with one confidential figure, the other blank is at most 4, so the secret is 8999 to 9003 if none
   is negative. The alternative is to demand a margin around each one, which means larger blanks.
6. **May two confidential figures protect each other?** They do now. So `610, blank, blank, 500`
   gives a sum of 110, even if that's of just two businesses, and each then knows the other's figure.
   The alternative is to treat such a sum as confidential too.
7. **Should a blank that's set by hand be protected?** Only figures with too few businesses are. One
   that's blanked for another reason, as when a business dominates it, may be worked out with no
   warning, and the next draft shows it. The alternative is to let a table mark it as confidential.
8. **Should an officer look again when a blank lapses?** If another release shows a figure after the
   officer saw it blank, their approval still goes through, and the sheet shows it. It's public by
   then, and leaks are looked for again. The alternative is a 409 after any new release.

## Rules that must always hold
1. Nobody can work out a confidential figure from the approved releases, taken together, by
   repeatedly solving totals that have one unknown.
2. A published figure is exactly the whole number that was loaded, and a release never changes.
3. A figure that has been released counts as known from then on, and is never blanked.
4. Nothing is published until a disclosure officer approves the very draft that they reviewed.
5. Only statisticians and officers see a withheld figure, a count of businesses, or why a cell is
   blank.
6. Every leak is shown, with steps that a reader could really take.

## Other rules
- A figure is confidential, at any level, if it has at least one business and fewer than its table's
  `min_businesses`, which is 2 or more. There's no rule about one business dominating a cell.
- Regions form one tree, as do industries. The overall total is listed first, and every other
  category comes after its parent.
- Totals are added up from the finest cells, so each business has to be counted in just one of
  those. A finest cell that's left out has no businesses. A total that's given has to match.
- A figure is a whole number, and may be negative. Ignoring signs, a table's finest figures have to
  add up to less than 2^63. A figure with no businesses has to be 0.
- A table has at most 5,000 regions, 5,000 industries and 250,000 cells, and a figure that's loaded
  has at most a billion businesses. No two tables have the same name.
- A code has at most 40 characters, and a table's or category's name or a title 200. A request to
  load a table or set blanks has at most 64 MiB, which the largest table can exceed if its codes are
  long and aren't ASCII.
- A table gets 409 `already_loaded` if it's a copy of another: they have the same overall total and
  count of businesses, and all the finest figures of one are in the other, under the same codes.
  Names, order, grouping and the minimum make no difference. A table with no businesses is no copy.
  So a table's headings and minimum can't be changed once it has a release.
- A chain may pass through cells that aren't in any draft or release, and may end at one.
- Protection keeps the blanks that are there. It then shows every figure that it safely can, largest
  first and ignoring signs, so it prefers several small blanks to one larger one. Among equal
  figures, it keeps the one whose region, and then industry, is listed first in the table.
- Protection gets 409 if the draft is edited, or its table gets a release, while it's choosing.
- Blanking a released figure or an empty cell by hand gets 409.
- Only approved releases count as known, and other drafts don't. If a release shows a figure that a
  draft has blanked, the draft shows it too, at the same revision, and may need protecting again.
- A figure that one release blanked to protect another may be shown in a later one, if that's safe.
- An approved draft is gone, and only its release remains.
- All statisticians share all tables and drafts. An admin can't read them, but is trusted, since an
  admin can issue a token for any account.
- `ADMIN_TOKEN` is account 1, which can be issued a token as well. That doesn't end `ADMIN_TOKEN`,
  and changing `ADMIN_TOKEN` doesn't end an issued token.
