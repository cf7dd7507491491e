# Notes

## Open questions for the owner
1. **Is one unknown at a time enough?** The spec's reader solves totals that have one unknown, and
   that is who the service stops. A reader who combines several totals at once, who uses the fact
   that a figure can't be negative, or who is one of the businesses in a blank cell may learn more.
2. **Can the same figures be loaded twice?** Subtractions are followed through all the releases of
   one table. Two tables are taken to be unrelated, so figures that share totals have to be loaded
   as one table. For the same reason a table can't be revised once it has a release.
3. **What about releases from before this service?** It only knows those that were approved in it.
   An older one has to be drafted and approved here, and one that leaked can't be recorded at all.
4. **Do readers know which cells have no businesses?** We assume that they do, which is the safer
   guess. So such a cell is always a known 0, and is never blanked.

## Rules that must always hold
1. Nobody can work out a confidential figure from the approved releases, taken together, by
   repeatedly solving totals that have one unknown.
2. A published figure is exactly the whole number that was loaded, and a release never changes.
3. A figure that has been released counts as known from then on, and is never blanked.
4. Nothing is published until a disclosure officer approves the very draft that they reviewed.
5. Only statisticians and officers see a withheld figure, a count of businesses, or why a cell is
   blank.
6. Every leak is shown, with steps that a reader could really take.
