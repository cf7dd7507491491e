// Watches for inside leaks while cells are shown one by one. Asking every lone business about every
// cell would take minutes, so each is only asked when it might have learned something.
//
// A business can only get further than other readers through a total in which it knows more than
// they do, and that total stays shut to it while two of its cells are hidden. So the business
// watches two such cells in each of those totals, and is left alone until one of them is known.
import ./lone_business { leaks_to }
import ./subtraction { Total, Totals }

pub type Lookout {
  earlier: List<Bool>,         // What anyone could work out before any cell was shown.
  latest_first: List<Total>,   // Each total's cells, in the order that they're best to watch.
  watchers: List<List<Size>>,  // The businesses that watch each cell.
}

// `known` has all that anyone can work out so far, here and below, and is left as it is.
// `candidates` has the cells that may be shown, in their order, which only matters for speed.
pub fn Lookout.new(
  totals: Totals,
  edit known: List<Bool>,
  candidates: [Size],
  businesses: [Size],
) -> Lookout {
  var turn = List.filled(known.size, candidates.size)
  for at, cell in candidates { turn[cell] = at }

  var lookout = Lookout {
    earlier: copy known,
    latest_first: totals.all.map(total => total.sorted_by(cell => -turn[cell])),
    watchers: List.filled(known.size, List<Size>()),
  }

  for business in businesses { lookout.watch(business, totals, edit known) }
  lookout
}

// Returns false if there's an inside leak, now that these cells have been added to `known`. The
// caller then has to take them out again.
pub fn Lookout.accepts(
  edit self,
  learned: [Size],
  totals: Totals,
  edit known: List<Bool>,
  confidential: [Bool],
) -> Bool {
  woken = Set.of(learned.flat_map(cell => copy @watchers[cell])).keys()
  for business in woken {
    leaks = leaks_to(business, totals, edit @earlier, edit known, confidential)
    if not leaks.is_empty() { return false }
  }

  for business in woken { @watch(business, totals, edit known) }
  true
}

fn Lookout.watch(edit self, business: Size, totals: Totals, edit known: List<Bool>) {
  gained = Set.of(totals.gained_from(business, edit known))
  for cell in gained {
    for total in totals.by_cell[cell] {
      for hidden in two_hidden(@latest_first[total], known, gained) {
        @watchers[hidden].push(business)
      }
    }
  }
}

// Returns the total's first two cells that are in neither set, or as many as there are.
fn two_hidden(total: [Size], known: [Bool], gained: Set<Size>) -> List<Size> {
  first = total.first_where(cell => not known[cell] and not gained.has(cell)) else return []
  second = total.first_where(cell => cell != first and not known[cell] and not gained.has(cell))
    else return [first]
  [first, second]
}
