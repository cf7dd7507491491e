// Shows cells one by one, and watches for inside leaks. Asking every lone business about every cell
// would take minutes, so each is only asked when it might have learned something.
//
// A business can only get further than other readers through a total in which it knows more than
// they do, and that total stays shut to it while two of its cells are hidden. So the business
// watches two such cells in each of those totals, and is left alone until one of them is known.
part watching

import ./lone_business { is_leak_to, is_safe_from, leaks_to }
import ./subtraction {
  Total, Totals, follows, includes, is_in, is_outcome, is_settled, is_sole_unknown, overlaps,
}

pub type Lookout {
  pub readonly businesses: List<Size>,
  pub readonly earlier: List<Bool>,  // What anyone could work out before any cell was shown.
  latest_first: List<Total>,         // Each total's cells, in the order that they're best to watch.
  watchers: List<List<Size>>,        // The businesses that watch each cell.
}
  claim every watching in @watchers {
    every business in watching { @businesses.has(business) }
  }

// The lookout is up to date with what's known.
pub spec fn Lookout.is_ready(self, totals: [Total], known: [Bool]) -> Bool {
  is_settled(totals, @earlier)
    and is_outcome(totals, @earlier, known)
    and (@businesses.is_empty() or has_same_cells(@latest_first, totals))
    and every business in @businesses { is_watching(business, @watchers, totals, known) }
}

// `known` has all that anyone can work out so far, and is left as it is. `candidates` has the cells
// that may be shown, in their order, which only matters for speed.
pub fn Lookout.new(
  businesses: [Size],
  totals: Totals,
  candidates: [Size],
  edit known: List<Bool>,
) -> Lookout {
  proved require is_settled(totals.all, known)
  claim known == old known and result.earlier == known and result.businesses == businesses
  claim result.is_ready(totals.all, known)

  var lookout = Lookout {
    businesses: copy businesses,
    earlier: copy known,
    latest_first: if businesses.is_empty() { [] } else { latest_first(totals, candidates) },
    watchers: List.filled(known.size, List<Size>()),
  }

  lookout.watch_all(businesses, totals, edit known)
  lookout
}

// A cell that isn't a candidate may never be known, so it's the best of all to watch.
fn latest_first(totals: Totals, candidates: [Size]) -> List<Total> {
  claim has_same_cells(result, totals.all)

  var turn = List.filled(totals.by_cell.size, candidates.size)
  for at, cell in candidates { turn[cell] = at }
  totals.all.map(total => total.sorted_by(cell => -turn[cell]))
}

// Adds the cell to `known`, with all that follows from it, unless that would reach a secret or make
// an inside leak.
pub fn Lookout.try_to_show(
  edit self,
  cell: Size,
  totals: Totals,
  confidential: [Bool],
  secret: [Bool],
  edit known: List<Bool>,
) -> Bool {
  proved require @is_ready(totals.all, known)
  proved require includes(secret, confidential), not overlaps(known, secret)
  proved require is_safe_from(@businesses, totals.all, @earlier, known, confidential)
  claim @businesses == old @businesses and @earlier == old @earlier
  claim @is_ready(totals.all, known) and not overlaps(known, secret)
  claim is_safe_from(@businesses, totals.all, @earlier, known, confidential)
  claim if result { includes(known, old known) and is_in(known, cell) } else { known == old known }

  // It only adds what follows, and only refuses if a secret or an inside leak does.
  claim every end: List<Bool> {
    if is_outcome(totals.all, old known, end) and is_in(end, cell) {
      if result {
        includes(end, known)
      } else {
        overlaps(end, secret)
          or not is_safe_from(@businesses, totals.all, @earlier, end, confidential)
      }
    }
  }

  learned = totals.try_to_show(cell, secret, edit known) else return false
  woken = Set.of(learned.flat_map(other => copy @watchers[other])).keys()
  if has_leak(woken, totals, edit @earlier, edit known, confidential) {
    prove every end: List<Bool> {
      if includes(end, known) {
        not is_safe_from(@businesses, totals.all, @earlier, end, confidential)
      }
    } by {
      subtraction.more_follows_from_more(totals.all, end, known)
    }

    subtraction.forget(learned, edit known)
    return false
  }

  prove every business in @businesses {
    if not woken.has(business) {
      is_watching(business, @watchers, totals.all, known) and every other: Size {
        not is_leak_to(business, other, totals.all, @earlier, known, confidential)
      }
    }
  } by {
    learns_nothing_more(business, @watchers, totals, old known, known)
  }

  @watch_all(woken, totals, edit known)
  true
}

fn has_leak(
  businesses: [Size],
  totals: Totals,
  edit earlier: List<Bool>,
  edit known: List<Bool>,
  confidential: [Bool],
) -> Bool {
  proved require is_settled(totals.all, earlier), is_outcome(totals.all, earlier, known)
  proved require not overlaps(known, confidential)
  claim earlier == old earlier and known == old known
  claim result == not is_safe_from(businesses, totals.all, earlier, known, confidential)

  for business in businesses {
    // Each business is asked from the same start.
    invariant earlier == old earlier and known == old known

    leaks = leaks_to(business, totals, edit earlier, edit known, confidential)
    if not leaks.is_empty() { return true }
  }

  false
}

fn Lookout.watch_all(edit self, businesses: [Size], totals: Totals, edit known: List<Bool>) {
  proved require is_settled(totals.all, known),
    every business in businesses { @businesses.has(business) }
  proved require businesses.is_empty() or has_same_cells(@latest_first, totals.all)
  claim known == old known and identical(self, Lookout { ..old self, watchers: @watchers })
  claim every business: Size {
    if businesses.has(business) or is_watching(business, old @watchers, totals.all, known) {
      is_watching(business, @watchers, totals.all, known)
    }
  }

  for at, business in businesses {
    invariant every other: Size {
      if businesses[..at].has(other) or is_watching(other, old @watchers, totals.all, known) {
        is_watching(other, @watchers, totals.all, known)
      }
    }

    cells = cells_to_watch(business, totals, @latest_first, edit known)
    add_watcher(business, cells, edit @watchers)
  }
}

fn add_watcher(business: Size, cells: [Size], edit watchers: List<List<Size>>) {
  claim is_added(business, cells, old watchers, watchers)

  for cell in cells { watchers[cell].push(business) }
}

fn cells_to_watch(
  business: Size,
  totals: Totals,
  latest_first: [Total],
  edit known: List<Bool>,
) -> List<Size> {
  proved require is_settled(totals.all, known), has_same_cells(latest_first, totals.all)
  claim known == old known and business < known.size
  claim every at in 0..totals.all.size {
    is_held(totals.all[at], result, business, totals.all, known)
  }

  gained = lone_business.all_gained_from(business, totals, edit known)
  is_gained = Set.of(gained)
  touched = gained.flat_map(cell => copy totals.by_cell[cell])
  var cells = List<Size>()
  for count, at in touched {
    invariant every done in touched[..count] {
      is_held(totals.all[done], cells, business, totals.all, known)
    }

    hidden = two_hidden(latest_first[at], known, is_gained)
    proof two_hold(at, hidden, business, totals.all, known)
    cells.append(hidden)
  }

  prove every at in 0..totals.all.size {
    touched.has(at) or every cell in totals.all[at] { not gained.has(cell) }
  }

  cells
}

// Returns the total's first two cells that are in neither set, or as many as there are.
fn two_hidden(total: [Size], known: [Bool], gained: Set<Size>) -> List<Size> {
  claim every cell in result {
    total.has(cell) and not is_in(known, cell) and not gained.has(cell)
  }

  claim (result.size == 2 and result[0] != result[1])
    or (result.size <= 1
      and every cell in total { is_in(known, cell) or gained.has(cell) or result.has(cell) })

  first = total.first_where(cell => not known[cell] and not gained.has(cell)) else return []
  second = total.first_where(cell => cell != first and not known[cell] and not gained.has(cell))
    else return [first]
  [first, second]
}
