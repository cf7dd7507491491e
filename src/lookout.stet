// Shows cells one by one, and watches for inside leaks. Following every lone business's chains
// again for every cell would take minutes, so the lookout remembers what each has worked out, and
// only looks at a total when that might have become solvable.
//
// A business can only get further than other readers through a total in which it knows more than
// they do, and that total stays shut to it while two of its cells are hidden. So the business
// watches two such cells in each of those totals, and is left alone until one of them is known.
part watching

import ./circles { Circles, stand_for }
import ./lone_business { is_safe_from }
import ./subtraction { Total, Totals, follows, includes, is_in, is_outcome, is_settled, overlaps }

// The business has this cell, or can work it out.
data Gain { business: Size, cell: Size }

// The business has gained a cell of the total at this position.
data Stake { business: Size, total: Size }

pub type Lookout {
  pub readonly businesses: List<Size>,  // The first of each circle, which stands for the others.
  gains: Set<Gain>,
  latest_first: List<Total>,    // Each total's cells, in the order that they're best to watch.
  watchers: List<List<Stake>>,  // Those to look at again once each cell is known.
}
  claim every watching in @watchers {
    every stake in watching { @businesses.has(stake.business) }
  }

// The lookout is up to date with what's known.
pub spec fn Lookout.is_ready(self, totals: [Total], known: [Bool]) -> Bool {
  is_settled(totals, known)
    and (@businesses.is_empty() or has_same_cells(@latest_first, totals))
    and every business in @businesses {
      has_all_gains(business, totals, known, @gains) and every total: Size {
        is_held(Stake { business, total }, totals, known, @gains, @watchers)
      }
    }
}

// `known` has all that anyone can work out so far, and is left as it is. `candidates` has the cells
// that may be shown, in their order, which only matters for speed.
pub fn Lookout.new(
  businesses: [Size],
  totals: Totals,
  candidates: [Size],
  edit known: List<Bool>,
) -> Lookout {
  proved require is_settled(totals.all, known)
  claim known == old known and stand_for(result.businesses, businesses, totals.all, known)
  claim result.is_ready(totals.all, known)

  var circles = Circles(known.size), firsts = List<Size>(), gains = Set<Gain>()
  for business in businesses {
    :starts(cells) = circles.add(business, totals, edit known) else continue
    firsts.push(business)
    gains.extend(cells.map(cell => Gain { business, cell }))
  }

  var lookout = Lookout {
    businesses: firsts,
    gains,
    latest_first: if businesses.is_empty() { [] } else { latest_first(totals, candidates) },
    watchers: List.filled(known.size, List<Stake>()),
  }

  lookout.watch(stakes_from(lookout.gains.keys(), totals), known)
  lookout
}

// A cell that isn't a candidate may never be known, so it's the best of all to watch.
fn latest_first(totals: Totals, candidates: [Size]) -> List<Total> {
  claim has_same_cells(result, totals.all)

  var turn = List.filled(totals.by_cell.size, candidates.size)
  for at, cell in candidates { turn[cell] = at }
  totals.all.map(total => total.sorted_by(cell => -turn[cell]))
}

// Adds the cell to `known`, with all that follows from it, unless that would reach a secret or give
// one of the businesses another confidential figure.
pub fn Lookout.try_to_show(
  edit self,
  cell: Size,
  totals: Totals,
  confidential: [Bool],
  secret: [Bool],
  edit known: List<Bool>,
) -> Bool {
  proved require @is_ready(totals.all, known)
  proved require includes(secret, confidential), not overlaps(known, secret)
  claim @businesses == old @businesses
  claim @is_ready(totals.all, known) and not overlaps(known, secret)
  claim is_safe_from(@businesses, totals.all, old known, known, confidential)
  claim if result { includes(known, old known) and is_in(known, cell) } else { known == old known }

  // It only adds what follows, and only refuses if a secret or an inside leak does.
  claim every end: List<Bool> {
    if is_outcome(totals.all, old known, end) and is_in(end, cell) {
      if result {
        includes(end, known)
      } else {
        overlaps(end, secret)
          or not is_safe_from(@businesses, totals.all, old known, end, confidential)
      }
    }
  }

  learned = totals.try_to_show(cell, secret, edit known) else return false
  woken = Set.of(learned.flat_map(other => copy @watchers[other])).keys()
  added = work_out(woken, totals, @latest_first, confidential, known, edit @gains) else {
    subtraction.forget(learned, edit known)
    return false
  }

  @watch(woken + stakes_from(added, totals), known)
  true
}

// Adds to `gains` all that follows from these totals, and returns what it added. Returns none, and
// adds nothing, if that would reach a confidential cell.
fn work_out(
  woken: [Stake],
  totals: Totals,
  latest_first: [Total],
  confidential: [Bool],
  known: [Bool],
  edit gains: Set<Gain>,
) -> List<Gain>? {
  var waiting = copy woken, added = List<Gain>()
  while waiting.pop() is some(stake) {
    [cell] = two_hidden(latest_first[stake.total], stake.business, known, gains) else continue
    if confidential[cell] {
      for gain in added { _ = gains.swap_remove(gain) }
      return none
    }

    gain = Gain { business: stake.business, cell }
    gains.add(gain)
    added.push(gain)
    waiting.append(stakes_from([gain], totals))
  }

  added
}

fn stakes_from(gains: [Gain], totals: Totals) -> List<Stake> {
  gains.flat_map(gain => {
    totals.by_cell[gain.cell].map(total => Stake { business: gain.business, total })
  })
}

fn Lookout.watch(edit self, stakes: [Stake], known: [Bool]) {
  for stake in stakes {
    hidden = two_hidden(@latest_first[stake.total], stake.business, known, @gains)
    for cell in hidden { @watchers[cell].push(stake) }
  }
}

// Returns the total's first two cells that are hidden from the business, or as many as there are.
fn two_hidden(total: [Size], business: Size, known: [Bool], gains: Set<Gain>) -> List<Size> {
  first = total.first_where(cell => is_hidden(business, cell, known, gains)) else return []
  second = total.first_where(cell => cell != first and is_hidden(business, cell, known, gains))
    else return [first]
  [first, second]
}

fn is_hidden(business: Size, cell: Size, known: [Bool], gains: Set<Gain>) -> Bool {
  not known[cell] and not gains.has(Gain { business, cell })
}
