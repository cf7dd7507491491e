// Shows cells one by one, and watches for inside leaks. Following every lone business's chains
// again for every cell would take minutes, so the lookout remembers what each has worked out, and
// only looks at a total when that might have become solvable. It only follows the leader of each
// circle (circles.stet).
//
// A business can only get further than other readers through a total in which it knows more than
// they do, and that total stays shut to it while two of its cells are hidden. So the business
// watches two such cells in each of those totals, and is left alone until one of them is known.
part lookout_proofs

import ./circles { Circles, stand_for }
import ./lone_business { is_leak_to, is_safe_from }
import ./subtraction {
  Total, Totals, follows, includes, is_in, is_outcome, is_settled, is_sole_unknown, overlaps,
}

// The business has this cell, or can work it out.
data Gain { business: Size, cell: Size }

// The lookout's watch on the total at this position, for a business that has gained one of its
// cells. It sleeps until a cell that it's set on becomes known.
data Watch { business: Size, total: Size }

pub type Lookout {
  pub readonly leaders: List<Size>,  // One business for each circle, which stands for the others.
  gains: Set<Gain>,
  latest_first: List<Total>,    // Each total's cells, in the order that they're best to watch.
  watchers: List<List<Watch>>,  // For each cell, the watches that it wakes.
}
  claim every on_cell in @watchers {
    every watch in on_cell { @leaders.has(watch.business) }
  }

// The lookout is up to date with what's known.
pub spec fn Lookout.is_ready(self, totals: [Total], known: [Bool]) -> Bool {
  is_settled(totals, known)
    and (@leaders.is_empty() or has_same_cells(@latest_first, totals))
    and every business in @leaders { is_up_to_date(business, totals, known, @gains, @watchers) }
}

// `known` has all that anyone can work out so far, and is left as it is. `candidates` has the cells
// that may be shown, in their order, which only matters for speed.
pub fn Lookout.new(
  businesses: [Size],
  totals: Totals,
  candidates: [Size],
  edit known: List<Bool>,
) -> Lookout {
  proved require is_settled(totals.all, known)
  claim known == old known and stand_for(result.leaders, businesses, totals.all, known)
  claim result.is_ready(totals.all, known)

  var circles = Circles(known.size), gains = Set<Gain>()
  for at, business in businesses {
    invariant known == old known and circles.are_of(totals.all, known)
    invariant stand_for(circles.leaders, businesses[..at], totals.all, known)
    invariant every leader in circles.leaders { has_all_gains(leader, totals.all, known, gains) }
    invariant every gain in gains { circles.leaders.has(gain.business) }

    :starts(cells) = circles.add(business, totals, edit known) else continue
    gains.extend(cells.map(cell => Gain { business, cell }))
  }

  var lookout = Lookout {
    leaders: circles.leaders,
    gains,
    latest_first: if businesses.is_empty() { [] } else { latest_first(totals, candidates) },
    watchers: List.filled(known.size, List<Watch>()),
  }

  lookout.set_watches(watches_for(lookout.gains.keys(), totals), totals, known)
  lookout
}

// A cell that isn't a candidate may never be known, so it's the best of all to watch.
fn latest_first(totals: Totals, candidates: [Size]) -> List<Total> {
  claim has_same_cells(result, totals.all)

  var turn = List.filled(totals.by_cell.size, candidates.size)
  for at, cell in candidates { turn[cell] = at }
  totals.all.map(total => total.sorted_by(cell => -turn[cell]))
}

// Adds the cell to `known`, with all that follows from it, unless that would reach a secret or give
// one of the businesses another confidential figure.
pub fn Lookout.try_to_show(
  edit self,
  cell: Size,
  totals: Totals,
  confidential: [Bool],
  secret: [Bool],
  edit known: List<Bool>,
) -> Bool {
  proved require @is_ready(totals.all, known)
  proved require includes(secret, confidential), not overlaps(known, secret)
  claim @leaders == old @leaders
  claim @is_ready(totals.all, known) and not overlaps(known, secret)
  claim is_safe_from(@leaders, totals.all, old known, known, confidential)
  claim if result { includes(known, old known) and is_in(known, cell) } else { known == old known }

  // It only adds what follows, and only refuses if a secret or an inside leak does.
  claim every end: List<Bool> {
    if is_outcome(totals.all, old known, end) and is_in(end, cell) {
      if result {
        includes(end, known)
      } else {
        overlaps(end, secret)
          or not is_safe_from(@leaders, totals.all, old known, end, confidential)
      }
    }
  }

  learned = totals.try_to_show(cell, secret, edit known) else return false
  if @keep_up(learned, totals, confidential, known, proof_only(old known)) { return true }

  subtraction.forget(learned, edit known)
  false
}

// Works out what follows for the businesses, now that these cells are known too. Returns false, and
// changes nothing, if one of them would gain a confidential cell.
fn Lookout.keep_up(
  edit self,
  learned: [Size],
  totals: Totals,
  confidential: [Bool],
  known: [Bool],
  before: ProofOnly<List<Bool>>,
) -> Bool {
  proved require @is_ready(totals.all, before), is_settled(totals.all, known)
  proved require is_learned(learned, before, known), not overlaps(known, confidential)
  claim @leaders == old @leaders
  claim result == is_safe_from(@leaders, totals.all, before, known, confidential)
  claim if result { @is_ready(totals.all, known) } else { @is_ready(totals.all, before) }

  woken = @woken_by(learned)
  prove if woken.first() is some(watch) { @leaders.has(watch.business) }
  prove every business in @leaders {
    is_up_to_date_except(woken, business, totals.all, known, @gains, @watchers)
  } by {
    others_stay_asleep(business, learned, woken, totals.all, before, known, @gains, @watchers)
  }

  added = work_out(woken, totals, @latest_first, confidential, known, edit @gains) else {
    prove every business in @leaders {
      is_up_to_date(business, totals.all, before, @gains, @watchers)
    } by {
      same_gains(business, totals.all, before, old @gains, @gains, @watchers)
    }

    return false
  }

  var changed = watches_for(added, totals)
  changed.extend(woken)
  prove every business in @leaders {
    has_all_gains(business, totals.all, known, @gains)
      and is_up_to_date_except(changed, business, totals.all, known, @gains, @watchers)
  } by {
    has_caught_up(business, woken, changed, added, totals, known, old @gains, @gains, @watchers)
  }

  // The businesses have just their gains, and none of the new ones is confidential.
  prove every business in @leaders {
    every cell: Size {
      not is_leak_to(business, cell, totals.all, before, known, confidential)
    }
  }

  @set_watches(changed, totals, known)
  true
}

// The watches that are set on any of these cells, once each.
fn Lookout.woken_by(self, cells: [Size]) -> List<Watch> {
  claim every watch in result { @leaders.has(watch.business) }
  claim every cell in cells {
    every watch: Watch {
      if is_woken_by(watch, cell, @watchers) { result.has(watch) }
    }
  }

  Set.of(cells.flat_map(cell => copy @watchers[cell])).keys()
}

// Adds to `gains` all that follows from these totals, and returns what it added. Returns none, and
// adds nothing, if that would reach a confidential cell.
fn work_out(
  woken: [Watch],
  totals: Totals,
  latest_first: [Total],
  confidential: [Bool],
  known: [Bool],
  edit gains: Set<Gain>,
) -> List<Gain>? {
  proved require woken.is_empty() or has_same_cells(latest_first, totals.all)
  proved require every watch in woken { has_true_gains(watch.business, totals.all, known, gains) }
  claim if result is some(added) {
    is_added(added, old gains, gains)
      and (every gain in added {
        not is_in(confidential, gain.cell)
          and follows(totals.all, known, gain.business, gain.cell)
          and any watch in woken { watch.business == gain.business }
      })
      and every watch: Watch {
        if woken.has(watch) or is_stuck(watch, totals.all, known, old gains) {
          is_stuck(watch, totals.all, known, gains)
        }
      }
  } else {
    is_added([], old gains, gains) and any watch in woken {
      any cell: Size {
        is_in(confidential, cell)
          and follows(totals.all, known, watch.business, cell)
          and not knows(watch.business, cell, known, gains)
      }
    }
  }

  var waiting = copy woken, added = List<Gain>()
  while waiting.pop() is some(watch) {
    invariant is_added(added, old gains, gains)
    invariant every next in waiting {
      any start in woken { start.business == next.business }
    }

    invariant every gain in added {
      not (old gains).has(gain)
        and not is_in(confidential, gain.cell)
        and follows(totals.all, known, gain.business, gain.cell)
        and any start in woken { start.business == gain.business }
    }

    invariant every other: Watch {
      if woken.has(other) or is_stuck(other, totals.all, known, old gains) {
        waiting.has(other) or is_stuck(other, totals.all, known, gains)
      }
    }

    [cell] = two_hidden(latest_first[watch.total], watch.business, known, gains) else continue
    proof last_cell_follows(watch, cell, totals.all, known, gains)
    if confidential[cell] {
      forget(added, edit gains)
      return none
    }

    gain = Gain { business: watch.business, cell }
    gains.add(gain)
    added.push(gain)
    waiting.append(watches_for([gain], totals))
  }

  added
}

fn forget(added: [Gain], edit gains: Set<Gain>) {
  claim every gain: Gain {
    gains.has(gain) == ((old gains).has(gain) and not added.has(gain))
  }

  for gain in added { _ = gains.swap_remove(gain) }
}

// A watch on each total that one of these gains is in.
fn watches_for(gains: [Gain], totals: Totals) -> List<Watch> {
  claim every watch in result {
    any gain in gains { gain.business == watch.business }
  }

  claim has_watches_for(gains, result, totals.all)

  gains.flat_map(gain => {
    totals.by_cell[gain.cell].map(total => Watch { business: gain.business, total })
  })
}

// Sets each watch on two cells of its total that are still hidden from its business.
fn Lookout.set_watches(edit self, watches: [Watch], totals: Totals, known: [Bool]) {
  proved require watches.is_empty() or has_same_cells(@latest_first, totals.all)
  proved require every watch in watches {
    @leaders.has(watch.business) and has_all_gains(watch.business, totals.all, known, @gains)
  }

  claim identical(self, Lookout { ..old self, watchers: @watchers })
  claim every watch: Watch {
    if watches.has(watch) or can_sleep(watch, totals.all, known, @gains, old @watchers) {
      can_sleep(watch, totals.all, known, @gains, @watchers)
    }
  }

  for at, watch in watches {
    invariant every other: Watch {
      if watches[..at].has(other) or can_sleep(other, totals.all, known, @gains, old @watchers) {
        can_sleep(other, totals.all, known, @gains, @watchers)
      }
    }

    proof all_is_stuck(watch, totals.all, known, @gains)
    hidden = two_hidden(@latest_first[watch.total], watch.business, known, @gains)
    add_watch(watch, hidden, edit @watchers)
  }
}

fn add_watch(watch: Watch, cells: [Size], edit watchers: List<List<Watch>>) {
  claim watchers.size == old watchers.size and every cell: Size {
    every other: Watch {
      is_woken_by(other, cell, watchers)
        == (is_woken_by(other, cell, old watchers) or (other == watch and cells.has(cell)))
    }
  }

  for cell in cells { watchers[cell].push(watch) }
}

// Returns the total's first two cells that are hidden from the business, or as many as there are.
fn two_hidden(total: [Size], business: Size, known: [Bool], gains: Set<Gain>) -> List<Size> {
  claim every cell in result { total.has(cell) and not knows(business, cell, known, gains) }
  claim (result.size == 2 and result[0] != result[1])
    or (result.size <= 1
      and every cell in total { knows(business, cell, known, gains) or result.has(cell) })

  first = total.first_where(cell => is_hidden(business, cell, known, gains)) else return []
  second = total.first_where(cell => cell != first and is_hidden(business, cell, known, gains))
    else return [first]
  [first, second]
}

fn is_hidden(business: Size, cell: Size, known: [Bool], gains: Set<Gain>) -> Bool {
  not known[cell] and not gains.has(Gain { business, cell })
}
