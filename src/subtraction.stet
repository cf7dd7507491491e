// What a reader can work out by repeatedly solving totals that have one unknown. Cells are numbers
// here, and a set of cells is a list with a Bool for each. Their figures don't matter.
//
// This file has the solver. The terms that its claims use are defined in chains.stet.
part chains, merged_totals

// A whole and its parts. Any one of these cells follows from all the others.
pub type Total = List<Size>

// A reader solves the total at this position for this cell.
pub data Step { total: Size, cell: Size }

// The totals of a table, with the positions of those that each cell is in.
pub type Totals { pub readonly all: List<Total>, pub readonly by_cell: List<List<Size>> }
  claim every at in 0..@all.size {
    every cell in @all[at] { cell < @by_cell.size and @by_cell[cell].has(at) }
  }

pub fn Totals.new(cell_count: Size, take all: List<Total>) -> Totals {
  claim result.all == all

  var by_cell = List.filled(cell_count, List<Size>())
  for at, total in all {
    for cell in total { by_cell[cell].push(at) }
  }

  Totals { all, by_cell }
}

// All that a reader ends up knowing, and a step for each cell that they had to work out.
pub data Recovery { known: List<Bool>, steps: List<Step> }

pub fn Totals.recover(self, start: [Bool]) -> Recovery {
  claim result.known.size == start.size
  claim every cell: Int {
    is_in(result.known, cell) == is_recoverable(@all, start, cell)
  }

  claim is_chain(@all, start, result.steps)
  claim every cell: Int {
    is_in(result.known, cell) == (is_in(start, cell) or finds(result.steps, cell))
  }

  claim every step in result.steps { not is_in(start, step.cell) }
  claim is_settled(@all, result.known)
  claim implies(@all, start, result.known)

  var known = copy start, steps = List<Step>()
  var waiting = Deque.of(List.filled_by(@all.size, at => Size(at)))
  loop {
    invariant is_chain(@all, start, steps)
    invariant every cell: Int {
      is_in(known, cell) == (is_in(start, cell) or finds(steps, cell))
    }

    step = @solve_next(edit known, edit waiting) else break
    steps.push(step)
  }

  proof settled_is_final(@all, start, known)
  prove every end: List<Bool> {
    if is_outcome(@all, start, end) { includes(end, known) }
  } by {
    settled_is_final(@all, start, end)
  }

  Recovery { known, steps }
}

// Adds the cell to `known`, with all that follows from it, and returns what it added. Returns
// none, and adds nothing, if that would reach a secret.
pub fn Totals.try_to_show(self, cell: Size, secret: [Bool], edit known: List<Bool>) -> List<Size>? {
  proved require is_settled(@all, known), not overlaps(known, secret)
  claim is_settled(@all, known) and not overlaps(known, secret)
  claim if result is not none {
    includes(known, old known) and is_in(known, cell)
  } else {
    known == old known
  }

  claim known.size == old known.size
  claim if result is some(added) {
    every other: Size {
      added.has(other) == (is_in(known, other) and not is_in(old known, other))
    }
  }

  // It only adds what follows, and only refuses if a secret does.
  claim every end: List<Bool> {
    if is_outcome(@all, old known, end) and is_in(end, cell) {
      if result is not none { includes(end, known) } else { overlaps(end, secret) }
    }
  }

  @walk_from(cell, edit known, stops_at: other => secret[other])
}

// Returns what a reader who has `known` would gain by learning this cell, or none as soon as they
// have a goal. It takes time only for those cells, since it works in `known` and then puts that
// back as it was.
pub fn Totals.gained_from(
  self,
  cell: Size,
  edit known: List<Bool>,
  is_goal: fn(Size) -> Bool,
) -> List<Size>? {
  proved require is_settled(@all, known)
  claim known == old known
  claim if result is some(gained) {
    is_gained_from(cell, gained, @all, known)
  } else {
    any goal: Size { is_goal(goal) and follows(@all, known, cell, goal) }
  }

  gained = try @walk_from(cell, edit known, stops_at: is_goal)

  // A reader could end up with just these, so nothing else follows.
  prove is_outcome(@all, old known, known) and is_in(known, cell)
  forget(gained, edit known)
  gained
}

// Learns the cell and follows its chains, and returns all that it added to `known`. If one of those
// is a cell to stop at, it forgets them again and returns none.
fn Totals.walk_from(
  self,
  cell: Size,
  edit known: List<Bool>,
  stops_at: fn(Size) -> Bool,
) -> List<Size>? {
  proved require is_settled(@all, known)
  claim is_settled(@all, known) and known.size == old known.size
  claim if result is some(learned) {
    is_in(known, cell)
      and (every other in learned { not is_in(old known, other) and not stops_at(other) })
      and (every other: Size {
        is_in(known, other) == (is_in(old known, other) or learned.has(other))
      })
      and every end: List<Bool> {
        if is_outcome(@all, old known, end) and is_in(end, cell) { includes(end, known) }
      }
  } else {
    known == old known
      and any stop in 0..known.size { stops_at(stop) and follows(@all, known, cell, stop) }
  }

  if known[cell] { return [] }

  var waiting = Deque<Size>(), learned: List<Size> = [cell], latest = cell
  @learn(cell, edit known, edit waiting)
  while not stops_at(latest) {
    invariant learned.has(cell) and learned.has(latest)

    // They're all new, so forgetting them restores what was known.
    invariant every other in learned { not is_in(old known, other) }
    invariant every other in learned { other == latest or not stops_at(other) }
    invariant every other: Size {
      is_in(known, other) == (is_in(old known, other) or learned.has(other))
    }

    // Any reader who had the cell would get at least this far.
    invariant every end: List<Bool> {
      if is_outcome(@all, old known, end) and is_in(end, cell) { includes(end, known) }
    }

    spec before = known
    step = @solve_next(edit known, edit waiting) else return learned

    // A reader who hadn't found this cell would still have a total to solve.
    prove every end: List<Bool> {
      if is_outcome(@all, before, end) { is_in(end, step.cell) }
    } by {
      prove if is_settled(@all, end) { not is_sole_unknown(@all[step.total], end, step.cell) }
    }

    latest = step.cell
    learned.push(latest)
  }

  forget(learned, edit known)
  none
}

pub fn forget(cells: [Size], edit known: List<Bool>) {
  claim known.size == old known.size
  claim every cell in 0..known.size { known[cell] == ((old known)[cell] and not cells.has(cell)) }

  for cell in cells { known[cell] = false }
}

// Every total that can be solved is waiting to be looked at.
spec fn is_waiting_on_all(totals: [Total], known: [Bool], waiting: Deque<Size>) -> Bool {
  every at in 0..totals.size {
    if is_solvable(totals[at], known) { waiting.has(at) }
  }
}

// Solves the total that has waited longest, so that short chains are found before long ones.
fn Totals.solve_next(self, edit known: List<Bool>, edit waiting: Deque<Size>) -> Step? {
  proved require is_waiting_on_all(@all, known, waiting)
  claim is_waiting_on_all(@all, known, waiting)
  claim known.size == old known.size
  claim if result is some(step) {
    step.total < @all.size
      and is_sole_unknown(@all[step.total], old known, step.cell)
      and every cell: Int {
        is_in(known, cell) == (is_in(old known, cell) or cell == step.cell)
      }
  } else {
    known == old known and is_settled(@all, known)
  }

  while waiting.pop_front() is some(total) {
    cell = sole_unknown(@all[total], known) else continue
    @learn(cell, edit known, edit waiting)
    return Step { total, cell }
  }

  none
}

fn Totals.learn(self, cell: Size, edit known: List<Bool>, edit waiting: Deque<Size>) {
  claim known.size == old known.size
  claim every other: Int {
    is_in(known, other) == (is_in(old known, other) or other == cell)
  }

  claim every at in 0..@all.size {
    if (old waiting).has(at) or @all[at].has(cell) { waiting.has(at) }
  }

  known[cell] = true
  for count, total in @by_cell[cell] {
    invariant every at: Size {
      if (old waiting).has(at) or @by_cell[cell][..count].has(at) { waiting.has(at) }
    }

    waiting.push_back(total)
  }
}

fn sole_unknown(total: [Size], known: [Bool]) -> Size? {
  claim if result is some(cell) {
    is_sole_unknown(total, known, cell)
  } else {
    not is_solvable(total, known)
  }

  unknown = try total.first_where(cell => not known[cell])
  if total.all(cell => cell == unknown or known[cell]) { unknown } else { none }
}
