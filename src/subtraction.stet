// What a reader can work out by repeatedly solving totals that have one unknown. Cells are numbers
// here, and a set of cells is a list with a Bool for each. Their figures don't matter.

// A whole and its parts. Any one of these cells follows from all the others.
pub type Total = List<Size>

// A reader solves the total at this position for this cell.
pub data Step { total: Size, cell: Size }

// ## What it means to recover a figure

pub spec fn is_in(set: [Bool], cell: Int) -> Bool { 0 <= cell < set.size and set[cell] }

// Each step solves a total whose other cells were known at the start, or found by an earlier step.
pub spec fn is_chain(totals: [Total], known: [Bool], steps: [Step]) -> Bool {
  every at in 0..steps.size {
    steps[at].total < totals.size
      and totals[steps[at].total].has(steps[at].cell)
      and every other in totals[steps[at].total] {
        other == steps[at].cell or is_in(known, other) or finds(steps[..at], other)
      }
  }
}

pub spec fn finds(steps: [Step], cell: Int) -> Bool {
  any step in steps { step.cell == cell }
}

// The cell is known, or a chain of any length finds it.
pub spec fn is_recoverable(totals: [Total], known: [Bool], cell: Int) -> Bool {
  is_in(known, cell)
    or any steps: List<Step> { is_chain(totals, known, steps) and finds(steps, cell) }
}

pub spec fn is_sole_unknown(total: [Size], known: [Bool], cell: Size) -> Bool {
  total.has(cell)
    and not is_in(known, cell)
    and every other in total { other == cell or is_in(known, other) }
}

spec fn is_solvable(total: [Size], known: [Bool]) -> Bool {
  any cell in total { is_sole_unknown(total, known, cell) }
}

// There's nothing more to work out.
pub spec fn is_settled(totals: [Total], known: [Bool]) -> Bool {
  every at in 0..totals.size { not is_solvable(totals[at], known) }
}

pub spec fn includes(larger: [Bool], smaller: [Bool]) -> Bool {
  every cell in 0..smaller.size {
    if smaller[cell] { is_in(larger, cell) }
  }
}

pub spec fn overlaps(one: [Bool], other: [Bool]) -> Bool {
  any cell in 0..one.size { one[cell] and is_in(other, cell) }
}

// A reader who starts with `known`, and perhaps more, could end up knowing just this.
pub spec fn is_outcome(totals: [Total], known: [Bool], end: [Bool]) -> Bool {
  is_settled(totals, end) and includes(end, known)
}

pub spec fn is_safe(totals: [Total], known: [Bool], confidential: [Bool]) -> Bool {
  every cell in 0..confidential.size {
    if confidential[cell] { not is_recoverable(totals, known, cell) }
  }
}

// No chain leads out of a settled set.
pub proof fn settled_is_final(totals: [Total], known: [Bool], settled: [Bool]) {
  require is_settled(totals, settled), includes(settled, known)
  claim every cell: Int {
    if is_recoverable(totals, known, cell) { is_in(settled, cell) }
  }

  prove every steps: List<Step> {
    if is_chain(totals, known, steps) {
      every step in steps { is_in(settled, step.cell) }
    }
  } by {
    chain_stays_inside(totals, known, settled, steps, steps.size)
  }
}

proof fn chain_stays_inside(
  totals: [Total],
  known: [Bool],
  settled: [Bool],
  steps: [Step],
  count: Int,
) {
  require is_settled(totals, settled), includes(settled, known), 0 <= count <= steps.size
  claim if is_chain(totals, known, steps) {
    every at in 0..count { is_in(settled, steps[at].cell) }
  }

  if count > 0 and is_chain(totals, known, steps) {
    chain_stays_inside(totals, known, settled, steps, count - 1)

    last = steps[count - 1]

    // The rest of this step's total is inside, and a settled total can't have just one cell
    // outside.
    prove not is_sole_unknown(totals[last.total], settled, last.cell)
  }
}

// ## A reader who has one more cell

// A reader who has `extra` as well as `known` can't help ending up with this cell. That's the same
// as its being recoverable (`follows_by_a_chain`).
pub spec fn follows(totals: [Total], known: [Bool], extra: Int, cell: Int) -> Bool {
  every end: List<Bool> {
    if is_outcome(totals, known, end) and is_in(end, extra) { is_in(end, cell) }
  }
}

// These are all the cells that follow from `extra`, apart from those that were known.
pub spec fn is_gained_from(extra: Size, gained: [Size], totals: [Total], known: [Bool]) -> Bool {
  (every cell in gained { cell < known.size and not known[cell] }) and every cell: Size {
    follows(totals, known, extra, cell) == (is_in(known, cell) or gained.has(cell))
  }
}

// `start` has `known` and `extra`, and nothing else.
pub spec fn is_with(start: [Bool], known: [Bool], extra: Int) -> Bool {
  every cell: Int { is_in(start, cell) == (is_in(known, cell) or cell == extra) }
}

pub proof fn follows_by_a_chain(totals: Totals, known: [Bool], extra: Int, start: [Bool]) {
  require is_with(start, known, extra)
  claim every cell: Int {
    if is_recoverable(totals.all, start, cell) { follows(totals.all, known, extra, cell) }
  }

  claim if totals.recover(start) returns _ {
    every cell: Int {
      if follows(totals.all, known, extra, cell) { is_recoverable(totals.all, start, cell) }
    }
  }

  prove every end: List<Bool> {
    if is_outcome(totals.all, known, end) and is_in(end, extra) {
      every cell: Int {
        if is_recoverable(totals.all, start, cell) { is_in(end, cell) }
      }
    }
  } by {
    settled_is_final(totals.all, start, end)
  }

  if totals.recover(start) returns recovery {
    prove is_outcome(totals.all, known, recovery.known) and is_in(recovery.known, extra)
  }
}

// Every reader who starts with `known` ends up with all of `implied`.
pub spec fn implies(totals: [Total], known: [Bool], implied: [Bool]) -> Bool {
  every end: List<Bool> {
    if is_outcome(totals, known, end) { includes(end, implied) }
  }
}

pub proof fn more_follows_from_more(totals: [Total], more: [Bool], less: [Bool]) {
  require implies(totals, more, less)
  claim every extra: Int {
    every cell: Int {
      if follows(totals, less, extra, cell) { follows(totals, more, extra, cell) }
    }
  }
}

// ## Totals that span several levels

// The two totals share just one cell, and adding or subtracting them cancels it. That's how a total
// comes to span several levels: a part is replaced with its own parts.
pub spec fn is_merger(total: [Size], one: [Size], other: [Size]) -> Bool {
  any shared in one {
    every cell: Size {
      (one.has(cell) and other.has(cell)) == (cell == shared)
        and total.has(cell) == (cell != shared and (one.has(cell) or other.has(cell)))
    }
  }
}

// Each of these totals is one of the basic ones, or a merger of two that come before it.
pub spec fn follow_from(totals: [Total], basic: [Total]) -> Bool {
  every at, total in totals {
    (any given in basic {
      every cell: Size { given.has(cell) == total.has(cell) }
    })
      or any one in 0..at {
        any other in 0..at { is_merger(total, totals[one], totals[other]) }
      }
  }
}

// A merged total gives a reader nothing that the basic ones don't.
pub proof fn mergers_add_nothing(totals: [Total], basic: [Total], known: [Bool], count: Int) {
  require follow_from(totals, basic), is_settled(basic, known), 0 <= count <= totals.size
  claim every at in 0..count { not is_solvable(totals[at], known) }

  if count > 0 {
    mergers_add_nothing(totals, basic, known, count - 1)
    total = totals[count - 1]
    prove every given in basic {
      if every cell: Size { given.has(cell) == total.has(cell) } { not is_solvable(total, known) }
    } by {
      prove every cell in total { not is_sole_unknown(given, known, cell) }
    }

    prove every one in 0..count - 1 {
      every other in 0..count - 1 {
        if is_merger(total, totals[one], totals[other]) { not is_solvable(total, known) }
      }
    } by {
      merger_is_unsolvable(total, totals[one], totals[other], known)
    }
  }
}

proof fn merger_is_unsolvable(total: [Size], one: [Size], other: [Size], known: [Bool]) {
  require not is_solvable(one, known), not is_solvable(other, known)
  claim if is_merger(total, one, other) { not is_solvable(total, known) }
}

// ## Following the chains

// The totals of a table, with the positions of those that each cell is in.
pub type Totals { pub readonly all: List<Total>, pub readonly by_cell: List<List<Size>> }
  claim every at in 0..@all.size {
    every cell in @all[at] { cell < @by_cell.size and @by_cell[cell].has(at) }
  }

pub fn Totals.new(cell_count: Size, take all: List<Total>) -> Totals {
  claim result.all == all

  var by_cell = List.filled(cell_count, List<Size>())
  for at, total in all {
    for cell in total { by_cell[cell].push(at) }
  }

  Totals { all, by_cell }
}

// All that a reader ends up knowing, and a step for each cell that they had to work out.
pub data Recovery { known: List<Bool>, steps: List<Step> }

pub fn Totals.recover(self, start: [Bool]) -> Recovery {
  claim result.known.size == start.size
  claim every cell: Int {
    is_in(result.known, cell) == is_recoverable(@all, start, cell)
  }

  claim is_chain(@all, start, result.steps)
  claim every cell: Int {
    is_in(result.known, cell) == (is_in(start, cell) or finds(result.steps, cell))
  }

  claim every step in result.steps { not is_in(start, step.cell) }
  claim is_settled(@all, result.known)
  claim implies(@all, start, result.known)

  var known = copy start, steps = List<Step>()
  var waiting = Deque.of(List.filled_by(@all.size, at => Size(at)))
  loop {
    invariant is_chain(@all, start, steps)
    invariant every cell: Int {
      is_in(known, cell) == (is_in(start, cell) or finds(steps, cell))
    }

    step = @solve_next(edit known, edit waiting) else break
    steps.push(step)
  }

  proof settled_is_final(@all, start, known)
  prove every end: List<Bool> {
    if is_outcome(@all, start, end) { includes(end, known) }
  } by {
    settled_is_final(@all, start, end)
  }

  Recovery { known, steps }
}

// Adds the cell to `known`, with all that follows from it, and returns what it added. Returns
// none, and adds nothing, if that would reach a secret.
pub fn Totals.try_to_show(self, cell: Size, secret: [Bool], edit known: List<Bool>) -> List<Size>? {
  proved require is_settled(@all, known), not overlaps(known, secret)
  claim is_settled(@all, known) and not overlaps(known, secret)
  claim if result is not none {
    includes(known, old known) and is_in(known, cell)
  } else {
    known == old known
  }

  claim known.size == old known.size
  claim if result is some(added) {
    every other: Size {
      added.has(other) == (is_in(known, other) and not is_in(old known, other))
    }
  }

  // It only adds what follows, and only refuses if a secret does.
  claim every end: List<Bool> {
    if is_outcome(@all, old known, end) and is_in(end, cell) {
      if result is not none { includes(end, known) } else { overlaps(end, secret) }
    }
  }

  if known[cell] { return [] }

  var waiting = Deque<Size>(), learned: List<Size> = [cell], latest = cell
  @learn(cell, edit known, edit waiting)
  while not secret[latest] {
    invariant learned.has(cell) and learned.has(latest)

    // They're all new, so forgetting them restores what was known.
    invariant every other in learned { not is_in(old known, other) }
    invariant every other in learned { other == latest or not is_in(secret, other) }
    invariant every other: Size {
      is_in(known, other) == (is_in(old known, other) or learned.has(other))
    }

    // Any reader who had the cell would get at least this far.
    invariant every end: List<Bool> {
      if is_outcome(@all, old known, end) and is_in(end, cell) { includes(end, known) }
    }

    spec before = known
    step = @solve_next(edit known, edit waiting) else return learned
    prove every end: List<Bool> {
      if is_outcome(@all, before, end) { is_in(end, step.cell) }
    } by {
      prove if is_settled(@all, end) { not is_sole_unknown(@all[step.total], end, step.cell) }
    }

    latest = step.cell
    learned.push(latest)
  }

  forget(learned, edit known)
  none
}

// Returns what a reader who has `known` would gain by learning this cell, or none as soon as they
// work out a goal. It takes time only for those cells, since it works in `known` and then puts that
// back as it was.
pub fn Totals.gained_from(
  self,
  cell: Size,
  edit known: List<Bool>,
  is_goal: fn(Size) -> Bool,
) -> List<Size>? {
  proved require is_settled(@all, known)
  claim known == old known
  claim if result is some(gained) {
    is_gained_from(cell, gained, @all, known)
  } else {
    any goal: Size { is_goal(goal) and follows(@all, known, cell, goal) }
  }

  if known[cell] { return [] }

  var waiting = Deque<Size>(), gained: List<Size> = [cell]
  @learn(cell, edit known, edit waiting)
  loop {
    invariant every other in gained { not is_in(old known, other) }
    invariant every other: Size {
      is_in(known, other) == (is_in(old known, other) or gained.has(other))
    }

    invariant every end: List<Bool> {
      if is_outcome(@all, old known, end) and is_in(end, cell) { includes(end, known) }
    }

    spec before = known
    step = @solve_next(edit known, edit waiting) else break

    // A reader who hadn't found this cell would still have a total to solve.
    prove every end: List<Bool> {
      if is_outcome(@all, before, end) { is_in(end, step.cell) }
    } by {
      prove if is_settled(@all, end) { not is_sole_unknown(@all[step.total], end, step.cell) }
    }

    gained.push(step.cell)
    if is_goal(step.cell) {
      forget(gained, edit known)
      return none
    }
  }

  // A reader could end up with just these, so nothing else follows.
  prove is_outcome(@all, old known, known) and is_in(known, cell)
  forget(gained, edit known)
  gained
}

pub fn forget(cells: [Size], edit known: List<Bool>) {
  claim known.size == old known.size
  claim every cell in 0..known.size { known[cell] == ((old known)[cell] and not cells.has(cell)) }

  for cell in cells { known[cell] = false }
}

// Every total that can be solved is waiting to be looked at.
spec fn is_waiting_on_all(totals: [Total], known: [Bool], waiting: Deque<Size>) -> Bool {
  every at in 0..totals.size {
    if is_solvable(totals[at], known) { waiting.has(at) }
  }
}

// Solves the total that has waited longest, so that short chains are found before long ones.
fn Totals.solve_next(self, edit known: List<Bool>, edit waiting: Deque<Size>) -> Step? {
  proved require is_waiting_on_all(@all, known, waiting)
  claim is_waiting_on_all(@all, known, waiting)
  claim known.size == old known.size
  claim if result is some(step) {
    step.total < @all.size
      and is_sole_unknown(@all[step.total], old known, step.cell)
      and every cell: Int {
        is_in(known, cell) == (is_in(old known, cell) or cell == step.cell)
      }
  } else {
    known == old known and is_settled(@all, known)
  }

  while waiting.pop_front() is some(total) {
    cell = sole_unknown(@all[total], known) else continue
    @learn(cell, edit known, edit waiting)
    return Step { total, cell }
  }

  none
}

fn Totals.learn(self, cell: Size, edit known: List<Bool>, edit waiting: Deque<Size>) {
  claim known.size == old known.size
  claim every other: Int {
    is_in(known, other) == (is_in(old known, other) or other == cell)
  }

  claim every at in 0..@all.size {
    if (old waiting).has(at) or @all[at].has(cell) { waiting.has(at) }
  }

  known[cell] = true
  for count, total in @by_cell[cell] {
    invariant every at: Size {
      if (old waiting).has(at) or @by_cell[cell][..count].has(at) { waiting.has(at) }
    }

    waiting.push_back(total)
  }
}

fn sole_unknown(total: [Size], known: [Bool]) -> Size? {
  claim if result is some(cell) {
    is_sole_unknown(total, known, cell)
  } else {
    not is_solvable(total, known)
  }

  unknown = try total.first_where(cell => not known[cell])
  if total.all(cell => cell == unknown or known[cell]) { unknown } else { none }
}
