// The terms that the claims about subtraction use, and lemmas about them. None of this runs.
part of subtraction

// ## What it means to recover a figure

pub spec fn is_in(set: [Bool], cell: Int) -> Bool { 0 <= cell < set.size and set[cell] }

// Each step solves a total whose other cells were known at the start, or found by an earlier step.
pub spec fn is_chain(totals: [Total], known: [Bool], steps: [Step]) -> Bool {
  every at in 0..steps.size {
    steps[at].total < totals.size
      and totals[steps[at].total].has(steps[at].cell)
      and every other in totals[steps[at].total] {
        other == steps[at].cell or is_in(known, other) or finds(steps[..at], other)
      }
  }
}

pub spec fn finds(steps: [Step], cell: Int) -> Bool {
  any step in steps { step.cell == cell }
}

// The cell is known, or a chain of any length finds it.
pub spec fn is_recoverable(totals: [Total], known: [Bool], cell: Int) -> Bool {
  is_in(known, cell)
    or any steps: List<Step> { is_chain(totals, known, steps) and finds(steps, cell) }
}

pub spec fn is_sole_unknown(total: [Size], known: [Bool], cell: Size) -> Bool {
  total.has(cell)
    and not is_in(known, cell)
    and every other in total { other == cell or is_in(known, other) }
}

spec fn is_solvable(total: [Size], known: [Bool]) -> Bool {
  any cell in total { is_sole_unknown(total, known, cell) }
}

// There's nothing more to work out.
pub spec fn is_settled(totals: [Total], known: [Bool]) -> Bool {
  every at in 0..totals.size { not is_solvable(totals[at], known) }
}

pub spec fn includes(larger: [Bool], smaller: [Bool]) -> Bool {
  every cell in 0..smaller.size {
    if smaller[cell] { is_in(larger, cell) }
  }
}

pub spec fn overlaps(one: [Bool], other: [Bool]) -> Bool {
  any cell in 0..one.size { one[cell] and is_in(other, cell) }
}

// A reader who starts with `known`, and perhaps more, could end up knowing just this.
pub spec fn is_outcome(totals: [Total], known: [Bool], end: [Bool]) -> Bool {
  is_settled(totals, end) and includes(end, known)
}

pub spec fn is_safe(totals: [Total], known: [Bool], confidential: [Bool]) -> Bool {
  every cell in 0..confidential.size {
    if confidential[cell] { not is_recoverable(totals, known, cell) }
  }
}

// No chain leads out of a settled set.
pub proof fn settled_is_final(totals: [Total], known: [Bool], settled: [Bool]) {
  require is_settled(totals, settled), includes(settled, known)
  claim every cell: Int {
    if is_recoverable(totals, known, cell) { is_in(settled, cell) }
  }

  prove every steps: List<Step> {
    if is_chain(totals, known, steps) {
      every step in steps { is_in(settled, step.cell) }
    }
  } by {
    chain_stays_inside(totals, known, settled, steps, steps.size)
  }
}

proof fn chain_stays_inside(
  totals: [Total],
  known: [Bool],
  settled: [Bool],
  steps: [Step],
  count: Int,
) {
  require is_settled(totals, settled), includes(settled, known), 0 <= count <= steps.size
  claim if is_chain(totals, known, steps) {
    every at in 0..count { is_in(settled, steps[at].cell) }
  }

  if count > 0 and is_chain(totals, known, steps) {
    chain_stays_inside(totals, known, settled, steps, count - 1)

    last = steps[count - 1]

    // The rest of this step's total is inside, and a settled total can't have just one cell
    // outside.
    prove not is_sole_unknown(totals[last.total], settled, last.cell)
  }
}

// ## A reader who has one more cell

// A reader who has `extra` as well as `known` can't help ending up with this cell. That's the same
// as its being recoverable (`follows_by_a_chain`).
pub spec fn follows(totals: [Total], known: [Bool], extra: Int, cell: Int) -> Bool {
  every end: List<Bool> {
    if is_outcome(totals, known, end) and is_in(end, extra) { is_in(end, cell) }
  }
}

// These are all the cells that follow from `extra`, apart from those that were known.
pub spec fn is_gained_from(extra: Size, gained: [Size], totals: [Total], known: [Bool]) -> Bool {
  (every cell in gained { cell < known.size and not known[cell] }) and every cell: Size {
    follows(totals, known, extra, cell) == (is_in(known, cell) or gained.has(cell))
  }
}

// `start` has `known` and `extra`, and nothing else.
pub spec fn is_with(start: [Bool], known: [Bool], extra: Int) -> Bool {
  every cell: Int { is_in(start, cell) == (is_in(known, cell) or cell == extra) }
}

pub proof fn follows_by_a_chain(totals: Totals, known: [Bool], extra: Int, start: [Bool]) {
  require is_with(start, known, extra)
  claim every cell: Int {
    if is_recoverable(totals.all, start, cell) { follows(totals.all, known, extra, cell) }
  }

  claim if totals.recover(start) returns _ {
    every cell: Int {
      if follows(totals.all, known, extra, cell) { is_recoverable(totals.all, start, cell) }
    }
  }

  prove every end: List<Bool> {
    if is_outcome(totals.all, known, end) and is_in(end, extra) {
      every cell: Int {
        if is_recoverable(totals.all, start, cell) { is_in(end, cell) }
      }
    }
  } by {
    settled_is_final(totals.all, start, end)
  }

  if totals.recover(start) returns recovery {
    prove is_outcome(totals.all, known, recovery.known) and is_in(recovery.known, extra)
  }
}

// Every reader who starts with `known` ends up with all of `implied`.
pub spec fn implies(totals: [Total], known: [Bool], implied: [Bool]) -> Bool {
  every end: List<Bool> {
    if is_outcome(totals, known, end) { includes(end, implied) }
  }
}

pub proof fn more_follows_from_more(totals: [Total], more: [Bool], less: [Bool]) {
  require implies(totals, more, less)
  claim every extra: Int {
    every cell: Int {
      if follows(totals, less, extra, cell) { follows(totals, more, extra, cell) }
    }
  }
}
