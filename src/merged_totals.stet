// Why the solver needs no total that spans several levels. None of this runs.
part of subtraction

// The two totals share just one cell, and adding or subtracting them cancels it. That's how a total
// comes to span several levels: a part is replaced with its own parts.
pub spec fn is_merger(total: [Size], one: [Size], other: [Size]) -> Bool {
  any shared in one {
    every cell: Size {
      (one.has(cell) and other.has(cell)) == (cell == shared)
        and total.has(cell) == (cell != shared and (one.has(cell) or other.has(cell)))
    }
  }
}

// Each of these totals is one of the basic ones, or a merger of two that come before it.
pub spec fn are_merged_from(totals: [Total], basic: [Total]) -> Bool {
  every at, total in totals {
    (any given in basic {
      every cell: Size { given.has(cell) == total.has(cell) }
    })
      or any one in 0..at {
        any other in 0..at { is_merger(total, totals[one], totals[other]) }
      }
  }
}

// A merged total gives a reader nothing that the basic ones don't.
pub proof fn mergers_add_nothing(totals: [Total], basic: [Total], known: [Bool], count: Int) {
  require are_merged_from(totals, basic), is_settled(basic, known), 0 <= count <= totals.size
  claim every at in 0..count { not is_solvable(totals[at], known) }

  if count > 0 {
    mergers_add_nothing(totals, basic, known, count - 1)
    total = totals[count - 1]
    prove every given in basic {
      if every cell: Size { given.has(cell) == total.has(cell) } { not is_solvable(total, known) }
    } by {
      prove every cell in total { not is_sole_unknown(given, known, cell) }
    }

    prove every one in 0..count - 1 {
      every other in 0..count - 1 {
        if is_merger(total, totals[one], totals[other]) { not is_solvable(total, known) }
      }
    } by {
      merger_is_unsolvable(total, totals[one], totals[other], known)
    }
  }
}

proof fn merger_is_unsolvable(total: [Size], one: [Size], other: [Size], known: [Bool]) {
  require not is_solvable(one, known), not is_solvable(other, known)
  claim if is_merger(total, one, other) { not is_solvable(total, known) }
}
