// Why it's enough for a lone business to watch a few cells.
part of lookout

spec fn has_same_cells(one: [Total], other: [Total]) -> Bool {
  one.size == other.size and every at in 0..one.size {
    every cell: Size { one[at].has(cell) == other[at].has(cell) }
  }
}

// The business knows no more of the total than anyone does, or it knows all of it, or two of these
// cells are in it and hidden from the business.
spec fn is_held(
  total: [Size],
  cells: [Size],
  business: Size,
  totals: [Total],
  known: [Bool],
) -> Bool {
  (every cell in total { follows(totals, known, business, cell) == is_in(known, cell) })
    or (every cell in total { follows(totals, known, business, cell) })
    or any one in total {
      any other in total {
        one != other
          and cells.has(one)
          and cells.has(other)
          and not follows(totals, known, business, one)
          and not follows(totals, known, business, other)
      }
    }
}

spec fn watches(business: Size, cell: Size, watchers: [List<Size>]) -> Bool {
  cell < watchers.size and watchers[cell].has(business)
}

// Some cells that the business watches hold every total.
spec fn is_watching(
  business: Size,
  watchers: [List<Size>],
  totals: [Total],
  known: [Bool],
) -> Bool {
  business < known.size and any cells: List<Size> {
    (every cell in cells { watches(business, cell, watchers) })
      and every at in 0..totals.size { is_held(totals[at], cells, business, totals, known) }
  }
}

// The business now watches these cells too, and nothing else has changed.
spec fn is_added(business: Size, cells: [Size], before: [List<Size>], after: [List<Size>]) -> Bool {
  after.size == before.size and every cell: Size {
    every other: Size {
      watches(other, cell, after)
        == (watches(other, cell, before) or (other == business and cells.has(cell)))
    }
  }
}

// No total has just one cell that the business can't work out, so if there aren't two, it has all.
proof fn two_hold(at: Size, hidden: [Size], business: Size, totals: [Total], known: [Bool]) {
  require at < totals.size
  require every cell in hidden {
    totals[at].has(cell) and not follows(totals, known, business, cell)
  }

  require (hidden.size == 2 and hidden[0] != hidden[1])
    or (hidden.size <= 1
      and every cell in totals[at] { follows(totals, known, business, cell) or hidden.has(cell) })
  claim is_held(totals[at], hidden, business, totals, known)
}

// If none of the cells that it watches has become known, the business has only what it had before
// and what anyone now has.
proof fn learns_nothing_more(
  business: Size,
  watchers: [List<Size>],
  totals: Totals,
  before: [Bool],
  after: [Bool],
) {
  require is_watching(business, watchers, totals.all, before)
  require is_outcome(totals.all, before, after), after.size == before.size
  require every cell: Size {
    if watches(business, cell, watchers) { is_in(after, cell) == is_in(before, cell) }
  }

  claim every cell: Size {
    follows(totals.all, after, business, cell)
      == (is_in(after, cell) or follows(totals.all, before, business, cell))
  }

  claim is_watching(business, watchers, totals.all, after)

  both = range_list(0, max(after.size, totals.by_cell.size))
    .map(cell => is_in(after, cell) or follows(totals.all, before, business, cell))
  prove every at in 0..totals.all.size {
    every cell in totals.all[at] { not is_sole_unknown(totals.all[at], both, cell) }
  } by {
    prove not is_sole_unknown(totals.all[at], after, cell)
  }

  // So the business gains only what everyone does.
  prove every cell: Size {
    follows(totals.all, after, business, cell)
      == (is_in(after, cell) or follows(totals.all, before, business, cell))
  }

  // The cells that it watches are still hidden, so they hold the same totals shut.
  prove every cells: List<Size> {
    if every cell in cells { watches(business, cell, watchers) } {
      every at in 0..totals.all.size {
        if is_held(totals.all[at], cells, business, totals.all, before) {
          is_held(totals.all[at], cells, business, totals.all, after)
        }
      }
    }
  }
}
