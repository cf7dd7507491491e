// Why it's enough for a lone business to watch a few cells.
part of lookout

spec fn has_same_cells(one: [Total], other: [Total]) -> Bool {
  one.size == other.size and every at in 0..one.size {
    every cell: Size { one[at].has(cell) == other[at].has(cell) }
  }
}

spec fn knows(business: Size, cell: Size, known: [Bool], gains: Set<Gain>) -> Bool {
  is_in(known, cell) or gains.has(Gain { business, cell })
}

// The business is taken to know just what it can work out.
spec fn has_all_gains(business: Size, totals: [Total], known: [Bool], gains: Set<Gain>) -> Bool {
  every cell: Size {
    knows(business, cell, known, gains) == follows(totals, known, business, cell)
  }
}

spec fn watches(stake: Stake, cell: Size, watchers: [List<Stake>]) -> Bool {
  cell < watchers.size and watchers[cell].has(stake)
}

// The business has gained none of the total, or it knows all of it, or it watches two of its cells
// that are hidden from it.
spec fn is_held(
  stake: Stake,
  totals: [Total],
  known: [Bool],
  gains: Set<Gain>,
  watchers: [List<Stake>],
) -> Bool {
  if stake.total >= totals.size { return true }

  (business, total) = (stake.business, totals[stake.total])
  (every cell in total { not gains.has(Gain { business, cell }) })
    or (every cell in total { knows(business, cell, known, gains) })
    or any one in total {
      any other in total {
        one != other
          and watches(stake, one, watchers)
          and watches(stake, other, watchers)
          and not knows(business, one, known, gains)
          and not knows(business, other, known, gains)
      }
    }
}
