// Why it's enough for a lone business to watch a few cells.
part of lookout

spec fn has_same_cells(one: [Total], other: [Total]) -> Bool {
  one.size == other.size and every at in 0..one.size {
    every cell: Size { one[at].has(cell) == other[at].has(cell) }
  }
}

spec fn knows(business: Size, cell: Size, known: [Bool], gains: Set<Gain>) -> Bool {
  is_in(known, cell) or gains.has(Gain { business, cell })
}

// The business is taken to know just what it can work out.
spec fn has_all_gains(business: Size, totals: [Total], known: [Bool], gains: Set<Gain>) -> Bool {
  business < known.size and every cell: Size {
    knows(business, cell, known, gains) == follows(totals, known, business, cell)
  }
}

spec fn watches(stake: Stake, cell: Size, watchers: [List<Stake>]) -> Bool {
  cell < watchers.size and watchers[cell].has(stake)
}

// The business has gained none of the total, or it knows all of it, or it watches two of its cells
// that are hidden from it.
spec fn is_held(
  stake: Stake,
  totals: [Total],
  known: [Bool],
  gains: Set<Gain>,
  watchers: [List<Stake>],
) -> Bool {
  if stake.total >= totals.size { return true }

  (business, total) = (stake.business, totals[stake.total])
  (every cell in total { not gains.has(Gain { business, cell }) })
    or (every cell in total { knows(business, cell, known, gains) })
    or any one in total {
      any other in total {
        one != other
          and watches(stake, one, watchers)
          and watches(stake, other, watchers)
          and not knows(business, one, known, gains)
          and not knows(business, other, known, gains)
      }
    }
}

// It can work out all that it's taken to have gained.
spec fn has_true_gains(business: Size, totals: [Total], known: [Bool], gains: Set<Gain>) -> Bool {
  every cell: Size {
    if gains.has(Gain { business, cell }) { follows(totals, known, business, cell) }
  }
}

spec fn is_added(added: [Gain], before: Set<Gain>, after: Set<Gain>) -> Bool {
  every gain: Gain { after.has(gain) == (before.has(gain) or added.has(gain)) }
}

// This is the only cell of the total that's hidden from the business.
spec fn is_last(
  stake: Stake,
  cell: Size,
  totals: [Total],
  known: [Bool],
  gains: Set<Gain>,
) -> Bool {
  stake.total < totals.size
    and totals[stake.total].has(cell)
    and not knows(stake.business, cell, known, gains)
    and every other in totals[stake.total] {
      other == cell or knows(stake.business, other, known, gains)
    }
}

// The business can't solve the total.
spec fn is_stuck(stake: Stake, totals: [Total], known: [Bool], gains: Set<Gain>) -> Bool {
  every cell: Size { not is_last(stake, cell, totals, known, gains) }
}

proof fn last_cell_follows(
  stake: Stake,
  cell: Size,
  totals: [Total],
  known: [Bool],
  gains: Set<Gain>,
) {
  require has_true_gains(stake.business, totals, known, gains),
    is_last(stake, cell, totals, known, gains)
  claim follows(totals, known, stake.business, cell)
}

proof fn all_is_stuck(stake: Stake, totals: [Total], known: [Bool], gains: Set<Gain>) {
  require has_all_gains(stake.business, totals, known, gains)
  claim is_stuck(stake, totals, known, gains)
}

// A business that can't solve any total has all that it will ever get.
proof fn stuck_has_all(business: Size, totals: Totals, known: [Bool], gains: Set<Gain>) {
  require business < known.size, knows(business, business, known, gains)
  require has_true_gains(business, totals.all, known, gains)
  require every total in 0..totals.all.size {
    is_stuck(Stake { business, total }, totals.all, known, gains)
  }

  claim has_all_gains(business, totals.all, known, gains)

  end = range_list(0, max(known.size, totals.by_cell.size))
    .map(cell => knows(business, cell, known, gains))
  prove every total in 0..totals.all.size {
    every cell in totals.all[total] { not is_sole_unknown(totals.all[total], end, cell) }
  }
}

// The lookout is up to date with this business.
spec fn is_followed(
  business: Size,
  totals: [Total],
  known: [Bool],
  gains: Set<Gain>,
  watchers: [List<Stake>],
) -> Bool {
  has_all_gains(business, totals, known, gains) and every total: Size {
    is_held(Stake { business, total }, totals, known, gains, watchers)
  }
}

// The business has its own cell and only what follows from it, and all its other totals are held.
spec fn is_held_but_for(
  stakes: [Stake],
  business: Size,
  totals: [Total],
  known: [Bool],
  gains: Set<Gain>,
  watchers: [List<Stake>],
) -> Bool {
  business < known.size
    and knows(business, business, known, gains)
    and has_true_gains(business, totals, known, gains)
    and every total: Size {
      stakes.has(Stake { business, total })
        or is_held(Stake { business, total }, totals, known, gains, watchers)
    }
}

spec fn is_learned(learned: [Size], before: [Bool], after: [Bool]) -> Bool {
  after.size == before.size
    and every cell in 0..after.size { after[cell] == (before[cell] or learned.has(cell)) }
}

spec fn has_stakes_from(gains: [Gain], stakes: [Stake], totals: [Total]) -> Bool {
  every gain in gains {
    every total in 0..totals.size {
      if totals[total].has(gain.cell) { stakes.has(Stake { business: gain.business, total }) }
    }
  }
}

// A total that isn't woken still has both of its watched cells hidden.
proof fn others_stay_held(
  business: Size,
  learned: [Size],
  woken: [Stake],
  totals: [Total],
  before: [Bool],
  after: [Bool],
  gains: Set<Gain>,
  watchers: [List<Stake>],
) {
  require is_followed(business, totals, before, gains, watchers), is_learned(learned, before, after)
  require every cell in learned {
    every stake: Stake {
      if watches(stake, cell, watchers) { woken.has(stake) }
    }
  }

  claim is_held_but_for(woken, business, totals, after, gains, watchers)
}

proof fn same_gains(
  business: Size,
  totals: [Total],
  known: [Bool],
  one: Set<Gain>,
  other: Set<Gain>,
  watchers: [List<Stake>],
) {
  require is_followed(business, totals, known, one, watchers), is_added([], one, other)
  claim is_followed(business, totals, known, other, watchers)
}

// Once the business can't solve any total that was woken or has changed, it can't solve any.
proof fn has_caught_up(
  business: Size,
  woken: [Stake],
  changed: [Stake],
  added: [Gain],
  totals: Totals,
  known: [Bool],
  before: Set<Gain>,
  after: Set<Gain>,
  watchers: [List<Stake>],
) {
  require is_settled(totals.all, known),
    is_held_but_for(woken, business, totals.all, known, before, watchers)
  require is_added(added, before, after),
    every gain in added { follows(totals.all, known, gain.business, gain.cell) }
  require every stake in woken { changed.has(stake) }, has_stakes_from(added, changed, totals.all)
  require every stake: Stake {
    if woken.has(stake) or is_stuck(stake, totals.all, known, before) {
      is_stuck(stake, totals.all, known, after)
    }
  }

  claim has_all_gains(business, totals.all, known, after)
  claim is_held_but_for(changed, business, totals.all, known, after, watchers)

  // The others were held, and a total that's held never has just one hidden cell.
  prove every total in 0..totals.all.size {
    woken.has(Stake { business, total })
      or is_stuck(Stake { business, total }, totals.all, known, before)
  }

  stuck_has_all(business, totals, known, after)
}
