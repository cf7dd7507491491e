// Why it's enough for a lone business to watch a few cells. None of this runs.
part of lookout

spec fn has_same_cells(one: [Total], other: [Total]) -> Bool {
  one.size == other.size and every at in 0..one.size {
    every cell: Size { one[at].has(cell) == other[at].has(cell) }
  }
}

spec fn knows(business: Size, cell: Size, known: [Bool], gains: Set<Gain>) -> Bool {
  is_in(known, cell) or gains.has(Gain { business, cell })
}

// The business is taken to know just what it can work out.
spec fn has_all_gains(business: Size, totals: [Total], known: [Bool], gains: Set<Gain>) -> Bool {
  business < known.size and every cell: Size {
    knows(business, cell, known, gains) == follows(totals, known, business, cell)
  }
}

spec fn is_woken_by(watch: Watch, cell: Size, watchers: [List<Watch>]) -> Bool {
  cell < watchers.size and watchers[cell].has(watch)
}

// The total can't give the business anything new without waking the watch. The business has gained
// none of it, or knows all of it, or the watch is set on two cells that are hidden from the
// business.
spec fn can_sleep(
  watch: Watch,
  totals: [Total],
  known: [Bool],
  gains: Set<Gain>,
  watchers: [List<Watch>],
) -> Bool {
  if watch.total >= totals.size { return true }

  (business, total) = (watch.business, totals[watch.total])
  (every cell in total { not gains.has(Gain { business, cell }) })
    or (every cell in total { knows(business, cell, known, gains) })
    or any one in total {
      any other in total {
        one != other
          and is_woken_by(watch, one, watchers)
          and is_woken_by(watch, other, watchers)
          and not knows(business, one, known, gains)
          and not knows(business, other, known, gains)
      }
    }
}

// It can work out all that it's taken to have gained.
spec fn has_true_gains(business: Size, totals: [Total], known: [Bool], gains: Set<Gain>) -> Bool {
  every cell: Size {
    if gains.has(Gain { business, cell }) { follows(totals, known, business, cell) }
  }
}

spec fn is_added(added: [Gain], before: Set<Gain>, after: Set<Gain>) -> Bool {
  every gain: Gain { after.has(gain) == (before.has(gain) or added.has(gain)) }
}

// This is the only cell of the total that's hidden from the business.
spec fn is_last(
  watch: Watch,
  cell: Size,
  totals: [Total],
  known: [Bool],
  gains: Set<Gain>,
) -> Bool {
  watch.total < totals.size
    and totals[watch.total].has(cell)
    and not knows(watch.business, cell, known, gains)
    and every other in totals[watch.total] {
      other == cell or knows(watch.business, other, known, gains)
    }
}

// The business can't solve the total.
spec fn is_stuck(watch: Watch, totals: [Total], known: [Bool], gains: Set<Gain>) -> Bool {
  every cell: Size { not is_last(watch, cell, totals, known, gains) }
}

proof fn last_cell_follows(
  watch: Watch,
  cell: Size,
  totals: [Total],
  known: [Bool],
  gains: Set<Gain>,
) {
  require has_true_gains(watch.business, totals, known, gains),
    is_last(watch, cell, totals, known, gains)
  claim follows(totals, known, watch.business, cell)
}

proof fn all_is_stuck(watch: Watch, totals: [Total], known: [Bool], gains: Set<Gain>) {
  require has_all_gains(watch.business, totals, known, gains)
  claim is_stuck(watch, totals, known, gains)
}

// A business that can't solve any total has all that it will ever get.
proof fn stuck_has_all(business: Size, totals: Totals, known: [Bool], gains: Set<Gain>) {
  require business < known.size, knows(business, business, known, gains)
  require has_true_gains(business, totals.all, known, gains)
  require every total in 0..totals.all.size {
    is_stuck(Watch { business, total }, totals.all, known, gains)
  }

  claim has_all_gains(business, totals.all, known, gains)

  end = range_list(0, max(known.size, totals.by_cell.size))
    .map(cell => knows(business, cell, known, gains))
  prove every total in 0..totals.all.size {
    every cell in totals.all[total] { not is_sole_unknown(totals.all[total], end, cell) }
  }
}

// The lookout has all that this business can work out, and all of its watches can sleep.
spec fn is_up_to_date(
  business: Size,
  totals: [Total],
  known: [Bool],
  gains: Set<Gain>,
  watchers: [List<Watch>],
) -> Bool {
  has_all_gains(business, totals, known, gains) and every total: Size {
    can_sleep(Watch { business, total }, totals, known, gains, watchers)
  }
}

// These watches may have more to give. The business has its own cell and only what follows from it,
// and all of its other watches can sleep.
spec fn is_up_to_date_except(
  watches: [Watch],
  business: Size,
  totals: [Total],
  known: [Bool],
  gains: Set<Gain>,
  watchers: [List<Watch>],
) -> Bool {
  business < known.size
    and knows(business, business, known, gains)
    and has_true_gains(business, totals, known, gains)
    and every total: Size {
      watches.has(Watch { business, total })
        or can_sleep(Watch { business, total }, totals, known, gains, watchers)
    }
}

spec fn is_learned(learned: [Size], before: [Bool], after: [Bool]) -> Bool {
  after.size == before.size
    and every cell in 0..after.size { after[cell] == (before[cell] or learned.has(cell)) }
}

spec fn has_watches_for(gains: [Gain], watches: [Watch], totals: [Total]) -> Bool {
  every gain in gains {
    every total in 0..totals.size {
      if totals[total].has(gain.cell) { watches.has(Watch { business: gain.business, total }) }
    }
  }
}

// A watch that isn't woken still has both of its cells hidden.
proof fn others_stay_asleep(
  business: Size,
  learned: [Size],
  woken: [Watch],
  totals: [Total],
  before: [Bool],
  after: [Bool],
  gains: Set<Gain>,
  watchers: [List<Watch>],
) {
  require is_up_to_date(business, totals, before, gains, watchers),
    is_learned(learned, before, after)
  require every cell in learned {
    every watch: Watch {
      if is_woken_by(watch, cell, watchers) { woken.has(watch) }
    }
  }

  claim is_up_to_date_except(woken, business, totals, after, gains, watchers)
}

proof fn same_gains(
  business: Size,
  totals: [Total],
  known: [Bool],
  one: Set<Gain>,
  other: Set<Gain>,
  watchers: [List<Watch>],
) {
  require is_up_to_date(business, totals, known, one, watchers), is_added([], one, other)
  claim is_up_to_date(business, totals, known, other, watchers)
}

// Once the business can't solve any total that was woken or has changed, it can't solve any.
proof fn has_caught_up(
  business: Size,
  woken: [Watch],
  changed: [Watch],
  added: [Gain],
  totals: Totals,
  known: [Bool],
  before: Set<Gain>,
  after: Set<Gain>,
  watchers: [List<Watch>],
) {
  require is_settled(totals.all, known),
    is_up_to_date_except(woken, business, totals.all, known, before, watchers)
  require is_added(added, before, after),
    every gain in added { follows(totals.all, known, gain.business, gain.cell) }
  require every watch in woken { changed.has(watch) }, has_watches_for(added, changed, totals.all)
  require every watch: Watch {
    if woken.has(watch) or is_stuck(watch, totals.all, known, before) {
      is_stuck(watch, totals.all, known, after)
    }
  }

  claim has_all_gains(business, totals.all, known, after)
  claim is_up_to_date_except(changed, business, totals.all, known, after, watchers)

  // The other watches could sleep, so none of their totals has just one hidden cell.
  prove every total in 0..totals.all.size {
    woken.has(Watch { business, total })
      or is_stuck(Watch { business, total }, totals.all, known, before)
  }

  stuck_has_all(business, totals, known, after)
}
