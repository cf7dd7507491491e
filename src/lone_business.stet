// What a business that's alone in its cell can work out, since it knows that blank. A business goes
// by the number of its cell.
//
// Start here, since the other code on lone businesses is only there to make these answers fast.
// - This file defines an inside leak, and lists those of a draft or of a table's releases. Approval
//   goes by that list.
// - circles.stet groups the businesses that end up knowing the same, so that the chains of just one
//   in each group have to be followed. This file and the lookout both use it.
// - lookout.stet is for protection, which shows cells one at a time, and has to know whether each
//   would make an inside leak. It keeps up with the businesses, and doesn't list their leaks again.
// - lookout_proofs.stet has the terms and the lemmas that prove the lookout right. None of it runs.
import ./circles { Circles, stand_for }
import ./subtraction { Total, Totals, follows, includes, is_in, is_recoverable, is_settled }

pub data InsideLeak { cell: Size, by: Size }

// The business can work out this confidential cell from `after`, but not from `before`.
pub spec fn is_leak_to(
  business: Int,
  cell: Int,
  totals: [Total],
  before: [Bool],
  after: [Bool],
  confidential: [Bool],
) -> Bool {
  is_in(confidential, cell)
    and follows(totals, after, business, cell)
    and not follows(totals, before, business, cell)
}

pub spec fn is_safe_from(
  businesses: [Size],
  totals: [Total],
  before: [Bool],
  after: [Bool],
  confidential: [Bool],
) -> Bool {
  every business in businesses {
    every cell: Size {
      not is_leak_to(business, cell, totals, before, after, confidential)
    }
  }
}

proof fn alike_leak_alike(one: Size, other: Size, totals: [Total], before: [Bool], after: [Bool]) {
  require circles.are_alike(totals, before, one, other), includes(after, before)
  claim every cell: Int {
    follows(totals, before, one, cell) == follows(totals, before, other, cell)
      and follows(totals, after, one, cell) == follows(totals, after, other, cell)
  }
}

// It's enough to be safe from the leader of each circle.
pub proof fn leaders_are_enough(
  leaders: [Size],
  businesses: [Size],
  totals: [Total],
  before: [Bool],
  after: [Bool],
  confidential: [Bool],
) {
  require stand_for(leaders, businesses, totals, before), includes(after, before)
  claim is_safe_from(leaders, totals, before, after, confidential)
    == is_safe_from(businesses, totals, before, after, confidential)
}

// The list has each cell that leaks to one of the businesses, unless anyone can work it out, and no
// other. It's in order, and names the first business for each.
pub spec fn lists_inside_leaks(
  leaks: [InsideLeak],
  businesses: [Size],
  totals: [Total],
  before: [Bool],
  after: [Bool],
  confidential: [Bool],
) -> Bool {
  (every leak in leaks {
    businesses.has(leak.by)
      and is_leak_to(leak.by, leak.cell, totals, before, after, confidential)
      and not is_recoverable(totals, after, leak.cell)
  })
    and (every business in businesses {
      every cell: Size {
        if is_leak_to(business, cell, totals, before, after, confidential) {
          is_recoverable(totals, after, cell)
            or any leak in leaks { leak.cell == cell and leak.by <= business }
        }
      }
    })
    and every at in 1..leaks.size { leaks[at - 1].cell < leaks[at].cell }
}

// Returns, in order, the confidential cells that one of these businesses can work out from `after`
// but not from `before`, each with the first that can. It leaves out those that anyone can.
pub fn inside_leaks(
  totals: Totals,
  before: [Bool],
  after: [Bool],
  confidential: [Bool],
  businesses: [Size],
) -> List<InsideLeak> {
  proved require businesses.is_sorted(), includes(after, before)
  claim lists_inside_leaks(result, businesses, totals.all, before, after, confidential)

  // What anyone can work out. Following a business's chains adds to these and then puts them back,
  // so they always end up as the settled values below.
  var known_before = totals.recover(before).known, known_after = totals.recover(after).known
  proof subtraction.more_follows_from_more(totals.all, before, known_before)
  proof subtraction.more_follows_from_more(totals.all, known_before, before)
  proof subtraction.more_follows_from_more(totals.all, after, known_after)
  proof subtraction.more_follows_from_more(totals.all, known_after, after)
  spec settled_before = known_before
  spec settled_after = known_after

  var circles_before = Circles(known_before.size)
  var findings = Findings { circles: Circles(known_after.size) }
  for at, business in businesses {
    invariant known_before == settled_before and known_after == settled_after
    invariant circles_before.are_of(totals.all, settled_before)
    invariant findings.are_of(totals.all, settled_after, confidential)
    invariant every leader in circles_before.leaders { businesses[..at].has(leader) }
    invariant every cell, by in findings.first_by {
      businesses[..at].has(by)
        and is_leak_to(by, cell, totals.all, before, after, confidential)
        and not is_in(settled_after, cell)
    }

    invariant every done in businesses[..at] {
      every cell: Size {
        if is_leak_to(done, cell, totals.all, before, after, confidential) {
          is_in(settled_after, cell) or (findings.first_by.get(cell) is some(by) and by <= done)
        }
      }
    }

    match circles_before.add(business, totals, edit known_before) {
      :starts(had) => {
        prove every cell: Size {
          (is_leak_to(business, cell, totals.all, before, after, confidential)
              and not is_in(settled_after, cell))
            == (is_found(business, cell, totals.all, settled_after, confidential)
              and not had.has(cell))
        }

        findings.add(business, Set.of(had), totals, confidential, edit known_after)
      }

      // It was already like its leader, so it has just the same leaks.
      :joins(leader) => {
        proof alike_leak_alike(business, leader, totals.all, settled_before, settled_after)
        prove every cell: Size {
          is_leak_to(business, cell, totals.all, before, after, confidential)
            == is_leak_to(leader, cell, totals.all, before, after, confidential)
        }
      }
    }
  }

  in_order(findings.first_by)
}

fn in_order(first_by: Map<Size, Size>) -> List<InsideLeak> {
  claim every leak in result { first_by.get(leak.cell) == some(leak.by) }
  claim every cell, by in first_by { result.has(InsideLeak { cell, by }) }
  claim every at in 1..result.size { result[at - 1].cell < result[at].cell }

  first_by.map((cell, by) => InsideLeak { cell, by }).sorted_by(leak => leak.cell)
}

// The confidential cells that the businesses so far can work out, but couldn't before.
type Findings {
  circles: Circles,                   // As they are afterward, when more may be alike.
  first_by: Map<Size, Size> = Map(),  // For each cell, the first business to find it.

  // For each leader, the cells that its circle finds, but that all of its members so far had
  // already.
  unclaimed: Map<Size, List<Size>> = Map(),
}

// The business can work out this confidential cell, and other readers can't.
spec fn is_found(
  business: Size,
  cell: Size,
  totals: [Total],
  known: [Bool],
  confidential: [Bool],
) -> Bool {
  is_in(confidential, cell) and follows(totals, known, business, cell) and not is_in(known, cell)
}

// The business finds these cells, and any others that it finds have been noted.
spec fn are_unclaimed(
  cells: [Size],
  business: Size,
  first_by: Map<Size, Size>,
  totals: [Total],
  known: [Bool],
  confidential: [Bool],
) -> Bool {
  every cell: Size {
    if is_found(business, cell, totals, known, confidential) {
      cells.has(cell) or first_by.has(cell)
    } else {
      not cells.has(cell)
    }
  }
}

spec fn Findings.are_of(self, totals: [Total], known: [Bool], confidential: [Bool]) -> Bool {
  @circles.are_of(totals, known) and every leader in @circles.leaders {
    @unclaimed.get(leader) is some(cells)
      and are_unclaimed(cells, leader, @first_by, totals, known, confidential)
  }
}

// Notes each cell that the business is the first to find, apart from those that it had.
fn Findings.add(
  edit self,
  business: Size,
  had: Set<Size>,
  totals: Totals,
  confidential: [Bool],
  edit known: List<Bool>,
) {
  proved require is_settled(totals.all, known), @are_of(totals.all, known, confidential)
  claim known == old known and @are_of(totals.all, known, confidential)
  claim every cell: Size {
    @first_by.get(cell)
      == if is_found(business, cell, totals.all, known, confidential) and not had.has(cell) {
        some((old @first_by).get(cell) else business)
      } else {
        (old @first_by).get(cell)
      }
  }

  (leader, cells) = match @circles.add(business, totals, edit known) {
    :starts(gained) => (business, gained.filter(cell => confidential[cell]))
    :joins(leader) => (leader, copy @unclaimed[leader])
  }

  prove every cell: Size {
    follows(totals.all, known, business, cell) == follows(totals.all, known, leader, cell)
  }

  prove are_unclaimed(cells, leader, @first_by, totals.all, known, confidential)
  note_first(business, cells.filter(cell => not had.has(cell)), edit @first_by)
  left = cells.filter(cell => had.has(cell))
  prove are_unclaimed(left, leader, @first_by, totals.all, known, confidential)
  @unclaimed[leader] = left
}

fn note_first(business: Size, cells: [Size], edit first_by: Map<Size, Size>) {
  claim every cell: Size {
    first_by.get(cell)
      == if cells.has(cell) {
        some((old first_by).get(cell) else business)
      } else {
        (old first_by).get(cell)
      }
  }

  for cell in cells {
    if not first_by.has(cell) { first_by[cell] = business }
  }
}
