// What a business that's alone in its cell can work out, since it knows that blank. A business goes
// by the number of its cell.
import ./circles { Circles }
import ./subtraction { Total, Totals, follows, is_in, is_recoverable, is_settled }

pub data InsideLeak { cell: Size, by: Size }

// The business can work out this confidential cell from `after`, but not from `before`.
pub spec fn is_leak_to(
  business: Int,
  cell: Int,
  totals: [Total],
  before: [Bool],
  after: [Bool],
  confidential: [Bool],
) -> Bool {
  is_in(confidential, cell)
    and follows(totals, after, business, cell)
    and not follows(totals, before, business, cell)
}

pub spec fn is_safe_from(
  businesses: [Size],
  totals: [Total],
  before: [Bool],
  after: [Bool],
  confidential: [Bool],
) -> Bool {
  every business in businesses {
    every cell: Size {
      not is_leak_to(business, cell, totals, before, after, confidential)
    }
  }
}

// The list has each cell that leaks to one of the businesses, unless anyone can work it out, and no
// other. It's in order, and names the first business for each.
pub spec fn lists_inside_leaks(
  leaks: [InsideLeak],
  businesses: [Size],
  totals: [Total],
  before: [Bool],
  after: [Bool],
  confidential: [Bool],
) -> Bool {
  (every leak in leaks {
    businesses.has(leak.by)
      and is_leak_to(leak.by, leak.cell, totals, before, after, confidential)
      and not is_recoverable(totals, after, leak.cell)
  })
    and (every business in businesses {
      every cell: Size {
        if is_leak_to(business, cell, totals, before, after, confidential) {
          is_recoverable(totals, after, cell)
            or any leak in leaks { leak.cell == cell and leak.by <= business }
        }
      }
    })
    and every at in 1..leaks.size { leaks[at - 1].cell < leaks[at].cell }
}

// Returns, in order, the confidential cells that one of these businesses can work out from `after`
// but not from `before`, each with the first that can. It leaves out those that anyone can.
pub fn inside_leaks(
  totals: Totals,
  before: [Bool],
  after: [Bool],
  confidential: [Bool],
  businesses: [Size],
) -> List<InsideLeak> {
  proved require businesses.is_sorted(), subtraction.includes(after, before)
  claim lists_inside_leaks(result, businesses, totals.all, before, after, confidential)

  var earlier = totals.recover(before).known, later = totals.recover(after).known
  proof subtraction.more_follows_from_more(totals.all, before, earlier)
  proof subtraction.more_follows_from_more(totals.all, earlier, before)
  proof subtraction.more_follows_from_more(totals.all, after, later)
  proof subtraction.more_follows_from_more(totals.all, later, after)
  spec first_earlier = earlier
  spec first_later = later

  var earlier_circles = Circles(earlier.size), later_circles = Circles(later.size)
  var first_by = Map<Size, Size>()

  // For each of the later circles, the confidential cells that it gains, but that all of its
  // members so far had already.
  var unclaimed = Map<Size, List<Size>>()
  for business in businesses {
    // One that was already like an earlier business has just the same leaks.
    :starts(had_list) = earlier_circles.add(business, totals, edit earlier) else continue
    (first, cells) = match later_circles.add(business, totals, edit later) {
      :starts(gained) => (business, gained.filter(cell => confidential[cell]))
      :joins(first) => (first, copy unclaimed[first])
    }

    had = Set.of(had_list)
    note_first(business, cells.filter(cell => not had.has(cell)), edit first_by)
    unclaimed[first] = cells.filter(cell => had.has(cell))
  }

  first_by.map((cell, by) => InsideLeak { cell, by }).sorted_by(leak => leak.cell)
}

fn note_first(business: Size, cells: [Size], edit first_by: Map<Size, Size>) {
  claim every cell: Size {
    first_by.get(cell)
      == if cells.has(cell) {
        some((old first_by).get(cell) else business)
      } else {
        (old first_by).get(cell)
      }
  }

  for cell in cells {
    if not first_by.has(cell) { first_by[cell] = business }
  }
}
