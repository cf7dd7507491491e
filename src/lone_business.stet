// What a business that's alone in its cell can work out, since it knows that blank. A business goes
// by the number of its cell.
import ./subtraction { Totals }

pub data InsideLeak { cell: Size, by: Size }

// Returns, in order, the confidential cells that one of these businesses can work out from `after`
// but not from `before`, each with the first that can. It leaves out those that anyone can.
pub fn inside_leaks(
  totals: Totals,
  before: [Bool],
  after: [Bool],
  confidential: [Bool],
  businesses: [Size],
) -> List<InsideLeak> {
  var earlier = totals.recover(before).known, later = totals.recover(after).known
  var first_by = Map<Size, Size>()
  for business in businesses {
    for cell in leaks_to(business, totals, edit earlier, edit later, confidential) {
      if not first_by.has(cell) { first_by[cell] = business }
    }
  }

  first_by.map((cell, by) => InsideLeak { cell, by }).sorted_by(leak => leak.cell)
}

// The same for one business. Both sets have all that anyone can work out, and are left as they are.
pub fn leaks_to(
  business: Size,
  totals: Totals,
  edit earlier: List<Bool>,
  edit later: List<Bool>,
  confidential: [Bool],
) -> List<Size> {
  had = Set.of(totals.gained_from(business, edit earlier))
  totals.gained_from(business, edit later).filter(cell => confidential[cell] and not had.has(cell))
}
