// Lone businesses that can each work out the other's cell end up knowing exactly the same. They
// form a *circle*, and only its first business has to be followed to the end of its chains. In a
// sparse table, thousands may be in one circle, whose chains run through most of the blanks.
import ./subtraction { Total, Totals, follows, is_in, is_outcome, is_settled }

// A reader who starts with `known` can't end up with one of these cells but not the other.
pub spec fn are_alike(totals: [Total], known: [Bool], one: Int, other: Int) -> Bool {
  every end: List<Bool> {
    if is_outcome(totals, known, end) { is_in(end, one) == is_in(end, other) }
  }
}

// These are some of the businesses, and each of the others is like one of them.
pub spec fn stand_for(firsts: [Size], businesses: [Size], totals: [Total], known: [Bool]) -> Bool {
  (every first in firsts { businesses.has(first) }) and every business in businesses {
    any first in firsts { are_alike(totals, known, business, first) }
  }
}

// A circle, by its first business, and the number of cells that it gains.
data Reach { first: Size, size: Size }

// The circles of the businesses that have been added so far. Both lists have an item for each cell.
pub type Circles {
  first_of: List<Size?>,    // The circle of the cell's own business.
  narrowest: List<Reach?>,  // Of the circles that gain the cell, the one that gains least.
}

pub fn Circles.new(cell_count: Size) -> Circles {
  Circles { first_of: List.filled(cell_count, none), narrowest: List.filled(cell_count, none) }
}

// A business joins the circle of an earlier one, or else starts its own, which gains these cells.
pub type Added = joins(Size) | starts(List<Size>)

// `known` has all that anyone can work out. It's the same at each call, and is left as it is.
pub fn Circles.add(edit self, business: Size, totals: Totals, edit known: List<Bool>) -> Added {
  // Any circle that gains the business's cell gains all that its own does, so only the narrowest
  // can be its own. It is, as soon as the business finds the cell of any of its members.
  likely = @narrowest[business]?.first
  gained = totals.gained_from(business, edit known, cell => {
    likely is not none and @first_of[cell] == likely
  }) else {
    @first_of[business] = likely
    return :joins(likely else panic("it found a member"))
  }

  @first_of[business] = business
  reach = Reach { first: business, size: gained.size }
  for cell in gained {
    if @narrowest[cell] is some(other) and other.size <= reach.size { continue }
    @narrowest[cell] = reach
  }

  :starts(gained)
}
