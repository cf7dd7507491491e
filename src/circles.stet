// Lone businesses that can each work out the other's cell end up knowing exactly the same. They
// form a *circle*. The first of them to be added is its *leader*, and only the leader's chains have
// to be followed to the end. In a sparse table, thousands may be in one circle, whose chains run
// through most of the blanks.
import ./subtraction { Total, Totals, follows, is_gained_from, is_in, is_outcome, is_settled }

// A reader who starts with `known` can't end up with one of these cells but not the other.
pub spec fn are_alike(totals: [Total], known: [Bool], one: Int, other: Int) -> Bool {
  every end: List<Bool> {
    if is_outcome(totals, known, end) { is_in(end, one) == is_in(end, other) }
  }
}

// These are some of the businesses, and each of the others is like one of them.
pub spec fn stand_for(leaders: [Size], businesses: [Size], totals: [Total], known: [Bool]) -> Bool {
  (every leader in leaders { businesses.has(leader) }) and every business in businesses {
    any leader in leaders { are_alike(totals, known, business, leader) }
  }
}

// A circle, by its leader, and the number of cells that it gains.
data Reach { leader: Size, size: Size }

// The circles of the businesses that have been added so far.
pub type Circles {
  pub readonly leaders: List<Size>,
  leader_of: List<Size?>,   // For each business's cell, the leader of its circle.
  narrowest: List<Reach?>,  // For each cell, the circle that gains least, of those that gain it.
}

pub fn Circles.new(cell_count: Size) -> Circles {
  Circles {
    leaders: [],
    leader_of: List.filled(cell_count, none),
    narrowest: List.filled(cell_count, none),
  }
}

// These are circles of businesses that all have `known`.
pub spec fn Circles.are_of(self, totals: [Total], known: [Bool]) -> Bool {
  (every cell, circle in @leader_of {
    if circle is some(leader) {
      @leaders.has(leader) and follows(totals, known, cell, leader)
    }
  })
    and every cell, circle in @narrowest {
      if circle is some(reach) { follows(totals, known, reach.leader, cell) }
    }
}

// A business joins the circle of an earlier one, or else starts its own, which gains these cells.
pub type Added = joins(Size) | starts(List<Size>)

// `known` has all that anyone can work out, and is left as it is.
pub fn Circles.add(edit self, business: Size, totals: Totals, edit known: List<Bool>) -> Added {
  proved require is_settled(totals.all, known), @are_of(totals.all, known)
  claim known == old known and @are_of(totals.all, known)
  claim match result {
    :joins(leader) => @leaders == old @leaders
      and @leaders.has(leader)
      and are_alike(totals.all, known, business, leader)
    :starts(gained) =>
      @leaders == old @leaders + [business] and is_gained_from(business, gained, totals.all, known)
  }

  // Any circle that gains the business's cell gains all that its own does, so only the narrowest
  // can be its own. It is, as soon as the business finds the cell of any of its members.
  likely = @narrowest[business]?.leader
  gained = totals.gained_from(business, edit known, cell => {
    likely is not none and @leader_of[cell] == likely
  }) else {
    @leader_of[business] = likely
    return :joins(likely else panic("it found a member"))
  }

  @leaders.push(business)
  @leader_of[business] = business
  @note_reach(business, gained)
  :starts(gained)
}

fn Circles.note_reach(edit self, leader: Size, gained: [Size]) {
  claim identical(self, Circles { ..old self, narrowest: @narrowest })
  claim @narrowest.size == old @narrowest.size and every cell, circle in @narrowest {
    circle == (old @narrowest)[cell]
      or (gained.has(cell) and circle is some(reach) and reach.leader == leader)
  }

  for cell in gained {
    if @narrowest[cell] is some(other) and other.size <= gained.size { continue }
    @narrowest[cell] = Reach { leader, size: gained.size }
  }
}
