// Chooses the extra cells to blank. It starts with every candidate blank, and shows each in turn
// unless that would let a confidential figure be worked out. So a figure is never blanked where
// blanking only later candidates would have done.
import ./lone_business { is_safe_from }
import ./lookout { Lookout }
import ./subtraction { Totals, includes, is_in, is_outcome, is_safe, overlaps }

// Returns the candidates that have to be blank, or none if `known` leaks even with all of them
// blank. List first the ones that are most worth showing. `businesses` has the lone businesses that
// mustn't be able to work out a confidential figure that they can't from `known`.
pub fn choose_blanks(
  totals: Totals,
  known: [Bool],
  confidential: [Bool],
  candidates: [Size],
  businesses: [Size],
) -> List<Size>? {
  require known.size == confidential.size
  claim (result is not none) == is_safe(totals.all, known, confidential)

  // Only candidates are blanked, and never one that's already known.
  claim if result is some(blanks) {
    every blank in blanks { candidates.has(blank) and not is_in(known, blank) }
  }

  // It's safe to show all the others.
  claim if result is some(blanks) {
    every public: List<Bool> {
      if is_shown_without(public, known, candidates, blanks) {
        is_safe(totals.all, public, confidential)
          and is_safe_from(businesses, totals.all, known, public, confidential)
      }
    }
  }

  // Every blank is needed: a reader who also had that one would end up with a confidential figure,
  // or one of the businesses would.
  claim if result is some(blanks) {
    every end: List<Bool> {
      if is_careful_outcome(totals, known, confidential, candidates, blanks, businesses, end) {
        every blank in blanks { not is_in(end, blank) }
      }
    }
  }

  var worked_out = totals.recover(known).known
  if any cell in 0..known.size { worked_out[cell] and confidential[cell] } { return none }

  proof subtraction.more_follows_from_more(totals.all, known, worked_out)
  proof subtraction.more_follows_from_more(totals.all, worked_out, known)
  spec settled_before = worked_out

  var lookout = Lookout(businesses, totals, candidates, edit worked_out)
  spec leaders = lookout.leaders

  // A blank is as secret as what it protects, which lets later tries stop when they reach one.
  var secret = copy confidential, blanks = List<Size>()
  for at, cell in candidates {
    invariant is_outcome(totals.all, known, worked_out) and not overlaps(worked_out, secret)
    invariant includes(secret, confidential)
    invariant every blank in blanks { candidates.has(blank) and is_in(secret, blank) }
    invariant every done in candidates[..at] { is_in(worked_out, done) or blanks.has(done) }
    invariant every end: List<Bool> {
      if is_careful_outcome(
        totals,
        known,
        confidential,
        candidates[..at],
        blanks,
        businesses,
        end,
      ) {
        includes(end, worked_out) and not overlaps(end, secret)
      }
    }

    // The lookout keeps up with what's shown, and none of that has made an inside leak.
    invariant lookout.is_ready(totals.all, worked_out)
    invariant is_safe_from(leaders, totals.all, settled_before, worked_out, confidential)

    proof subtraction.more_follows_from_more(totals.all, worked_out, settled_before)
    if not lookout.try_to_show(cell, totals, confidential, secret, edit worked_out) {
      secret[cell] = true
      blanks.push(cell)
    }
  }

  proof lone_business.leaders_are_enough(
    leaders, businesses, totals.all, settled_before, worked_out, confidential,
  )
  prove every public: List<Bool> {
    if is_shown_without(public, known, candidates, blanks) {
      is_safe(totals.all, public, confidential)
        and is_safe_from(businesses, totals.all, known, public, confidential)
    }
  } by {
    subtraction.more_follows_from_more(totals.all, worked_out, public)
    subtraction.settled_is_final(totals.all, public, worked_out)
  }

  blanks
}

// `public` has nothing but what was known, and the candidates that aren't blank.
pub spec fn is_shown_without(
  public: [Bool],
  known: [Bool],
  candidates: [Size],
  blanks: [Size],
) -> Bool {
  every cell in 0..public.size {
    if public[cell] {
      is_in(known, cell) or (candidates.has(cell) and not blanks.has(cell))
    }
  }
}

// A reader who has every candidate that isn't blank ends up with this, and nothing confidential.
// Nor does it give any of the businesses more that's confidential.
spec fn is_careful_outcome(
  totals: Totals,
  known: [Bool],
  confidential: [Bool],
  candidates: [Size],
  blanks: [Size],
  businesses: [Size],
  end: [Bool],
) -> Bool {
  is_outcome(totals.all, known, end)
    and not overlaps(end, confidential)
    and is_safe_from(businesses, totals.all, known, end, confidential)
    and every cell in candidates { blanks.has(cell) or is_in(end, cell) }
}
