// Shows how a reader would work out a figure, one total at a time.
import json { Json }
import ./classification { Code }
import ./grid { Grid, is_named }
import ./proposal { Proposal }
import ./subtraction { Step, Totals, finds, follows, is_chain, is_in, is_recoverable }

// Where the reader got a figure.
pub type Source = this_draft | earlier_release | no_businesses | own_figure | earlier_step

pub data Term {
  region: Code,
  industry: Code,
  value: Int,
  source: Source,
  release: Int? = none,  // For `earlier_release`, its id.
  step: Int? = none,     // For `earlier_step`, its number.
}

// `subtract` takes the other terms from the first.
pub type Operation = add | subtract

pub data Working {
  step: Int,
  region: Code,
  industry: Code,
  value: Int,
  operation: Operation,
  terms: List<Term>,
  text: Text,
}

pub Working is Json

// Returns the steps that end in this cell, or none unless it's hidden and can be worked out. `by`
// is the cell of the lone business that takes the steps, or none for any reader.
pub fn explain(draft: Proposal, cell: Size, by: Size? = none) -> List<Working>? {
  claim (result is not none)
    == (is_recoverable(draft.table.totals.all, draft.known_to(by), cell)
      and not is_in(draft.known_to(by), cell))
  claim if result is some(workings) {
    any chain: List<Step> {
      is_chain(draft.table.totals.all, draft.known_to(by), chain)
        and (chain.last() is some(final) and final.cell == cell)
        and workings.size == chain.size
        and every at, step in chain { describes(workings[at], draft, step) }
    }
  }

  // So a business has steps to all that `Proposal.inside_leaks` says that it can work out.
  claim if by is some(business) and cell != business and not is_in(draft.public(), cell) {
    (result is not none) == follows(draft.table.totals.all, draft.public(), business, cell)
  }

  proof if by is some(business) {
    subtraction.follows_by_a_chain(draft.table.totals, draft.public(), business, draft.known_to(by))
  }

  chain = steps_toward(cell, draft.table.totals, draft.known_to(by))
  if chain.is_empty() { return none }

  var workings = List<Working>(), found_in = Map<Size, Int>()
  for at, step in chain {
    invariant workings.size == at
    invariant every done in 0..at { describes(workings[done], draft, chain[done]) }

    total = draft.table.totals.all[step.total]
    terms = total.filter(other => other != step.cell).map(other => term(draft, by, found_in, other))
    operation: Operation = if step.cell == total[0] { :add } else { :subtract }
    found = draft.table.grid.figure(step.cell)
    text = "{found.region}/{found.industry} = {equation(operation, terms)} = {found.value}"
    workings.push(Working {
      step: at + 1,
      region: found.region,
      industry: found.industry,
      value: found.value,
      operation,
      terms,
      text,
    })

    found_in[step.cell] = at + 1
  }

  workings
}

// It has the step's cell, and a term for each other cell of its total, with the table's own
// figures. It adds if the cell is the whole, which a total lists first.
spec fn describes(working: Working, draft: Proposal, step: Step) -> Bool {
  if step.total >= draft.table.totals.all.size { return false }

  others = draft.table.totals.all[step.total].filter(other => other != step.cell)
  is_figure_of(draft.table.grid, step.cell, working.region, working.industry, working.value)
    and (working.operation == :add)
      == (draft.table.totals.all[step.total].first() == some(step.cell))
    and working.terms.size == others.size
    and every at, used in working.terms {
      is_figure_of(draft.table.grid, others[at], used.region, used.industry, used.value)
    }
}

spec fn is_figure_of(table: Grid, cell: Int, region: Str, industry: Str, value: Int) -> Bool {
  is_named(table, cell, region, industry) and table.values[cell] == value
}

// Leaves out the steps that finding the cell doesn't depend on.
fn steps_toward(cell: Size, totals: Totals, known: [Bool]) -> List<Step> {
  claim is_chain(totals.all, known, result)
  claim result.is_empty() == (is_in(known, cell) or not is_recoverable(totals.all, known, cell))
  claim if result.last() is some(final) { final.cell == cell }

  steps = totals.recover(known).steps
  var needed = Set.of([cell]), kept = List<Step>()
  for at, step in reverse steps {
    invariant needed.has(cell)
    invariant if kept.is_empty() {
      every other in needed { other == cell }
    } else {
      kept[0].cell == cell
    }

    invariant kept.is_empty() == not finds(steps[at..], cell)

    // Each cell that a kept step uses is known, or found by one that's kept or still to be kept.
    invariant every index, later in kept {
      later.total < totals.all.size
        and totals.all[later.total].has(later.cell)
        and every other in totals.all[later.total] {
          other == later.cell
            or is_in(known, other)
            or (any earlier in index + 1..kept.size { kept[earlier].cell == other })
            or (needed.has(other) and finds(steps[..at], other))
        }
    }

    if needed.has(step.cell) {
      kept.push(step)
      needed.extend(totals.all[step.total])
    }
  }

  kept.reversed()
}

fn term(draft: Proposal, by: Size?, found_in: Map<Size, Int>, cell: Size) -> Term {
  claim is_figure_of(draft.table.grid, cell, result.region, result.industry, result.value)

  figure = draft.table.grid.figure(cell)
  plain = Term {
    region: figure.region,
    industry: figure.industry,
    value: figure.value,
    source: :this_draft,
  }

  if by == cell { return Term { ..plain, source: :own_figure } }
  if found_in.get(cell) is some(step) { return Term { ..plain, source: :earlier_step, step } }
  if draft.table.released_in.get(cell) is some(release) {
    return Term { ..plain, source: :earlier_release, release }
  }

  if draft.table.grid.is_empty(cell) { Term { ..plain, source: :no_businesses } } else { plain }
}

// Such as "North/Mining - York/Mining = 160 - 90".
fn equation(operation: Operation, terms: [Term]) -> Text {
  sign = match operation {
    :add => " + "
    :subtract => " - "
  }

  names = terms.map(each_term => "{each_term.region}/{each_term.industry}")
  values = terms.map(each_term => number(each_term.value))
  "{names.join(sign)} = {values.join(sign)}"
}

fn number(value: Int) -> Text {
  if value < 0 { "({value})" } else { "{value}" }
}
