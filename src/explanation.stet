// Shows how a reader would work out a figure, one total at a time.
import json { Json }
import ./classification { Code }
import ./proposal { Proposal }
import ./subtraction { Step, Totals }

// Where the reader got a figure.
pub type Source = this_draft | earlier_release | no_businesses | earlier_step

pub data Term {
  region: Code,
  industry: Code,
  value: Int,
  source: Source,
  release: Int? = none,  // For `earlier_release`, its id.
  step: Int? = none,     // For `earlier_step`, its number.
}

// `subtract` takes the other terms from the first.
pub type Operation = add | subtract

pub data Working {
  step: Int,
  region: Code,
  industry: Code,
  value: Int,
  operation: Operation,
  terms: List<Term>,
  text: Text,
}

pub Working is Json

// Returns the steps that end in this cell, or none unless it's hidden and can be worked out.
pub fn explain(draft: Proposal, cell: Size) -> List<Working>? {
  chain = steps_toward(cell, draft.totals, draft.totals.recover(draft.public()).steps)
  if chain.is_empty() { return none }

  var workings = List<Working>(), found_in = Map<Size, Int>()
  for at, step in chain {
    total = draft.totals.all[step.total]
    terms = total.filter(other => other != step.cell).map(other => term(draft, found_in, other))
    operation: Operation = if step.cell == total[0] { :add } else { :subtract }
    found = draft.grid.figure(step.cell)
    text = "{found.region}/{found.industry} = {equation(operation, terms)} = {found.value}"
    workings.push(Working {
      step: at + 1,
      region: found.region,
      industry: found.industry,
      value: found.value,
      operation,
      terms,
      text,
    })

    found_in[step.cell] = at + 1
  }

  workings
}

// Leaves out the steps that finding the cell doesn't depend on.
fn steps_toward(cell: Size, totals: Totals, steps: [Step]) -> List<Step> {
  var needed = Set.of([cell]), kept = List<Step>()
  for _, step in reverse steps {
    if needed.has(step.cell) {
      kept.push(step)
      needed.extend(totals.all[step.total])
    }
  }

  kept.reversed()
}

fn term(draft: Proposal, found_in: Map<Size, Int>, cell: Size) -> Term {
  figure = draft.grid.figure(cell)
  plain = Term {
    region: figure.region,
    industry: figure.industry,
    value: figure.value,
    source: :this_draft,
  }

  if found_in.get(cell) is some(step) { return Term { ..plain, source: :earlier_step, step } }
  if draft.released_in.get(cell) is some(release) {
    return Term { ..plain, source: :earlier_release, release }
  }

  if draft.grid.is_empty(cell) { Term { ..plain, source: :no_businesses } } else { plain }
}

// Such as "North/Mining - York/Mining = 160 - 90".
fn equation(operation: Operation, terms: [Term]) -> Text {
  sign = match operation {
    :add => " + "
    :subtract => " - "
  }

  names = terms.map(each_term => "{each_term.region}/{each_term.industry}")
  values = terms.map(each_term => number(each_term.value))
  "{names.join(sign)} = {values.join(sign)}"
}

fn number(value: Int) -> Text {
  if value < 0 { "({value})" } else { "{value}" }
}
