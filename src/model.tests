// Runs random tables through several releases, beside the slow reader.
import random
import ./clearance
import ./explanation
import ./grid { CellName, Grid }
import ./lone_business { InsideLeak }
import ./mark_check
import ./proposal { Layout, Proposal }
import ./slow_reader {
  Place, Reader, World, as_categories, expect_replay, expected_blanks, pairs, place_named,
  random_subset, random_world,
}
import ./table_state { Release, TableState }

fn place_of(table: Grid, cell: Size) -> Place {
  name = table.name(cell)
  place_named(name.region, name.industry)
}

fn places_of(table: Grid, cells: [Size]) -> List<Place> { cells.map(cell => place_of(table, cell)) }

fn inside_places(table: Grid, leaks: [InsideLeak]) -> List<(Place, Place)> {
  leaks.map(leak => (place_of(table, leak.cell), place_of(table, leak.by)))
}

// Each lone business has steps to just the hidden, confidential figures that it can work out.
fn expect_steps_by_each(world: World, reader: Reader, draft: Proposal, public: [Place]) {
  places = world.places()
  for business in reader.lone {
    (by, start) = (places.find(business.place), public + [business.place])
    found = reader.leaks(start)
    for cell, place in places {
      if not reader.confidential.has(place) { continue }

      steps = explanation.explain(draft, cell, by)
      expect (steps is not none) == (found.has(place) and place != business.place)
      if steps is some(chain) { expect_replay(world, reader, start, chain, place) }
    }
  }
}

// Asks for some marks, and returns the table as it then is.
fn mark_at_random(
  edit rng: random.Rng,
  edit world: World,
  table: TableState,
  known: [Place],
) -> Grid {
  places = world.random_places(edit rng)
  names = places.map(place => CellName { region: "{place.0}", industry: "{place.1}" })
  refused = world.refused_mark(places, known)
  added = mark_check.new_marks(table, names) catch e {
    expect refused.map(at => "cells[{at}]") == e.problems()[0].field
    return table.grid
  }

  expect refused is none
  marked = world.with_marks(places)
  expect (world.marked + places_of(table.grid, added)).sorted() == marked.marked
  world = marked
  Grid { ..table.grid, marked: table.grid.marked.union(Set.of(added)) }
}

test "leaks, steps, blanks, releases and marks agree with a slow reader" (seed: u32) {
  var rng = random.new(seed)
  var world = random_world(edit rng)
  var table = grid.load(
    as_categories(world.regions),
    as_categories(world.industries),
    world.min_businesses,
    world.figures(),
  )
  var known = world.empty_places()
  var releases = List<Release>()
  first_guarded = 1 + rng.below(4)
  for release in 1..=3 {
    (reader, is_guarded) = (world.reader(), release >= first_guarded)
    layout = Layout {
      regions: random_subset(edit rng, world.regions.size),
      industries: random_subset(edit rng, world.industries.size),
    }

    by_hand = layout.cells(table).filter(_ => rng.below(10) == 0)
    var draft = Proposal(TableState(table, releases, is_guarded), layout, by_hand)
    places = pairs(layout.regions.map(at => Int(at)), layout.industries.map(at => Int(at)))
    hidden = reader.confidential + places_of(table, by_hand)
    wanted = places.filter(place => not hidden.has(place))

    leaks = reader.leaks(known + wanted)
    expect places_of(table, draft.leaks()) == leaks
    expect (clearance.clear(draft) is not none) == reader.is_safe(known, wanted, is_guarded)
    for at, cell in draft.leaks() {
      steps = explanation.explain(draft, cell) else panic("a leak has no steps")
      expect_replay(world, reader, known + wanted, steps, leaks[at])
    }

    expect inside_places(table, draft.inside_leaks()) == reader.inside_leaks(known, wanted)
    expect inside_places(table, draft.table.exposed()) == reader.exposed(known)

    blanks = expected_blanks(world, reader, known, wanted, is_guarded)
    added = draft.protect() else panic("the earlier releases were safe")
    expect places_of(table, added) == blanks

    shown = wanted.filter(place => not blanks.has(place))
    expect inside_places(table, draft.inside_leaks()) == reader.inside_leaks(known, shown)
    expect_steps_by_each(world, reader, draft, known + shown)

    if is_guarded {
      for business in reader.lone {
        expect reader.found_by(business, known + shown) == reader.found_by(business, known)
      }
    }

    known += shown
    cleared = clearance.clear(draft) else panic("a protected draft is safe")
    expect cleared.sheet.figures.flat_map(row => copy row)
      == places.map(place => if known.has(place) { some(world.value(place)) } else { none })
    expect reader.leaks(known).is_empty()
    releases.push(Release { id: release, new_cells: cleared.new_cells })

    if rng.below(2) == 0 {
      table = mark_at_random(edit rng, edit world, TableState(table, releases, is_guarded), known)
    }
  }
}
