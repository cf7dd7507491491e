// Takes random tables through the whole service, beside the slow reader.
import json
import keys
import random
import server/scenarios { TestClient, anonymous, kill, start }
import ../grid { CellName, Figure }
import ../sheet { Sheet }
import ../slow_reader {
  Place, Reader, Upload, World, as_categories, pairs, place_named, random_subset,
}
import ./helpers/loads { NewTable, as_table, load_as_separate }
import ./helpers/office { with_staff }
import ./helpers/requests {
  add_part, approve, cell_list, exposed, guard, inside_leaks, mark, marks_of, protect, set_blanks,
}

with scenarios
with Keys, keys.KeyChecks = office.fake_keys()

fn as_cells(places: [Place]) -> Text { places.map(place => "{place.0}/{place.1}").join(" ") }

fn as_words(positions: [Int]) -> Text { positions.map(at => "{at}").join(" ") }

fn as_inside_list(leaks: [(Place, Place)]) -> List<Text> {
  leaks.map(((place, by)) => "{place.0}/{place.1} by {by.0}/{by.1}")
}

// ## The model's tables

// `known` has the empty cells, and those that have been released.
data ModelTable { id: Int, world: World, reader: Reader, known: List<Place>, is_guarded: Bool }

fn load_at_random(edit rng: random.Rng, sam: TestClient, name: Str) -> ModelTable {
  world = slow_reader.random_world(edit rng)
  upload = Upload { ..world.upload(), figures: world.figures() }
  is_guarded = rng.below(2) == 0
  table = NewTable { ..as_table(name, upload, world.min_businesses), guarded: is_guarded }
  reply = load_as_separate(sam, table)

  // Now and then, a tiny table is a copy of an earlier one.
  if reply.contains(`"code":"already_loaded"`) { return load_at_random(edit rng, sam, name) }

  (id, reader) = (reply.int_at("id"), world.reader())
  expect reply.int_at("confidential_cells") == reader.confidential.size
  marked = json.decode<List<CellName>>(sam.get("/tables/{id}").json_at("marked"))
  expect marked.map(cell => place_named(cell.region, cell.industry)) == world.marked
  ModelTable { id, world, reader, known: world.empty_places(), is_guarded }
}

// Returns whether that added a mark.
fn ModelTable.mark_at_random(edit self, edit rng: random.Rng, sam: TestClient) -> Bool {
  places = @world.random_places(edit rng)
  reply = mark(sam, as_cells(places), @id)
  if @world.refused_mark(places, @known) is some(at) {
    expect reply.status() == if @world.businesses(places[at]) == 0 { 400 } else { 409 }
    expect reply.text_at("field") == "cells[{at}]"
    return false
  }

  is_added = places.any(place => not @world.marked.has(place))
  @world = @world.with_marks(places)
  @reader = @world.reader()
  expect cell_list(reply, "marked") == as_cells(@world.marked)
  is_added
}

// ## The model's drafts

data ModelDraft {
  id: Int,
  table_at: Size,
  rows: List<Int>,
  columns: List<Int>,
  blanks: List<Place> = [],
  revision: Int = 1,
}

fn draft_at_random(edit rng: random.Rng, sam: TestClient, tables: [ModelTable]) -> ModelDraft {
  table_at = rng.below(tables.size)
  table = tables[table_at]
  rows = random_subset(edit rng, table.world.regions.size).map(at => Int(at))
  columns = random_subset(edit rng, table.world.industries.size).map(at => Int(at))
  id = add_part(sam, as_words(rows), as_words(columns), table.id)
  ModelDraft { id, table_at, rows, columns }
}

fn ModelDraft.shown(self, table: ModelTable) -> List<Place> {
  pairs(@rows, @columns).filter(place => {
    table.known.has(place) or not (table.reader.confidential.has(place) or @blanks.has(place))
  })
}

fn ModelDraft.leaks(self, table: ModelTable) -> List<Place> {
  table.reader.leaks(table.known + @shown(table))
}

fn ModelDraft.sheet(self, table: ModelTable) -> Sheet {
  (world, shown) = (table.world, @shown(table))
  Sheet {
    regions: @rows.map(row => as_categories(world.regions)[row]),
    industries: @columns.map(column => as_categories(world.industries)[column]),
    figures: @rows.map(row => @columns.map(column => {
      if shown.has((row, column)) { some(world.value((row, column))) } else { none }
    })),
  }
}

fn ModelDraft.blank_at_random(edit self, edit rng: random.Rng, sam: TestClient, table: ModelTable) {
  chosen = pairs(@rows, @columns).filter(_ => rng.below(6) == 0)
  reply = set_blanks(sam, @id, as_cells(chosen))
  if chosen.any(place => table.known.has(place)) {
    expect reply.text_at("code") == "already_known"
  } else {
    (@blanks, @revision) = (chosen, @revision + 1)
    expect reply.int_at("revision") == @revision
  }
}

fn ModelDraft.protect(edit self, sam: TestClient, table: ModelTable) {
  added = slow_reader.expected_blanks(
    table.world,
    table.reader,
    table.known,
    @shown(table),
    table.is_guarded,
  )
  if not added.is_empty() { (@blanks, @revision) = (@blanks + added, @revision + 1) }

  reply = protect(sam, @id)
  expect reply.int_at("blanks_added") == added.size and reply.int_at("revision") == @revision
}

fn ModelDraft.expect_as_served(self, olga: TestClient, table: ModelTable) {
  served = olga.get("/drafts/{@id}")
  expect json.decode<Sheet>(served.json_at("sheet")) == @sheet(table)
  expect served.json_at("guarded") == "{table.is_guarded}"
    and served.int_at("revision") == @revision

  shown = @shown(table)
  blanks = pairs(@rows, @columns).filter(place => not shown.has(place))
  expect served.int_at("blanks.size") == blanks.size
  for at, place in blanks {
    reason = if table.world.has_too_few(place) {
      "confidential"
    } else if table.world.marked.has(place) {
      "marked"
    } else {
      "extra"
    }

    expect served.text_at("blanks.{at}.reason") == reason
    expect served.int_at("blanks.{at}.value") == table.world.value(place)
    expect served.int_at("blanks.{at}.businesses") == table.world.businesses(place)
  }

  listed = json.decode<List<Figure>>(olga.get("/drafts/{@id}/leaks").json_at("leaks"))
  expect listed.map(leak => place_named(leak.region, leak.industry)) == @leaks(table)
  expect inside_leaks(olga, @id) == as_inside_list(table.reader.inside_leaks(table.known, shown))
}

// ## Attacking the releases

// Returns each place that the sheet has a figure for, going by its headings alone.
fn read_sheet(published: Sheet) -> List<(Place, Int)> {
  var found = List<(Place, Int)>()
  for row, region in published.regions {
    for column, industry in published.industries {
      if published.figures[row][column] is some(value) {
        found.push((place_named(region.code, industry.code), value))
      }
    }
  }

  found
}

// This uses nothing that the model remembers about drafts or releases. It returns what's public.
fn expect_public_learns_nothing_confidential(table: ModelTable, release_count: Int) -> List<Place> {
  var public = table.world.empty_places()
  for id in 1..=release_count {
    release = anonymous().get("/releases/{id}")
    if release.int_at("table_id") != table.id { continue }

    for (place, value) in read_sheet(json.decode<Sheet>(release.json_at("sheet"))) {
      expect value == table.world.value(place)
      public.push(place)
    }
  }

  expect table.reader.leaks(public).is_empty()
  public
}

// ## The scene

test "overlapping drafts of two random tables agree with the slow reader" (seed: u32) {
  set_time_limit(5m)
  with_staff((sam, olga) => {
    var rng = random.new(seed), published = List<Sheet>()
    var tables = ["One", "Two"].map(name => load_at_random(edit rng, sam, name))

    // Three drafts are always open, so releases are approved while others are being worked on.
    var open = List.filled_by(3, _ => draft_at_random(edit rng, sam, tables))
    for _ in 0..24 {
      marked_at = rng.below(tables.size)
      if rng.below(4) == 0 and tables[marked_at].mark_at_random(edit rng, sam) {
        for edit other in open {
          if other.table_at == marked_at { other.revision += 1 }
        }
      }

      edit draft = open[rng.below(open.size)]
      edit table = tables[draft.table_at]
      if rng.below(16) == 0 {
        expect guard(olga, table.id).status() == 200
        table.is_guarded = true
      }

      match rng.below(4) {
        0 => draft.blank_at_random(edit rng, sam, table)
        1 => draft.protect(sam, table)
        else => {
          reply = approve(olga, draft.id, draft.revision)
          if table.reader.is_safe(table.known, draft.shown(table), table.is_guarded) {
            published.push(draft.sheet(table))
            expect reply.int_at("release_id") == published.size
            table.known += draft.shown(table)
            draft = draft_at_random(edit rng, sam, tables)
          } else {
            expect reply.text_at("code") == "leaks"
          }
        }
      }

      draft.expect_as_served(olga, tables[draft.table_at])
    }

    kill()
    start([])
    for at, expected in published {
      expect json.decode<Sheet>(anonymous().get("/releases/{at + 1}").json_at("sheet")) == expected
    }

    for table in tables {
      expect marks_of(olga, table.id) == as_cells(table.world.marked)
      public = expect_public_learns_nothing_confidential(table, published.size)
      expect exposed(olga, table.id) == as_inside_list(table.reader.exposed(public))
    }
  })
}
