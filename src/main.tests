// These tests run the real server beside an empty database, on a simulated network and clock.
import json
import random
import server/access_test { Customer }
import server/request_search
import server/scenarios { Reply, TestClient, anonymous, kill, start }
import ./grid { CellName, Figure, Given }
import ./samples { figure, lone_miner, marking }
import ./sheet { Sheet }
import ./slow_reader {
  Place, Reader, Upload, World, as_categories, pairs, place_named, random_subset,
}
import ./scenes/helpers/loads { NewTable, as_table, load, load_as_separate, near_copy, wages }
import ./scenes/helpers/office { admin, hire, with_server, with_staff, with_table }
import ./scenes/helpers/requests {
  add_draft, add_part, approve, cell_list, exposed, guard, inside_leaks, mark, marks_of, protect,
  set_blanks, steps_by, steps_to_hull_mining,
}

with scenarios
with Keys, KeyChecks = office.fake_keys()

// ## The whole service, beside the slow reader

// `known` has the empty cells, and those that have been released.
data ModelTable { id: Int, world: World, reader: Reader, known: List<Place>, is_guarded: Bool }

data ModelDraft {
  id: Int,
  table_at: Size,
  rows: List<Int>,
  columns: List<Int>,
  blanks: List<Place> = [],
  revision: Int = 1,
}

fn load_at_random(edit rng: random.Rng, sam: TestClient, name: Str) -> ModelTable {
  world = slow_reader.random_world(edit rng)
  upload = Upload { ..world.upload(), figures: world.figures() }
  is_guarded = rng.below(2) == 0
  table = NewTable { ..as_table(name, upload, world.min_businesses), guarded: is_guarded }
  reply = load_as_separate(sam, table)

  // Now and then, a tiny table is a copy of an earlier one.
  if reply.contains(`"code":"already_loaded"`) { return load_at_random(edit rng, sam, name) }

  (id, reader) = (reply.int_at("id"), world.reader())
  expect reply.int_at("confidential_cells") == reader.confidential.size
  marked = json.decode<List<CellName>>(sam.get("/tables/{id}").json_at("marked"))
  expect marked.map(cell => place_named(cell.region, cell.industry)) == world.marked
  ModelTable { id, world, reader, known: world.empty_places(), is_guarded }
}

fn draft_at_random(edit rng: random.Rng, sam: TestClient, tables: [ModelTable]) -> ModelDraft {
  table_at = rng.below(tables.size)
  table = tables[table_at]
  rows = random_subset(edit rng, table.world.regions.size).map(at => Int(at))
  columns = random_subset(edit rng, table.world.industries.size).map(at => Int(at))
  id = add_part(sam, as_words(rows), as_words(columns), table.id)
  ModelDraft { id, table_at, rows, columns }
}

// Returns whether that added a mark.
fn ModelTable.mark_at_random(edit self, edit rng: random.Rng, sam: TestClient) -> Bool {
  places = @world.random_places(edit rng)
  reply = mark(sam, as_cells(places), @id)
  if @world.refused_mark(places, @known) is some(at) {
    expect reply.status() == if @world.businesses(places[at]) == 0 { 400 } else { 409 }
    expect reply.text_at("field") == "cells[{at}]"
    return false
  }

  is_added = places.any(place => not @world.marked.has(place))
  @world = @world.with_marks(places)
  @reader = @world.reader()
  expect cell_list(reply, "marked") == as_cells(@world.marked)
  is_added
}

fn as_cells(places: [Place]) -> Text { places.map(place => "{place.0}/{place.1}").join(" ") }

fn as_words(positions: [Int]) -> Text { positions.map(at => "{at}").join(" ") }

fn ModelDraft.shown(self, table: ModelTable) -> List<Place> {
  pairs(@rows, @columns).filter(place => {
    table.known.has(place) or not (table.reader.confidential.has(place) or @blanks.has(place))
  })
}

fn ModelDraft.leaks(self, table: ModelTable) -> List<Place> {
  table.reader.leaks(table.known + @shown(table))
}

fn ModelDraft.sheet(self, table: ModelTable) -> Sheet {
  (world, shown) = (table.world, @shown(table))
  Sheet {
    regions: @rows.map(row => as_categories(world.regions)[row]),
    industries: @columns.map(column => as_categories(world.industries)[column]),
    figures: @rows.map(row => @columns.map(column => {
      if shown.has((row, column)) { some(world.value((row, column))) } else { none }
    })),
  }
}

fn ModelDraft.blank_at_random(edit self, edit rng: random.Rng, sam: TestClient, table: ModelTable) {
  chosen = pairs(@rows, @columns).filter(_ => rng.below(6) == 0)
  reply = set_blanks(sam, @id, as_cells(chosen))
  if chosen.any(place => table.known.has(place)) {
    expect reply.text_at("code") == "already_known"
  } else {
    (@blanks, @revision) = (chosen, @revision + 1)
    expect reply.int_at("revision") == @revision
  }
}

fn ModelDraft.protect(edit self, sam: TestClient, table: ModelTable) {
  added = slow_reader.expected_blanks(
    table.world,
    table.reader,
    table.known,
    @shown(table),
    table.is_guarded,
  )
  if not added.is_empty() { (@blanks, @revision) = (@blanks + added, @revision + 1) }

  reply = protect(sam, @id)
  expect reply.int_at("blanks_added") == added.size and reply.int_at("revision") == @revision
}

fn ModelDraft.expect_as_served(self, olga: TestClient, table: ModelTable) {
  served = olga.get("/drafts/{@id}")
  expect json.decode<Sheet>(served.json_at("sheet")) == @sheet(table)
  expect served.json_at("guarded") == "{table.is_guarded}"
    and served.int_at("revision") == @revision

  shown = @shown(table)
  blanks = pairs(@rows, @columns).filter(place => not shown.has(place))
  expect served.int_at("blanks.size") == blanks.size
  for at, place in blanks {
    reason = if table.world.has_too_few(place) {
      "confidential"
    } else if table.world.marked.has(place) {
      "marked"
    } else {
      "extra"
    }

    expect served.text_at("blanks.{at}.reason") == reason
    expect served.int_at("blanks.{at}.value") == table.world.value(place)
    expect served.int_at("blanks.{at}.businesses") == table.world.businesses(place)
  }

  listed = json.decode<List<Figure>>(olga.get("/drafts/{@id}/leaks").json_at("leaks"))
  expect listed.map(leak => place_named(leak.region, leak.industry)) == @leaks(table)
  expect inside_leaks(olga, @id) == as_inside_list(table.reader.inside_leaks(table.known, shown))
}

fn as_inside_list(leaks: [(Place, Place)]) -> List<Text> {
  leaks.map(((place, by)) => "{place.0}/{place.1} by {by.0}/{by.1}")
}

// Returns each place that the sheet has a figure for, going by its headings alone.
fn read_sheet(published: Sheet) -> List<(Place, Int)> {
  var found = List<(Place, Int)>()
  for row, region in published.regions {
    for column, industry in published.industries {
      if published.figures[row][column] is some(value) {
        found.push((place_named(region.code, industry.code), value))
      }
    }
  }

  found
}

// This uses nothing that the model remembers about drafts or releases. It returns what's public.
fn expect_public_learns_nothing_confidential(table: ModelTable, release_count: Int) -> List<Place> {
  var public = table.world.empty_places()
  for id in 1..=release_count {
    release = anonymous().get("/releases/{id}")
    if release.int_at("table_id") != table.id { continue }

    for (place, value) in read_sheet(json.decode<Sheet>(release.json_at("sheet"))) {
      expect value == table.world.value(place)
      public.push(place)
    }
  }

  expect table.reader.leaks(public).is_empty()
  public
}

test "overlapping drafts of two random tables agree with the slow reader" (seed: u32) {
  set_time_limit(5m)
  with_staff((sam, olga) => {
    var rng = random.new(seed), published = List<Sheet>()
    var tables = ["One", "Two"].map(name => load_at_random(edit rng, sam, name))

    // Three drafts are always open, so releases are approved while others are being worked on.
    var open = List.filled_by(3, _ => draft_at_random(edit rng, sam, tables))
    for _ in 0..24 {
      marked_at = rng.below(tables.size)
      if rng.below(4) == 0 and tables[marked_at].mark_at_random(edit rng, sam) {
        for edit other in open {
          if other.table_at == marked_at { other.revision += 1 }
        }
      }

      edit draft = open[rng.below(open.size)]
      edit table = tables[draft.table_at]
      if rng.below(16) == 0 {
        expect guard(olga, table.id).status() == 200
        table.is_guarded = true
      }

      match rng.below(4) {
        0 => draft.blank_at_random(edit rng, sam, table)
        1 => draft.protect(sam, table)
        else => {
          reply = approve(olga, draft.id, draft.revision)
          if table.reader.is_safe(table.known, draft.shown(table), table.is_guarded) {
            published.push(draft.sheet(table))
            expect reply.int_at("release_id") == published.size
            table.known += draft.shown(table)
            draft = draft_at_random(edit rng, sam, tables)
          } else {
            expect reply.text_at("code") == "leaks"
          }
        }
      }

      draft.expect_as_served(olga, tables[draft.table_at])
    }

    kill()
    start([])
    for at, expected in published {
      expect json.decode<Sheet>(anonymous().get("/releases/{at + 1}").json_at("sheet")) == expected
    }

    for table in tables {
      expect marks_of(olga, table.id) == as_cells(table.world.marked)
      public = expect_public_learns_nothing_confidential(table, published.size)
      expect exposed(olga, table.id) == as_inside_list(table.reader.exposed(public))
    }
  })
}

// ## Who may call what

test "each route refuses everyone that it isn't for" {
  with_table((sam, olga) => {
    _ = add_draft(sam, "Hull")
    for path in [
      "/tables", "/tables/1", "/drafts", "/drafts/1", "/drafts/1/leaks",
      "/drafts/1/steps?region=Hull&industry=Mining", "/approvals", "/tables/1/exposed",
    ] {
      expect [sam, olga, admin(), anonymous()].map(client => client.get(path).status())
        == [200, 200, 403, 401]
    }

    for (client, status) in [(olga, 403), (admin(), 403), (anonymous(), 401)] {
      expect load(client, wages()).status() == status
      expect client.post("/drafts", `{"table_id":1,"title":"t"}`).status() == status
      expect set_blanks(client, 1, "").status() == status
      expect protect(client, 1).status() == status
      expect client.delete("/drafts/1").status() == status
      expect client.delete("/tables/1").status() == status
      expect client.delete("/tables/1?discard=true").status() == status
    }

    expect [sam, admin(), anonymous()].map(client => approve(client, 1).status()) == [403, 403, 401]
  })
}

// The North has the sample's totals, and the same retail figures. All else is different: the other
// figures, every count of businesses, and which cell is confidential.
fn look_alike() -> List<Given> {
  [
    figure("Hull", "Mining", 115, businesses: 7),
    figure("Hull", "Retail", 500, businesses: 8),
    figure("Hull", "Farming", -5, businesses: 9),
    figure("York", "Mining", 45, businesses: 11),
    figure("York", "Retail", 800, businesses: 12),
    figure("York", "Farming", 75, businesses: 4),
    figure("South", "Retail", 6, businesses: 5),
  ]
}

// Plays the scene on a new server, and returns every reply that a stranger and an admin then get.
// server/two_worlds would choose the requests itself, but it tries each word of the scene in all
// the inputs of the steps route at once, and that's more requests than a test may make.
fn outsiders_view(scene: fn(TestClient, TestClient)) -> List<Text> {
  var replies = List<Reply>()
  with_server(() => {
    scene(hire("sam", :statistician), hire("olga", :officer))
    for client in [anonymous(), admin()] {
      for path in [
        "/releases", "/releases?limit=1", "/tables", "/drafts", "/approvals", "/healthz",
      ] {
        replies.push(client.get(path))
      }

      for id in 1..=3 {
        for path in ["/releases/{id}", "/tables/{id}", "/drafts/{id}", "/drafts/{id}/leaks"] {
          replies.push(client.get(path))
        }

        replies += [
          client.get("/tables/{id}/exposed"),
          steps_to_hull_mining(client, id),
          steps_by(client, id, "York/Mining", "Hull/Mining"),
          set_blanks(client, id, "Hull/Mining"),
          protect(client, id),
          guard(client, id),
          mark(client, "North/All", id),
          approve(client, id),
          client.delete("/drafts/{id}"),
          client.delete("/tables/{id}"),
        ]
      }
    }
  })

  replies.map(without_times)
}

// The simulated network takes a random time, so no two servers' clocks agree. A time's digits also
// count toward the content's length.
fn without_times(reply: Reply) -> Text {
  headers = reply.header_text.lines()
    .filter(line => not (line.starts_with("date:") or line.starts_with("content-length:")))
  body = reply.body.split('"').filter(part => not part.starts_with("2027-03-01T"))
  "{headers.join("\n")}\n\n{body.join(`"`)}"
}

// Publishes the North with a rectangle of blanks, and leaves another draft open.
fn publish_north(sam: TestClient, olga: TestClient, table: NewTable, table_id: Int = 1) {
  _ = load(sam, table)
  id = add_draft(sam, "North Hull York", table_id)
  _ = set_blanks(sam, id, "Hull/Mining Hull/Farming York/Mining York/Farming")
  expect approve(olga, id, 2).status() == 201
  _ = add_draft(sam, "UK South Hull", table_id)
}

test "outsiders see the same, whatever the withheld figures and the counts of businesses are" {
  other_table = NewTable { figures: look_alike(), min_businesses: 5 }
  one = outsiders_view((sam, olga) => publish_north(sam, olga, NewTable {}))
  other = outsiders_view((sam, olga) => publish_north(sam, olga, other_table))
  for at, reply in one { expect reply == other[at] }
  expect one.any(reply => reply.contains("[[1530,160,1300,70],[610,null,500,null],"))
}

test "outsiders see the same, whatever is marked or declared separate" {
  views = [false, true].map(is_secret => outsiders_view((sam, olga) => {
    _ = load(sam, near_copy("Last quarter", 1900))
    figures = if is_secret { marking("York/Mining South/Retail") } else { look_alike() }
    separate_from: List<Int> = if is_secret { [1] } else { [] }
    publish_north(sam, olga, NewTable { figures, separate_from }, table_id: 2)
    if is_secret { expect mark(sam, "Hull/Farming", 2).status() == 200 }
  }))

  for at, reply in views[0] { expect reply == views[1][at] }
}

test "outsiders see the same, whether or not a table is guarded or has anything exposed" {
  views = [false, true].map(is_secret => outsiders_view((sam, olga) => {
    figures = if is_secret { lone_miner() } else { samples.figures() }
    publish_north(sam, olga, NewTable { figures, guarded: false })
    if is_secret { expect guard(olga).status() == 200 }
    expect exposed(olga).is_empty() != is_secret
  }))

  for at, reply in views[0] { expect reply == views[1][at] }
}

test "outsiders see nothing of a table or its drafts until one is approved" {
  untouched = outsiders_view((_, _) => {})
  drafted = outsiders_view((sam, olga) => {
    _ = load(sam, NewTable {})
    expect approve(olga, add_draft(sam, "Hull")).text_at("code") == "leaks"
    expect protect(sam, add_draft(sam, "Hull")).status() == 200
  })

  for at, reply in untouched { expect reply == drafted[at] }
}

fn set_up_office(name: Str) -> Customer {
  (sam, olga) = (hire(name, :statistician), hire("{name}'s officer", :officer))
  loaded = sam.get("/tables").int_at("items.size")
  _ = load_as_separate(sam, near_copy(name, south_retail: 2000 + loaded))

  // This leaves a name free, so that the search has a table that it can load again.
  spare = load_as_separate(sam, near_copy("spare", 1)).int_at("id")
  _ = sam.delete("/tables/{spare}")
  (first, second) = (add_draft(sam, "North Hull"), add_draft(sam, "Hull York"))
  _ = steps_to_hull_mining(olga, first)
  _ = steps_by(olga, first, "York/Mining", "Hull/Mining")
  _ = (guard(olga), olga.get("/tables/1/exposed"))
  _ = set_blanks(sam, second, "York/Retail")
  _ = mark(sam, "South/Farming")
  _ = approve(olga, first, protect(sam, first).int_at("revision"))

  // Without an example, the search would spend most of its time looking for a way to list these.
  _ = admin().get("/accounts")
  Customer { people: [sam, olga] }
}

test "no generated request panics or gets a 500" (seed: request_search.Seed) {
  set_time_limit(5m)

  // Only an admin may call these two, and a new token would lock the search out.
  request_search.run(
    with_server,
    seed,
    set_up_office,
    except: ["POST /accounts", "POST /accounts/:id/token"],
    requests: 100,
  )
}
