// Who may call each route, and what a stranger or an admin can learn from the replies.
import json
import keys
import server/scenarios { Reply, TestClient, anonymous, fill_in_path, served_routes }
import ../grid { Given }
import ../samples { figure, lone_miner, marking }
import ./helpers/loads { NewTable, load, near_copy, wages }
import ./helpers/office { admin, with_staff, with_table }
import ./helpers/requests {
  add_draft, approve, cells_body, exposed, guard, mark, protect, set_blanks,
}

with scenarios
with Keys, keys.KeyChecks = office.fake_keys()

test "each route refuses everyone that it isn't for" {
  with_table((sam, olga) => {
    _ = add_draft(sam, "Hull")
    for path in [
      "/tables", "/tables/1", "/drafts", "/drafts/1", "/drafts/1/leaks",
      "/drafts/1/steps?region=Hull&industry=Mining", "/approvals", "/tables/1/exposed",
    ] {
      expect [sam, olga, admin(), anonymous()].map(client => client.get(path).status())
        == [200, 200, 403, 401]
    }

    for (client, status) in [(olga, 403), (admin(), 403), (anonymous(), 401)] {
      expect load(client, wages()).status() == status
      expect client.post("/drafts", `{"table_id":1,"title":"t"}`).status() == status
      expect set_blanks(client, 1, "").status() == status
      expect protect(client, 1).status() == status
      expect client.delete("/drafts/1").status() == status
      expect client.delete("/tables/1").status() == status
      expect client.delete("/tables/1?discard=true").status() == status
    }

    expect [sam, admin(), anonymous()].map(client => approve(client, 1).status()) == [403, 403, 401]
  })
}

// ## Two servers whose secrets differ

// The North has the sample's totals, and the same retail figures. All else is different: the other
// figures, every count of businesses, and which cell is confidential.
fn look_alike() -> List<Given> {
  [
    figure("Hull", "Mining", 115, businesses: 7),
    figure("Hull", "Retail", 500, businesses: 8),
    figure("Hull", "Farming", -5, businesses: 9),
    figure("York", "Mining", 45, businesses: 11),
    figure("York", "Retail", 800, businesses: 12),
    figure("York", "Farming", 75, businesses: 4),
    figure("South", "Retail", 6, businesses: 5),
  ]
}

// The queries to try a route with.
fn queries_for(route: Str) -> List<Text> {
  match route {
    "GET /releases" => ["", "?limit=1"]
    "DELETE /tables/:id" => ["", "?discard=true"]
    "GET /drafts/:id/steps" => [
      "?region=Hull&industry=Mining",
      "?region=York&industry=Mining&by_region=Hull&by_industry=Mining",
    ]
    else => [""]
  }
}

// A body that the route would accept from the right caller.
fn body_for(route: Str) -> Text {
  match route {
    "POST /accounts" => `{"name":"Tom","role":"statistician"}`
    "POST /tables" => json.encode(NewTable { name: "Again" })
    "POST /tables/:id/marks" => cells_body("North/All")
    "POST /drafts" => `{"table_id":1,"title":"t"}`
    "PUT /drafts/:id/blanks" => cells_body("Hull/Mining")
    "POST /drafts/:id/approval" => `{"revision":1}`
    else => ""
  }
}

// Calls every route that the server has, with each of the first three ids.
fn call_every_route(client: TestClient) -> List<Reply> {
  var replies = List<Reply>()
  for (method, pattern) in served_routes() {
    route = "{method} {pattern}"
    for path in fill_in_path(pattern, ["1", "2", "3"]) {
      for query in queries_for(route) {
        replies.push(client.call(method, path + query, body_for(route)))
      }
    }
  }

  replies
}

// Leaves out what differs between any two servers. The simulated network takes a random time, so
// their clocks don't agree, and a time's digits count toward the content's length. A new token is
// random too.
fn comparable(reply: Reply) -> Text {
  headers = reply.header_text.lines()
    .filter(line => not (line.starts_with("date:") or line.starts_with("content-length:")))
  token = if reply.body.starts_with(`{"token":`) { reply.text_at("token") } else { "" }
  body = reply.body.split('"').filter(part => {
    not part.starts_with("2027-03-01T") and (token.is_empty() or part != token)
  })

  "{headers.join("\n")}\n\n{body.join(`"`)}"
}

// Plays the scene on a new server, and returns every reply that a stranger and an admin then get.
// server/two_worlds would choose the requests itself, but it tries each word of the scene in all
// the inputs of the steps route at once, and that's more requests than a test may make.
fn outsiders_view(scene: fn(TestClient, TestClient)) -> List<Text> {
  var replies = List<Reply>()
  with_staff((sam, olga) => {
    scene(sam, olga)
    for client in [anonymous(), admin()] { replies += call_every_route(client) }
  })

  expect replies.any(reply => reply.contains(`"role":"officer"`))  // The admin got some answers.
  replies.map(comparable)
}

// Publishes the North with a rectangle of blanks, and leaves another draft open.
fn publish_north(sam: TestClient, olga: TestClient, table: NewTable, table_id: Int = 1) {
  _ = load(sam, table)
  id = add_draft(sam, "North Hull York", table_id)
  _ = set_blanks(sam, id, "Hull/Mining Hull/Farming York/Mining York/Farming")
  expect approve(olga, id, 2).status() == 201
  _ = add_draft(sam, "UK South Hull", table_id)
}

test "outsiders see the same, whatever the withheld figures and the counts of businesses are" {
  other_table = NewTable { figures: look_alike(), min_businesses: 5 }
  one = outsiders_view((sam, olga) => publish_north(sam, olga, NewTable {}))
  other = outsiders_view((sam, olga) => publish_north(sam, olga, other_table))
  for at, reply in one { expect reply == other[at] }
  expect one.any(reply => reply.contains("[[1530,160,1300,70],[610,null,500,null],"))
}

test "outsiders see the same, whatever is marked or declared separate" {
  views = [false, true].map(is_secret => outsiders_view((sam, olga) => {
    _ = load(sam, near_copy("Last quarter", 1900))
    figures = if is_secret { marking("York/Mining South/Retail") } else { look_alike() }
    separate_from: List<Int> = if is_secret { [1] } else { [] }
    publish_north(sam, olga, NewTable { figures, separate_from }, table_id: 2)
    if is_secret { expect mark(sam, "Hull/Farming", 2).status() == 200 }
  }))

  for at, reply in views[0] { expect reply == views[1][at] }
}

test "outsiders see the same, whether or not a table is guarded or has anything exposed" {
  views = [false, true].map(is_secret => outsiders_view((sam, olga) => {
    figures = if is_secret { lone_miner() } else { samples.figures() }
    publish_north(sam, olga, NewTable { figures, guarded: false })
    if is_secret { expect guard(olga).status() == 200 }
    expect exposed(olga).is_empty() != is_secret
  }))

  for at, reply in views[0] { expect reply == views[1][at] }
}

test "outsiders see nothing of a table or its drafts until one is approved" {
  untouched = outsiders_view((_, _) => {})
  drafted = outsiders_view((sam, olga) => {
    _ = load(sam, NewTable {})
    expect approve(olga, add_draft(sam, "Hull")).text_at("code") == "leaks"
    expect protect(sam, add_draft(sam, "Hull")).status() == 200
  })

  for at, reply in untouched { expect reply == drafted[at] }
}
