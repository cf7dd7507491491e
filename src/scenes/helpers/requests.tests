// The requests that scenes make, and ways to read their replies. Cells are words such as
// "York/Mining", and regions and industries are words too.
import json { Json }
import server/scenarios { Reply, TestClient }
import ../../grid { CellName }
import ../../samples

// The ids on one page of a list.
pub fn listed_ids(page: Reply) -> List<Int> {
  List.filled_by(page.int_at("items.size"), at => page.int_at("items.{at}.id"))
}

pub fn expect_bad_field(reply: Reply, field: Str) {
  expect reply.status() == 400 and reply.text_at("field") == field
}

// ## Cells

pub fn cells_body(cells: Str) -> Text { json.object().put("cells", samples.names(cells)).finish() }

// Reads a list of cells as words such as "York/Mining".
pub fn cell_list(reply: Reply, field: Str) -> Text {
  json.decode<List<CellName>>(reply.json_at(field))
    .map(cell => "{cell.region}/{cell.industry}")
    .join(" ")
}

data Inside is Json { region: Text, industry: Text, value: Int, businesses: Int, by: CellName }

// Reads a list of inside leaks as words such as "York/Mining by Hull/Mining".
fn inside_list(reply: Reply, field: Str) -> List<Text> {
  json.decode<List<Inside>>(reply.json_at(field))
    .map(leak => "{leak.region}/{leak.industry} by {leak.by.region}/{leak.by.industry}")
}

// ## Tables

pub fn mark(client: TestClient, cells: Str, table_id: Int = 1) -> Reply {
  client.post("/tables/{table_id}/marks", cells_body(cells))
}

pub fn marks_of(client: TestClient, table_id: Int = 1) -> Text {
  cell_list(client.get("/tables/{table_id}"), "marked")
}

pub fn guard(client: TestClient, table_id: Int = 1) -> Reply {
  client.post("/tables/{table_id}/guard", "")
}

pub fn is_guarded(client: TestClient, path: Str) -> Bool {
  json.decode<Bool>(client.get(path).json_at("guarded"))
}

pub fn exposed(client: TestClient, table_id: Int = 1) -> List<Text> {
  inside_list(client.get("/tables/{table_id}/exposed"), "exposed")
}

// ## Drafts

// Drafts every industry in these regions of a table, and returns the draft's id.
pub fn add_draft(client: TestClient, regions: Str, table_id: Int = 1) -> Int {
  codes = regions.words().map(code => copy code)
  body =
    json.object().put("table_id", table_id).put("title", regions).put("regions", codes).finish()
  client.post("/drafts", body).int_at("id")
}

// Drafts these regions and industries of a table, in this order, and returns the draft's id.
pub fn add_part(client: TestClient, regions: Str, industries: Str, table_id: Int = 1) -> Int {
  body = json.object()
    .put("table_id", table_id)
    .put("title", "Part")
    .put("regions", regions.words().map(code => copy code))
    .put("industries", industries.words().map(code => copy code))
    .finish()
  client.post("/drafts", body).int_at("id")
}

pub fn set_blanks(client: TestClient, draft: Int, cells: Str) -> Reply {
  client.put("/drafts/{draft}/blanks", cells_body(cells))
}

pub fn protect(client: TestClient, draft: Int) -> Reply {
  client.post("/drafts/{draft}/protection", "")
}

pub fn approve(client: TestClient, draft: Int, revision: Int = 1) -> Reply {
  client.post("/drafts/{draft}/approval", json.object().put("revision", revision).finish())
}

pub fn figures_of(client: TestClient, draft: Int) -> Text {
  client.get("/drafts/{draft}").json_at("sheet.figures")
}

pub fn revision_of(client: TestClient, draft: Int) -> Int {
  client.get("/drafts/{draft}").int_at("revision")
}

// ## Leaks

pub fn leaks_of(client: TestClient, draft: Int) -> Text {
  cell_list(client.get("/drafts/{draft}/leaks"), "leaks")
}

pub fn inside_leaks(client: TestClient, draft: Int) -> List<Text> {
  inside_list(client.get("/drafts/{draft}/leaks"), "inside_leaks")
}

pub fn steps_to_hull_mining(client: TestClient, draft: Int) -> Reply {
  client.get("/drafts/{draft}/steps?region=Hull&industry=Mining")
}

pub fn steps_by(client: TestClient, draft: Int, cell: Str, business: Str) -> Reply {
  (which, by) = (cell.replace("/", "&industry="), business.replace("/", "&by_industry="))
  client.get("/drafts/{draft}/steps?region={which}&by_region={by}")
}

// The one inside leak that `samples.lone_miner` has once the North's mining is public.
pub const york_by_hull: Str = `[{"region":"York","industry":"Mining","value":90,"businesses":2,`
  + `"by":{"region":"Hull","industry":"Mining"}}]`
