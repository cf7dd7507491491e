// The one way that scenes build the request to load a table.
import json { Json }
import server/scenarios { Reply, TestClient }
import ../../classification { Category }
import ../../grid { Given }
import ../../samples { categories }
import ../../slow_reader { Upload }
import ./requests { listed_ids }

// It's the sample, unless a test says otherwise. A field that's none is left out of the request.
pub data NewTable is Json {
  name: Text = "Turnover",
  min_businesses: Int = 3,
  regions: List<Category> = categories(samples.regions),
  industries: List<Category> = categories(samples.industries),
  figures: List<Given> = samples.figures(),
  separate_from: List<Int>? = none,
  guarded: Bool? = none,
}

const example_file: [u8] = embed "../../../examples/turnover.json"

// The table that README.md loads. It has the sample's figures, with other names and counts.
pub fn example() -> NewTable { json.decode<NewTable>(example_file) }

// The sample with one figure changed, so it resembles the sample but is no copy.
pub fn near_copy(name: Str, south_retail: Int = 2010) -> NewTable {
  NewTable { name, figures: samples.figures(south_retail) }
}

// The part of the sample that's in the North.
pub fn extract(name: Str, figures: List<Given> = samples.figures()) -> NewTable {
  NewTable { name, regions: categories(samples.north), figures: copy figures[..6] }
}

// It has the sample's codes, and none of its figures.
pub fn wages() -> NewTable { NewTable { name: "Wages", figures: samples.corrected(9) } }

// Until it's guarded, this can be published with an inside leak.
pub fn unguarded_lone_miner() -> NewTable {
  NewTable { figures: samples.lone_miner(), guarded: false }
}

// A table that the slow reader has drawn.
pub fn as_table(name: Str, upload: Upload, min_businesses: Int) -> NewTable {
  Upload { regions, industries, figures } = upload
  NewTable { name, min_businesses, regions, industries, figures }
}

pub fn load(client: TestClient, table: NewTable) -> Reply {
  client.post("/tables", json.encode(table))
}

// Loads the table as different data from every table that's there.
pub fn load_as_separate(sam: TestClient, table: NewTable) -> Reply {
  load(sam, NewTable { ..table, separate_from: table_ids(sam) })
}

// Loads the table with any JSON at a path such as "figures.0.value", even if no NewTable could
// hold it.
pub fn load_with(client: TestClient, table: NewTable, path: Str, value: Str) -> Reply {
  var body = json.parse(json.encode(table)).tree()
  expect body.put_at(path.split('.').list(), json.parse(value).tree())
  client.post("/tables", body.json())
}

pub fn table_ids(client: TestClient) -> List<Int> { listed_ids(client.get("/tables")) }
