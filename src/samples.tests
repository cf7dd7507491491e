// Helpers that build small tables for tests.
import ./classification { Category }
import ./grid { CellName, Given, Grid }
import ./proposal { Layout, Proposal }
import ./table_state { Release, TableState }

// Reads words such as "UK N<UK S<UK", where N and S are inside UK. A category's name is its code.
pub fn categories(words: Str) -> List<Category> {
  words.words().map(word => {
    (code, parent) = word.cut('<')
    Category { code, name: code, parent: parent.map(text => copy text) }
  })
}

pub fn figure(region: Str, industry: Str, value: Int, businesses: Size = 10) -> Given {
  Given { region, industry, value, businesses }
}

pub const regions: Str = "UK North<UK South<UK Hull<North York<North"
pub const industries: Str = "All Mining<All Retail<All Farming<All"

// Only mining in Hull has fewer than three businesses.
pub fn figures(south_retail: Int = 2000) -> List<Given> {
  [
    figure("Hull", "Mining", 70, businesses: 2),
    figure("Hull", "Retail", 500),
    figure("Hull", "Farming", 40),
    figure("York", "Mining", 90),
    figure("York", "Retail", 800),
    figure("York", "Farming", 30),
    figure("South", "Mining", 300),
    figure("South", "Retail", south_retail),
    figure("South", "Farming", 600),
  ]
}

// Marks the figures that are named by words such as "York/Mining".
pub fn marking(words: Str, given: List<Given> = figures()) -> List<Given> {
  given.map(one => Given { ..one, confidential: words.words().has("{one.region}/{one.industry}") })
}

// Changes the counts of businesses that are given by words such as "York/Mining=2".
pub fn counting(words: Str, given: List<Given> = figures()) -> List<Given> {
  given.map(one => {
    count = words.words().filter_map(word => word.strip_prefix("{one.region}/{one.industry}="))
    Given { ..one, businesses: Size(count.first()?.to_int() else one.businesses) }
  })
}

// Hull has a lone miner, who can work out York's confidential mining from the North's.
pub fn lone_miner() -> List<Given> { counting("Hull/Mining=1 York/Mining=2") }

// The sample, with 1 added to each of its first values.
pub fn corrected(count: Int) -> List<Given> {
  var given = figures()
  for at in 0..count { given[at].value += 1 }
  given
}

// The first six figures are an extract for these regions.
pub const north: Str = "North Hull<North York<North"

pub fn grid_of(given: [Given]) -> Grid {
  grid.load(categories(regions), categories(industries), 3, given)
}

pub fn cell(table: Grid, region: Str, industry: Str) -> Size {
  table.find(region, industry) else panic("the sample has no such cell")
}

// A guarded table, whose one release shows the cells in words such as "York/Mining".
pub fn state(released: Str = "", given: [Given] = figures()) -> TableState {
  table = grid_of(given)
  TableState(table, [Release { id: 1, new_cells: cells(table, released) }], is_guarded: true)
}

// A draft of every industry in these regions. The other two lists have words such as "York/Mining".
pub fn draft(
  rows: Str,
  blanks: Str = "",
  released: Str = "",
  given: [Given] = figures(),
) -> Proposal {
  table = grid_of(given)
  layout = Layout {
    regions: rows.words().map(code => table.regions.find(code) else panic("no such region")),
    industries: [0, 1, 2, 3],
  }

  Proposal(state(released, given), layout, cells(table, blanks))
}

pub fn cells(table: Grid, words: Str) -> List<Size> {
  names(words).map(name => cell(table, name.region, name.industry))
}

// Reads words such as "York/Mining".
pub fn names(words: Str) -> List<CellName> {
  words.words().map(word => {
    (region, industry) = word.cut('/')
    CellName { region, industry: industry else panic("a cell needs a slash") }
  })
}
