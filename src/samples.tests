// Helpers that build small tables for tests.
import ./classification { Category }
import ./grid { Figure, Grid }

// Reads words such as "UK N<UK S<UK", where N and S are inside UK. A category's name is its code.
pub fn categories(words: Str) -> List<Category> {
  words.words().map(word => {
    (code, parent) = word.cut('<')
    Category { code, name: code, parent: parent.map(text => copy text) }
  })
}

pub fn figure(region: Str, industry: Str, value: Int, businesses: u32 = 10) -> Figure {
  Figure { region, industry, value, businesses }
}

pub const regions: Str = "UK North<UK South<UK Hull<North York<North"
pub const industries: Str = "All Mining<All Retail<All Farming<All"

// Only mining in Hull has fewer than three businesses.
pub fn figures() -> List<Figure> {
  [
    figure("Hull", "Mining", 70, businesses: 2),
    figure("Hull", "Retail", 500),
    figure("Hull", "Farming", 40),
    figure("York", "Mining", 90),
    figure("York", "Retail", 800),
    figure("York", "Farming", 30),
    figure("South", "Mining", 300),
    figure("South", "Retail", 2000),
    figure("South", "Farming", 600),
  ]
}

pub fn grid_of(given: [Figure]) -> Grid {
  grid.load(categories(regions), categories(industries), 3, given)
}
