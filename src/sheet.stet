// What the public sees of a table. It has no counts of businesses, and all of its blanks look
// alike.
import json { Json }
import ./classification { Category }
import ./grid { Grid }
import ./proposal { Layout }

// `figures` has a row for each region and a column for each industry, with null for a blank.
pub data Sheet { regions: List<Category>, industries: List<Category>, figures: List<List<Int?>> }
pub Sheet is Json { is_saved = true }

pub fn Sheet.new(table: Grid, layout: Layout, figures: [Int?]) -> Sheet {
  Sheet {
    regions: layout.regions.map(at => table.regions.categories[at]),
    industries: layout.industries.map(at => table.industries.categories[at]),
    figures: figures.chunks(layout.industries.size).map(row => copy row),
  }
}
