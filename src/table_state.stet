// A table as it stands, with its marks, its guard and all that has been released from it. A draft
// and a request to mark are both checked against this.
import sql { Row }
import ./grid { Grid, are_totals, is_confidential, is_lone }
import ./lone_business { InsideLeak, is_leak_to, lists_inside_leaks }
import ./subtraction { Totals, is_in }

// All that a later draft needs to know of a release.
pub data Release { id: Int, new_cells: List<Size> }
pub Release is Row

pub type TableState {
  pub readonly grid: Grid,
  pub readonly totals: Totals,
  pub readonly confidential: List<Bool>,
  pub readonly released_in: Map<Size, Int>,  // The release that first showed each cell.
  pub readonly release_count: Size,
  pub readonly is_guarded: Bool,
}
  claim are_totals(@grid, @totals.all)
  claim @confidential.size == @grid.businesses.size
  claim every cell in 0..@confidential.size { @confidential[cell] == is_confidential(@grid, cell) }

pub fn TableState.new(take grid: Grid, releases: [Release], is_guarded: Bool) -> TableState {
  claim identical(result.grid, grid) and result.is_guarded == is_guarded
  claim result.release_count == releases.size
  claim every cell: Size {
    result.released_in.has(cell) == any release in releases { release.new_cells.has(cell) }
  }

  (totals, confidential) = (grid.totals(), grid.confidential())
  TableState {
    grid,
    totals,
    confidential,
    released_in: released_in(releases),
    release_count: releases.size,
    is_guarded,
  }
}

// Returns the id of the release that first showed each cell.
fn released_in(releases: [Release]) -> Map<Size, Int> {
  claim every cell: Size {
    result.has(cell) == any release in releases { release.new_cells.has(cell) }
  }

  claim every cell, id in result {
    any release in releases { release.id == id and release.new_cells.has(cell) }
  }

  var first_shown = Map<Size, Int>()
  for release in releases {
    for cell in release.new_cells { first_shown[cell] = release.id }
  }

  first_shown
}

// A reader has these without any draft, so blanking one would hide nothing.
pub fn TableState.is_already_known(self, cell: Size) -> Bool {
  claim result == (@released_in.has(cell) or @grid.businesses[cell] == 0)

  @released_in.has(cell) or @grid.is_empty(cell)
}

pub fn TableState.already_known(self) -> List<Bool> {
  claim result.size == @confidential.size
  claim every cell in 0..result.size { result[cell] == @is_already_known(cell) }

  List.filled_by(@confidential.size, cell => @is_already_known(cell))
}

fn TableState.empty(self) -> List<Bool> {
  claim result.size == @confidential.size
  claim every cell in 0..result.size { result[cell] == (@grid.businesses[cell] == 0) }

  List.filled_by(@confidential.size, cell => @grid.is_empty(cell))
}

// The confidential cells that a lone business can work out from the releases. What it has from the
// empty cells alone is just its own figures, so those are left out.
pub fn TableState.exposed(self) -> List<InsideLeak> {
  claim lists_inside_leaks(
    result,
    @grid.lone_businesses(),
    @totals.all,
    @empty(),
    @already_known(),
    @confidential,
  )

  businesses = @grid.lone_businesses()
  lone_business.inside_leaks(@totals, @empty(), @already_known(), @confidential, businesses)
}

// No lone business can work out a confidential figure from `after` that it can't from `before`.
pub spec fn TableState.tells_no_business(self, before: [Bool], after: [Bool]) -> Bool {
  every business: Size {
    if is_lone(@grid, business) {
      every cell: Size {
        not is_leak_to(business, cell, @totals.all, before, after, @confidential)
      }
    }
  }
}

// The reader has every cell of the earlier releases, and those that have no businesses.
pub spec fn has_all_earlier(reader: [Bool], table: TableState) -> Bool {
  every cell in 0..table.grid.businesses.size {
    if table.released_in.has(cell) or table.grid.businesses[cell] == 0 { is_in(reader, cell) }
  }
}
