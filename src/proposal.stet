// A draft, set beside its table and all that has been released from it. This decides what the draft
// shows, and whether that leaks.
import json { Json }
import ./grid { Grid, industry_of, is_confidential, is_lone, region_of }
import ./lone_business { InsideLeak, is_leak_to, lists_inside_leaks }
import ./protection
import ./subtraction { is_recoverable, is_safe, is_with }
import ./table_state { TableState }

// The positions of the regions and the industries that a draft has a row or a column for.
pub data Layout { regions: List<Size>, industries: List<Size> }

pub fn Layout.cells(self, grid: Grid) -> List<Size> {
  claim every cell: Size { result.has(cell) == is_in_layout(grid, self, cell) }

  @regions.flat_map(region => @industries.map(industry => grid.cell(region, industry)))
}

pub spec fn is_in_layout(table: Grid, layout: Layout, cell: Int) -> Bool {
  0 <= cell < table.values.size
    and (any region in layout.regions { region == region_of(table, cell) })
    and any industry in layout.industries { industry == industry_of(table, cell) }
}

// Why a cell is blank. A `confidential` one has too few businesses, and a `marked` one has enough
// but is just as secret. An `extra` one isn't secret itself, but may protect one that is.
pub type Reason = confidential | marked | extra
pub Reason is Json

pub type Proposal {
  pub readonly table: TableState,
  pub readonly layout: Layout,
  pub readonly cells: List<Size>,  // The draft's, row by row.
  pub readonly extra_blanks: Set<Size>,
}
  claim every cell: Size { @cells.has(cell) == is_in_layout(@table.grid, @layout, cell) }

pub fn Proposal.new(take table: TableState, take layout: Layout, extra_blanks: [Size]) -> Proposal {
  claim identical(result.table, table) and result.layout == layout
  claim every cell: Size { result.extra_blanks.has(cell) == extra_blanks.has(cell) }

  cells = layout.cells(table.grid)
  Proposal { table, layout, cells, extra_blanks: Set.of(extra_blanks) }
}

// Returns none if the figure is shown. An extra blank lapses once another release shows its figure.
pub fn Proposal.reason_to_blank(self, cell: Size) -> Reason? {
  claim if @table.released_in.has(cell) { result is none }
  claim if not @table.is_already_known(cell) {
    (result is not none) == (@table.confidential[cell] or @extra_blanks.has(cell))
  } else {
    result is none
  }

  claim if result is some(reason) {
    (reason is :confidential) == (1 <= @table.grid.businesses[cell] < @table.grid.min_businesses)
      and (reason is :extra) == not is_confidential(@table.grid, cell)
  }

  if @table.is_already_known(cell) { return none }
  if @table.confidential[cell] {
    return if @table.grid.has_too_few(cell) { :confidential } else { :marked }
  }

  if @extra_blanks.has(cell) { :extra } else { none }
}

// The cell as the public would see it, with none for a blank.
pub fn Proposal.figure(self, cell: Size) -> Int? {
  claim (result is none) == (@reason_to_blank(cell) is not none)
  claim if result is some(value) {
    value == @table.grid.values[cell]
  } else {
    not @table.released_in.has(cell)
  }

  if @reason_to_blank(cell) is none { some(@table.grid.values[cell]) } else { none }
}

// The cells that a reader would have, before any subtraction, if the draft were published.
pub fn Proposal.public(self) -> List<Bool> {
  claim result.size == @table.confidential.size
  claim every cell in 0..result.size {
    result[cell]
      == (@table.is_already_known(cell) or (@cells.has(cell) and @reason_to_blank(cell) is none))
  }

  in_draft = Set.of(@cells)
  List.filled_by(@table.confidential.size, cell => {
    @table.is_already_known(cell) or (in_draft.has(cell) and @reason_to_blank(cell) is none)
  })
}

// The public cells, and a lone business's own one if the reader is that business.
pub fn Proposal.known_to(self, business: Size?) -> List<Bool> {
  claim if business is some(cell) { is_with(result, @public(), cell) } else { result == @public() }

  var known = @public()
  if business is some(cell) { known[cell] = true }
  known
}

// The confidential cells that a reader could work out, whether or not they're in the draft.
pub fn Proposal.leaks(self) -> List<Size> {
  claim every cell in 0..@table.confidential.size {
    result.has(cell)
      == (@table.confidential[cell] and is_recoverable(@table.totals.all, @public(), cell))
  }

  claim every cell in result { cell < @table.confidential.size }

  known = @table.totals.recover(@public()).known
  List
    .filled_by(known.size, cell => Size(cell))
    .filter(cell => known[cell] and @table.confidential[cell])
}

// The other confidential cells that the draft would give to a lone business. Its own figures follow
// from its cell and the empty ones, so it has those already.
pub fn Proposal.inside_leaks(self) -> List<InsideLeak> {
  claim if is_safe(@table.totals.all, @public(), @table.confidential) {
    result.is_empty() == @table.tells_no_business(@table.already_known(), @public())
  }

  claim lists_inside_leaks(
    result,
    @table.grid.lone_businesses(),
    @table.totals.all,
    @table.already_known(),
    @public(),
    @table.confidential,
  )

  businesses = @table.grid.lone_businesses()
  (before, after) = (@table.already_known(), @public())
  leaks = lone_business.inside_leaks(@table.totals, before, after, @table.confidential, businesses)
  prove if leaks.first() is some(leak) {
    is_lone(@table.grid, leak.by)
      and is_leak_to(leak.by, leak.cell, @table.totals.all, before, after, @table.confidential)
  }

  leaks
}

// Blanks small figures until nothing leaks, even to a lone business if the table is guarded, and
// returns their cells. It keeps the blanks that are there. Returns none, and changes nothing, if
// what's already known leaks by itself.
pub fn Proposal.protect(edit self) -> List<Size>? {
  claim (result is not none)
    == is_safe(@table.totals.all, @table.already_known(), @table.confidential)
  claim if result is not none { is_safe(@table.totals.all, @public(), @table.confidential) }
  claim if result is not none and @table.is_guarded {
    @table.tells_no_business(@table.already_known(), @public())
  }

  claim if result is some(added) {
    every cell in added { @cells.has(cell) and not @table.released_in.has(cell) }
  }

  // It adds just the blanks that it returns, and drops none.
  claim every cell: Size {
    @extra_blanks.has(cell)
      == ((old self).extra_blanks.has(cell) or (result is some(added) and added.has(cell)))
  }

  claim identical(self, Proposal { ..old self, extra_blanks: @extra_blanks })

  (known, candidates) = (@table.already_known(), @shown_by_size())
  businesses: List<Size> = if @table.is_guarded { @table.grid.lone_businesses() } else { [] }
  added =
    try protection.choose_blanks(@table.totals, known, @table.confidential, candidates, businesses)
  @extra_blanks.extend(added)
  prove protection.is_shown_without(@public(), known, candidates, added)
  added
}

// The cells that aren't blank, largest first. Among equals, a total comes before its parts.
fn Proposal.shown_by_size(self) -> List<Size> {
  claim every cell in result { @cells.has(cell) }
  claim every cell in @cells {
    if @reason_to_blank(cell) is none { result.has(cell) }
  }

  @cells
    .filter(cell => @reason_to_blank(cell) is none)
    .sorted_by(cell => (-@table.grid.values[cell].abs(), cell))
}
