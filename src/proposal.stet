// A draft, set beside its table and all that has been released from it. This decides what the draft
// shows, and whether that leaks.
import json { Json }
import ./grid { Grid, are_totals, industry_of, is_confidential, is_lone, region_of }
import ./lone_business { InsideLeak, is_leak_to, lists_inside_leaks }
import ./protection
import ./subtraction { Totals, is_in, is_recoverable, is_safe, is_with }

// The positions of the regions and the industries that a draft has a row or a column for.
pub data Layout { regions: List<Size>, industries: List<Size> }

pub fn Layout.cells(self, grid: Grid) -> List<Size> {
  claim every cell: Size { result.has(cell) == is_in_layout(grid, self, cell) }

  @regions.flat_map(region => @industries.map(industry => grid.cell(region, industry)))
}

pub spec fn is_in_layout(table: Grid, layout: Layout, cell: Int) -> Bool {
  0 <= cell < table.values.size
    and (any region in layout.regions { region == region_of(table, cell) })
    and any industry in layout.industries { industry == industry_of(table, cell) }
}

// Why a cell is blank. A `confidential` one has too few businesses, and a `marked` one has enough
// but is just as secret. An `extra` one isn't secret itself, but may protect one that is.
pub type Reason = confidential | marked | extra
pub Reason is Json

pub type Proposal {
  pub readonly grid: Grid,
  pub readonly totals: Totals,
  pub readonly confidential: List<Bool>,
  pub readonly released_in: Map<Size, Int>,  // The release that first showed each cell.
  pub readonly layout: Layout,
  pub readonly cells: List<Size>,  // The draft's, row by row.
  pub readonly extra_blanks: Set<Size>,
  pub readonly is_guarded: Bool,
}
  claim are_totals(@grid, @totals.all)
  claim every cell: Size { @cells.has(cell) == is_in_layout(@grid, @layout, cell) }
  claim @confidential.size == @grid.businesses.size
  claim every cell in 0..@confidential.size { @confidential[cell] == is_confidential(@grid, cell) }

pub fn Proposal.new(
  take grid: Grid,
  take released_in: Map<Size, Int>,
  take layout: Layout,
  extra_blanks: [Size],
  is_guarded: Bool,
) -> Proposal {
  claim identical(result.grid, grid) and identical(result.released_in, released_in)
  claim result.layout == layout and result.is_guarded == is_guarded
  claim every cell: Size { result.extra_blanks.has(cell) == extra_blanks.has(cell) }

  (totals, confidential, cells) = (grid.totals(), grid.confidential(), layout.cells(grid))
  Proposal {
    grid,
    totals,
    confidential,
    released_in,
    layout,
    cells,
    extra_blanks: Set.of(extra_blanks),
    is_guarded,
  }
}

// A reader has these without the draft, so blanking one would hide nothing.
pub fn Proposal.is_already_known(self, cell: Size) -> Bool {
  claim result == (@released_in.has(cell) or @grid.businesses[cell] == 0)

  @released_in.has(cell) or @grid.is_empty(cell)
}

// Returns none if the figure is shown. An extra blank lapses once another release shows its figure.
pub fn Proposal.reason_to_blank(self, cell: Size) -> Reason? {
  claim if @released_in.has(cell) { result is none }
  claim if not @is_already_known(cell) {
    (result is not none) == (@confidential[cell] or @extra_blanks.has(cell))
  } else {
    result is none
  }

  claim if result is some(reason) {
    (reason is :confidential) == (1 <= @grid.businesses[cell] < @grid.min_businesses)
      and (reason is :extra) == not is_confidential(@grid, cell)
  }

  if @is_already_known(cell) { return none }
  if @confidential[cell] {
    return if @grid.has_too_few(cell) { :confidential } else { :marked }
  }

  if @extra_blanks.has(cell) { :extra } else { none }
}

// The cell as the public would see it, with none for a blank.
pub fn Proposal.figure(self, cell: Size) -> Int? {
  claim (result is none) == (@reason_to_blank(cell) is not none)
  claim if result is some(value) { value == @grid.values[cell] } else { not @released_in.has(cell) }

  if @reason_to_blank(cell) is none { some(@grid.values[cell]) } else { none }
}

// The cells that a reader would have, before any subtraction, if the draft were published.
pub fn Proposal.public(self) -> List<Bool> {
  claim result.size == @confidential.size
  claim every cell in 0..result.size {
    result[cell]
      == (@is_already_known(cell) or (@cells.has(cell) and @reason_to_blank(cell) is none))
  }

  in_draft = Set.of(@cells)
  List.filled_by(@confidential.size, cell => {
    @is_already_known(cell) or (in_draft.has(cell) and @reason_to_blank(cell) is none)
  })
}

// The public cells, and a lone business's own one if the reader is that business.
pub fn Proposal.known_to(self, business: Size?) -> List<Bool> {
  claim if business is some(cell) { is_with(result, @public(), cell) } else { result == @public() }

  var known = @public()
  if business is some(cell) { known[cell] = true }
  known
}

// The confidential cells that a reader could work out, whether or not they're in the draft.
pub fn Proposal.leaks(self) -> List<Size> {
  claim every cell in 0..@confidential.size {
    result.has(cell) == (@confidential[cell] and is_recoverable(@totals.all, @public(), cell))
  }

  claim every cell in result { cell < @confidential.size }

  known = @totals.recover(@public()).known
  List.filled_by(known.size, cell => Size(cell)).filter(cell => known[cell] and @confidential[cell])
}

// The other confidential cells that the draft would give to a lone business. Its own figures follow
// from its cell and the empty ones, so it has those already.
pub fn Proposal.inside_leaks(self) -> List<InsideLeak> {
  claim if is_safe(@totals.all, @public(), @confidential) {
    result.is_empty() == @tells_no_business(@already_known(), @public())
  }

  claim lists_inside_leaks(
    result,
    @grid.lone_businesses(),
    @totals.all,
    @already_known(),
    @public(),
    @confidential,
  )

  businesses = @grid.lone_businesses()
  (before, after) = (@already_known(), @public())
  leaks = lone_business.inside_leaks(@totals, before, after, @confidential, businesses)
  prove if leaks.first() is some(leak) {
    is_lone(@grid, leak.by)
      and is_leak_to(leak.by, leak.cell, @totals.all, before, after, @confidential)
  }

  leaks
}

// The confidential cells that a lone business can work out without the draft. What it has from the
// empty cells alone is just its own figures, so those are left out.
pub fn Proposal.exposed(self) -> List<InsideLeak> {
  claim lists_inside_leaks(
    result,
    @grid.lone_businesses(),
    @totals.all,
    @empty(),
    @already_known(),
    @confidential,
  )

  businesses = @grid.lone_businesses()
  lone_business.inside_leaks(@totals, @empty(), @already_known(), @confidential, businesses)
}

// No lone business can work out a confidential figure from `after` that it can't from `before`.
pub spec fn Proposal.tells_no_business(self, before: [Bool], after: [Bool]) -> Bool {
  every business: Size {
    if is_lone(@grid, business) {
      every cell: Size {
        not is_leak_to(business, cell, @totals.all, before, after, @confidential)
      }
    }
  }
}

// Blanks small figures until nothing leaks, even to a lone business if the table is guarded, and
// returns their cells. It keeps the blanks that are there. Returns none, and changes nothing, if
// what's already known leaks by itself.
pub fn Proposal.protect(edit self) -> List<Size>? {
  claim (result is not none) == is_safe(@totals.all, (old self).already_known(), @confidential)
  claim if result is not none { is_safe(@totals.all, @public(), @confidential) }
  claim if result is not none and @is_guarded { @tells_no_business(@already_known(), @public()) }
  claim if result is some(added) {
    every cell in added { @cells.has(cell) and not @released_in.has(cell) }
  }

  // It adds just the blanks that it returns, and drops none.
  claim every cell: Size {
    @extra_blanks.has(cell)
      == ((old self).extra_blanks.has(cell) or (result is some(added) and added.has(cell)))
  }

  claim identical(self, Proposal { ..old self, extra_blanks: @extra_blanks })

  (known, candidates) = (@already_known(), @shown_by_size())
  businesses: List<Size> = if @is_guarded { @grid.lone_businesses() } else { [] }
  added = try protection.choose_blanks(@totals, known, @confidential, candidates, businesses)
  @extra_blanks.extend(added)
  prove @already_known() == known
  prove protection.is_shown_without(@public(), known, candidates, added)
  added
}

fn Proposal.empty(self) -> List<Bool> {
  claim result.size == @confidential.size
  claim every cell in 0..result.size { result[cell] == (@grid.businesses[cell] == 0) }

  List.filled_by(@confidential.size, cell => @grid.is_empty(cell))
}

pub fn Proposal.already_known(self) -> List<Bool> {
  claim result.size == @confidential.size
  claim every cell in 0..result.size { result[cell] == @is_already_known(cell) }

  List.filled_by(@confidential.size, cell => @is_already_known(cell))
}

// The cells that aren't blank, largest first. Among equals, a total comes before its parts.
fn Proposal.shown_by_size(self) -> List<Size> {
  claim every cell in result { @cells.has(cell) }
  claim every cell in @cells {
    if @reason_to_blank(cell) is none { result.has(cell) }
  }

  @cells
    .filter(cell => @reason_to_blank(cell) is none)
    .sorted_by(cell => (-@grid.values[cell].abs(), cell))
}
