// A slow reader that's written from the spec, and random tables to try it on. It shares no code
// with the program.
import random
import ./classification { Category }
import ./explanation { Working }
import ./grid { Given, MinBusinesses }

// ## The model

pub type Place = (Int, Int)  // A region and an industry.

// A tree is each category's parent, with -1 for the first.
pub data World {
  regions: List<Int>,
  industries: List<Int>,
  finest: Map<Place, Given>,
  min_businesses: MinBusinesses,
  marked: List<Place> = [],  // In the table's order.
}

fn children(tree: [Int], parent: Int) -> List<Int> {
  List.filled_by(tree.size, at => at).filter(at => tree[at] == parent)
}

fn leaves(tree: [Int], top: Int) -> List<Int> {
  below = children(tree, top)
  if below.is_empty() { [top] } else { below.flat_map(child => leaves(tree, child)) }
}

pub fn pairs(regions: [Int], industries: [Int]) -> List<Place> {
  regions.flat_map(region => industries.map(industry => (region, industry)))
}

pub fn World.places(self) -> List<Place> {
  pairs(List.filled_by(@regions.size, at => at), List.filled_by(@industries.size, at => at))
}

fn World.inside(self, place: Place) -> List<Given> {
  pairs(leaves(@regions, place.0), leaves(@industries, place.1))
    .filter_map(leaf => @finest.get(leaf).map(figure => copy figure))
}

pub fn World.value(self, place: Place) -> Int { @inside(place).sum(figure => figure.value) }

pub fn World.businesses(self, place: Place) -> Int {
  @inside(place).sum(figure => figure.businesses)
}

pub fn World.has_too_few(self, place: Place) -> Bool { 1 <= @businesses(place) < @min_businesses }

// The finest figures, and the totals that are marked.
pub fn World.figures(self) -> List<Given> {
  (@finest.keys() + @marked.filter(place => not @finest.has(place))).map(place => Given {
    region: "{place.0}",
    industry: "{place.1}",
    value: @value(place),
    businesses: @businesses(place),
    confidential: @marked.has(place),
  })
}

pub fn World.empty_places(self) -> List<Place> {
  @places().filter(place => @businesses(place) == 0)
}

// This reader also uses totals that skip levels, or split both ways at once.
fn World.totals(self) -> List<List<Place>> {
  var totals = List<List<Place>>()
  for (region, industry) in @places() {
    for rows in splits(@regions, region) {
      for columns in splits(@industries, industry) {
        parts = pairs(rows, columns)
        if not parts.has((region, industry)) { totals.push([(region, industry)] + parts) }
      }
    }
  }

  totals
}

fn splits(tree: [Int], top: Int) -> List<List<Int>> {
  below = children(tree, top)
  if below.is_empty() { [[top]] } else { [[top], below, leaves(tree, top)] }
}

// `place` is its finest cell, and `own` has that and the totals that describe it alone.
pub data LoneBusiness { place: Place, own: List<Place> }

fn World.lone_businesses(self) -> List<LoneBusiness> {
  @finest.keys().sorted().filter(place => @businesses(place) == 1).map(place => LoneBusiness {
    place,
    own: @places().filter(over => {
      @businesses(over) == 1
        and pairs(leaves(@regions, over.0), leaves(@industries, over.1)).has(place)
    }),
  })
}

pub data Reader { totals: List<List<Place>>, confidential: List<Place>, lone: List<LoneBusiness> }

pub fn World.reader(self) -> Reader {
  Reader {
    totals: @totals(),
    confidential: @places().filter(place => @has_too_few(place) or @marked.has(place)),
    lone: @lone_businesses(),
  }
}

pub fn Reader.leaks(self, public: [Place]) -> List<Place> {
  var known = Set.of(public)
  loop {
    before = known.size
    for total in @totals {
      if total.count(place => not known.has(place)) == 1 { known.extend(total) }
    }

    if known.size == before { return @confidential.filter(place => known.has(place)) }
  }
}

// The confidential figures, other than its own, that the business can work out.
pub fn Reader.found_by(self, business: LoneBusiness, public: [Place]) -> List<Place> {
  @leaks(public + [business.place]).filter(place => not business.own.has(place))
}

// Each figure, with the first business for which it's an inside leak.
pub fn Reader.inside_leaks(self, released: [Place], shown: [Place]) -> List<(Place, Place)> {
  leaks = @leaks(released + shown)
  @with_first_business(@lone.map(business => {
    exposed = @found_by(business, released)
    @found_by(business, released + shown).filter(place => not (exposed + leaks).has(place))
  }))
}

pub fn Reader.exposed(self, released: [Place]) -> List<(Place, Place)> {
  @with_first_business(@lone.map(business => @found_by(business, released)))
}

// `found` has a list for each lone business.
fn Reader.with_first_business(self, found: [List<Place>]) -> List<(Place, Place)> {
  @confidential.filter_map(place => {
    (place, @lone[try found.find_where(places => places.has(place))].place)
  })
}

pub fn Reader.is_safe(self, released: [Place], shown: [Place], is_guarded: Bool) -> Bool {
  @leaks(released + shown).is_empty()
    and (not is_guarded or @inside_leaks(released, shown).is_empty())
}

// Shows each figure that it safely can, largest first, and returns the others.
pub fn expected_blanks(
  world: World,
  reader: Reader,
  known: [Place],
  wanted: [Place],
  is_guarded: Bool,
) -> List<Place> {
  var shown = List<Place>(), blanks = List<Place>()
  for place in wanted.sorted_by(each_place => (-world.value(each_place).abs(), each_place)) {
    if reader.is_safe(known, shown + [place], is_guarded) {
      shown.push(place)
    } else {
      blanks.push(place)
    }
  }

  blanks
}

// The same table, with these places marked as well.
pub fn World.with_marks(self, places: [Place]) -> World {
  World { ..self, marked: Set.of(@marked + places).keys().sorted() }
}

// The position of the first place that has no businesses, or else of the first that would leak at
// once if it were marked.
pub fn World.refused_mark(self, places: [Place], released: [Place]) -> Size? {
  leaks = @with_marks(places).reader().leaks(released)
  places.find_where(place => @businesses(place) == 0)
    else places.find_where(place => leaks.has(place))
}

// Takes the steps as a reader would, with only the public figures to start from.
pub fn expect_replay(world: World, reader: Reader, public: [Place], steps: [Working], goal: Place) {
  var known = Map.of(public, place => (place, world.value(place)))
  for step in steps {
    found = place_named(step.region, step.industry)
    used = step.terms.map(term => place_named(term.region, term.industry))
    expect reader.totals.any(total => Set.of(total) == Set.of([found] + used))

    values = used.map(place => known.get(place) else panic("a step uses a hidden figure"))
    expect values == step.terms.map(term => term.value)
    known[found] = match step.operation {
      :add => values.sum()
      :subtract => values[0] - values[1..].sum()
    }

    expect known.get(found) == step.value
  }

  expect known.get(goal) == world.value(goal)
}

// ## Tables that are alike

// What a statistician sends to load a table, apart from its name and its minimum. The rules below
// are for one that gives no totals.
pub data Upload { regions: List<Category>, industries: List<Category>, figures: List<Given> }

fn is_inside(categories: [Category], code: Str, top: Str) -> Bool {
  code == top or categories.any(category => {
    category.code == code and category.parent is some(parent) and is_inside(categories, parent, top)
  })
}

fn Upload.inside(self, region: Str, industry: Str) -> List<Given> {
  @figures.filter(given => {
    is_inside(@regions, given.region, region) and is_inside(@industries, given.industry, industry)
  })
}

fn added_up(figures: [Given]) -> (Int, Int) {
  (figures.sum(given => given.value), figures.sum(given => given.businesses))
}

// For each figure that has businesses, whether the other table has it too, at any level.
fn Upload.matches(self, other: Upload) -> List<Bool> {
  @figures
    .filter(given => given.businesses > 0)
    .map(given => added_up(other.inside(given.region, given.industry)) == added_up([given]))
}

pub fn Upload.resembles(self, other: Upload) -> Bool {
  [@matches(other), other.matches(self)].any(
    matches => matches.count(is_match => is_match) > matches.count(is_match => not is_match)
  )
}

pub fn Upload.is_copy_of(self, other: Upload) -> Bool {
  added_up(@figures) == added_up(other.figures)
    and added_up(@figures).1 > 0
    and not (@matches(other).has(false) and other.matches(self).has(false))
}

// ## Random tables

fn random_tree(edit rng: random.Rng) -> List<Int> {
  List.filled_by(1 + rng.below(7), at => if at == 0 { -1 } else { rng.below(at) })
}

pub fn random_world(edit rng: random.Rng) -> World {
  (regions, industries) = (random_tree(edit rng), random_tree(edit rng))
  var finest = Map<Place, Given>()
  has_many_lone = rng.below(3) == 0
  for place in pairs(leaves(regions, 0), leaves(industries, 0)) {
    is_lone = has_many_lone and rng.below(4) == 0
    businesses = if is_lone { 1 } else { [0, 1, 2, 3, 3, 4, 9, 9, 9, 9][rng.below(10)] }
    if businesses == 0 { continue }

    // There are few values, so that ties are common.
    value = rng.below(12) - 2
    finest[place] = Given { region: "{place.0}", industry: "{place.1}", value, businesses }
  }

  var world = World {
    regions,
    industries,
    finest,
    min_businesses: [2, 3, 3, 3, 4, 10][rng.below(6)],
  }

  if rng.below(2) == 0 {
    world.marked = world.places().filter(place => world.businesses(place) > 0 and rng.below(8) == 0)
  }

  world
}

pub fn random_subset(edit rng: random.Rng, count: Size) -> List<Size> {
  var all = List.filled_by(count, at => Size(at))
  rng.shuffle(edit all)
  copy all[..1 + rng.below(count)]
}

// Up to three places, which may be the same.
pub fn World.random_places(self, edit rng: random.Rng) -> List<Place> {
  List.filled_by(rng.below(4), _ => (rng.below(@regions.size), rng.below(@industries.size)))
}

pub fn World.upload(self) -> Upload {
  Upload {
    regions: as_categories(@regions),
    industries: as_categories(@industries),
    figures: @finest.values(),
  }
}

// The same figures, as someone else might lay them out: in another order, with other headings and
// groups, perhaps in less detail, and with the empty cells written out.
pub fn World.rearranged(self, edit rng: random.Rng) -> Upload {
  (rows, columns) = (random_split(edit rng, @regions), random_split(edit rng, @industries))
  Upload {
    regions: regrouped(edit rng, rows),
    industries: regrouped(edit rng, columns),
    figures: pairs(rows, columns).map(place => Given {
      region: "{place.0}",
      industry: "{place.1}",
      value: @value(place),
      businesses: @businesses(place),
    }),
  }
}

fn random_split(edit rng: random.Rng, tree: [Int]) -> List<Int> {
  choices = splits(tree, 0)
  var chosen = copy choices[rng.below(choices.size)]
  rng.shuffle(edit chosen)
  chosen
}

fn regrouped(edit rng: random.Rng, finest: [Int]) -> List<Category> {
  groups = [
    Category { code: "all", name: "All" },
    Category { code: "some", name: "Some", parent: "all" },
  ]

  copy groups[..] + finest.map(at => {
    Category { code: "{at}", name: "Number {at}", parent: groups[rng.below(2)].code }
  })
}

// The same figures, or those of one region and one industry, with any share of them corrected and
// some of them marked.
pub fn World.related(self, edit rng: random.Rng) -> Upload {
  var upload = if rng.below(3) == 0 { @rearranged(edit rng) } else { @upload() }
  if rng.below(2) == 0 { upload = upload.extract(edit rng) }

  quarters_corrected = rng.below(4)
  for edit given in upload.figures {
    if given.businesses == 0 or rng.below(4) >= quarters_corrected { continue }

    match rng.below(3) {
      0 => given.value += 1
      1 => given.businesses += 1
      else => (given.value, given.businesses) = (0, 0)
    }
  }

  for edit given in upload.figures {
    given.confidential = given.businesses > 0 and rng.below(4) == 0
  }

  upload
}

fn Upload.extract(self, edit rng: random.Rng) -> Upload {
  (regions, industries) = (random_branch(edit rng, @regions), random_branch(edit rng, @industries))
  figures = @inside(regions[0].code, industries[0].code)
  Upload { regions, industries, figures }
}

fn random_branch(edit rng: random.Rng, categories: [Category]) -> List<Category> {
  top = categories[rng.below(min(categories.size, 3))].code
  var branch = categories.filter(category => is_inside(categories, category.code, top))
  branch[0].parent = none
  branch
}

pub fn as_categories(tree: [Int]) -> List<Category> {
  List.filled_by(tree.size, at => {
    Category { code: "{at}", name: "{at}", parent: if at == 0 { none } else { "{tree[at]}" } }
  })
}

pub fn place_named(region: Str, industry: Str) -> Place {
  (region.to_int() else panic("a code is a number"), industry.to_int() else panic("so is this"))
}
