// The nested regions, or the nested industries, of a table. A category goes by its position.
import error
import json { Json }

const max_categories = 5_000

pub type Code = Text where 1 <= it.char_count() <= 40
pub type Name = Text where 1 <= it.char_count() <= 200

pub data Category { code: Code, name: Name, parent: Code? = none }
pub Category is Json { is_saved = true }

// The first category is the overall total, and each of the others comes after its parent.
pub type Classification {
  pub readonly categories: List<Category>,
  pub readonly children: List<List<Size>>,
  positions: Map<Text, Size>,
}
  claim @categories.size >= 1
  claim has_positions(@categories, @positions)
  claim @children.size == @categories.size and lists_children(@categories, @children)

// Each code leads to its own category, so no two are the same.
spec fn has_positions(categories: [Category], positions: Map<Text, Size>) -> Bool {
  (every at, category in categories { positions.get(category.code) is some(found) and found == at })
    and every code, at in positions { at < categories.size and categories[at].code == code }
}

// The category at `child` names the one at `parent` as its parent.
pub spec fn is_child(categories: [Category], child: Int, parent: Int) -> Bool {
  0 <= child < categories.size
    and 0 <= parent < categories.size
    and categories[child].parent is some(code)
    and code == categories[parent].code
}

// Each category has all of its children and no others, once each. They come after it.
spec fn lists_children(categories: [Category], children: [List<Size>]) -> Bool {
  every parent, listed in children {
    (every child in listed { child > parent and is_child(categories, child, parent) })
      and (every child in 0..categories.size {
        if is_child(categories, child, parent) { listed.has(child) }
      })
      and every at in 1..listed.size { listed[at - 1] < listed[at] }
  }
}

// Fails with a 400 about `field` unless the categories form one tree.
pub fn Classification.new(field: Str, take categories: List<Category>) -> Classification {
  claim if succeeds { result.categories == categories }

  if not 1 <= categories.size <= max_categories {
    fail invalid(field, "must have 1 to {max_categories} categories")
  }

  var children = List.filled(categories.size, List<Size>()), positions = Map<Text, Size>()
  for at, category in categories {
    invariant has_positions(categories[..at], positions)
    invariant every earlier in categories[..at] {
      if earlier.parent is some(code) { positions.has(code) }
    }

    invariant lists_children(categories[..at], children)

    if positions.has(category.code) { fail invalid("{field}[{at}].code", "is used twice") }

    if category.parent is some(code) {
      parent = positions.get(code)
        else fail invalid("{field}[{at}].parent", "must be the code of an earlier category")
      children[parent].push(at)
    } else if at > 0 {
      fail invalid("{field}[{at}].parent", "is needed, since only the first category has none")
    }

    positions[category.code] = at
  }

  Classification { categories, children, positions }
}

pub fn Classification.count(self) -> Size { @categories.size }

pub fn Classification.find(self, code: Str) -> Size? {
  claim if result is some(at) { at < @categories.size and @categories[at].code == code }
  claim every at, category in @categories {
    if category.code == code { result is some(found) and found == at }
  }

  @positions.get(code)
}

// Returns the positions of these codes, or of every category if there's no list. Fails with a 400
// about `field` unless they're some of the codes, once each.
pub fn Classification.select(self, field: Str, codes: List<Code>?) -> List<Size> {
  claim if succeeds {
    every position in result { position < @categories.size }
  }

  claim if succeeds and codes is some(asked) {
    result.size == asked.size and every at, code in asked { @categories[result[at]].code == code }
  }

  claim if succeeds and codes is none {
    result.size == @categories.size and every at, position in result { position == at }
  }

  wanted = codes else return List.filled_by(@count(), at => Size(at))
  if wanted.is_empty() { fail invalid(field, "can't be empty") }

  var selected = Set<Size>()
  for at, code in wanted {
    position = @find(code) else fail invalid("{field}[{at}]", "isn't in the table")
    if not selected.add(position) { fail invalid("{field}[{at}]", "is listed twice") }
  }

  selected.keys()
}

// Returns a 400 that names the request's field.
pub fn invalid(field: Str, take reason: error.Sentence) -> error.Error {
  error.with_field(error.bad_request(reason), field)
}
