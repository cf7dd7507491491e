// What a lone business can work out: inside leaks, their steps, and what is exposed.
import json
import keys
import server/scenarios { Reply, anonymous }
import ../explanation { Working }
import ../grid { Figure }
import ../samples { counting, lone_miner, marking }
import ./helpers/loads { NewTable }
import ./helpers/office { with_table }
import ./helpers/requests {
  add_draft, add_part, approve, figures_of, guard, inside_leaks, protect, steps_by, york_by_hull,
}

with scenarios
with Keys, keys.KeyChecks = office.fake_keys()

// Each step's numbers, and then the source of each of its terms.
fn workings(reply: Reply) -> List<Text> {
  json.decode<List<Working>>(reply.json_at("steps")).map(step => {
    numbers = step.text.split_text(" = ").list()[2..].join(" = ")
    "{numbers}: {step.terms.map(term => term.source.name).join(" ")}"
  })
}

test "a lone business can subtract its own blank" {
  with_table(NewTable { figures: lone_miner() }, confidential_cells: 2, (sam, olga) => {
    id = add_part(sam, "North Hull York", "Mining")
    expect figures_of(olga, id) == "[[160],[null],[null]]"
    listed = olga.get("/drafts/{id}/leaks")
    expect listed.json_at("leaks") == "[]" and listed.json_at("inside_leaks") == york_by_hull
    expect workings(steps_by(olga, id, "York/Mining", "Hull/Mining"))
      == ["160 - 70 = 90: this_draft own_figure"]

    expect approve(olga, id).text_at("code") == "leaks"
    expect protect(sam, id).int_at("blanks_added") == 1
    expect figures_of(olga, id) == "[[null],[null],[null]]" and approve(olga, id, 2).status() == 201
  })
}

test "steps by a business need a lone one, and a hidden figure that it has to work out" {
  with_table(NewTable { figures: lone_miner() }, confidential_cells: 2, (sam, olga) => {
    id = add_part(sam, "North Hull York", "Mining")
    path = "/drafts/{id}/steps?region=York&industry=Mining"
    expect olga.get(path).status() == 404
    for half in ["by_region=Hull", "by_industry=Mining", "by_region=", "by_region=&by_industry="] {
      expect olga.get("{path}&{half}").status() == 400
    }

    for business in ["York/Mining", "South/Retail", "Paris/Mining"] {
      expect steps_by(olga, id, "York/Mining", business).status() == 404
    }

    // Two businesses could work this out together, but they aren't a lone one.
    expect steps_by(olga, id, "Hull/Mining", "York/Mining").status() == 404
    for cell in ["North/Mining", "Hull/Mining", "Hull/Retail", "Paris/Mining"] {
      expect steps_by(olga, id, cell, "Hull/Mining").status() == 404
    }
  })
}

test "a figure that anyone can work out isn't listed as an inside leak" {
  with_table(NewTable { figures: lone_miner() }, confidential_cells: 2, (sam, olga) => {
    id = add_draft(sam, "UK North South Hull York")
    leaks = json.decode<List<Figure>>(olga.get("/drafts/{id}/leaks").json_at("leaks"))
    expect leaks.map(leak => "{leak.region}/{leak.industry}") == ["Hull/Mining", "York/Mining"]
    expect inside_leaks(olga, id).is_empty()
  })
}

test "a lone business's chain runs through earlier releases" {
  with_table(NewTable { figures: lone_miner() }, confidential_cells: 2, (sam, olga) => {
    expect approve(olga, add_part(sam, "UK", "Mining")).status() == 201
    id = add_part(sam, "South", "Mining")
    expect inside_leaks(olga, id) == ["York/Mining by Hull/Mining"]
    chain = steps_by(olga, id, "York/Mining", "Hull/Mining")
    expect chain.int_at("steps.0.terms.0.release") == 1
    expect workings(chain)
      == ["460 - 300 = 160: earlier_release this_draft", "160 - 70 = 90: earlier_step own_figure"]

    _ = protect(sam, id)
    expect figures_of(olga, id) == "[[null]]"
  })
}

test "two lone businesses in a total give each other away" {
  figures = counting("Hull/Mining=1 Hull/Farming=1")
  with_table(NewTable { figures }, confidential_cells: 2, (sam, olga) => {
    id = add_draft(sam, "Hull")
    expect figures_of(olga, id) == "[[610,null,500,null]]"
    expect inside_leaks(olga, id) == ["Hull/Mining by Hull/Farming", "Hull/Farming by Hull/Mining"]
    _ = protect(sam, id)
    expect figures_of(olga, id) == "[[610,null,null,null]]"
  })
}

test "three lone businesses in a total protect each other" {
  figures = counting("Hull/Mining=1 Hull/Retail=1 Hull/Farming=1")
  with_table(NewTable { figures }, confidential_cells: 3, (sam, olga) => {
    id = add_draft(sam, "Hull")
    expect figures_of(olga, id) == "[[610,null,null,null]]" and inside_leaks(olga, id).is_empty()
    expect approve(olga, id).status() == 201
  })
}

test "a business's own total is no inside leak, but it can lead to one" {
  var figures = marking("South/Mining", counting("Hull/Mining=1"))
  figures.retain(given => not (given.region == "York" and given.industry == "Mining"))
  with_table(NewTable { figures }, confidential_cells: 3, (sam, olga) => {
    north = add_part(sam, "North Hull York", "Mining")
    expect figures_of(olga, north) == "[[null],[null],[0]]" and inside_leaks(olga, north).is_empty()

    id = add_part(sam, "UK", "Mining")
    expect figures_of(olga, id) == "[[370]]"
    expect inside_leaks(olga, id) == ["South/Mining by Hull/Mining"]
    expect workings(steps_by(olga, id, "South/Mining", "Hull/Mining"))
      == ["70 + 0 = 70: own_figure no_businesses", "370 - 70 = 300: this_draft earlier_step"]

    // Only its finest cell names the business.
    expect steps_by(olga, id, "North/Mining", "Hull/Mining").int_at("steps.size") == 1
    expect steps_by(olga, id, "South/Mining", "North/Mining").status() == 404

    _ = protect(sam, id)
    expect figures_of(olga, id) == "[[null]]"
  })
}

test "what a release gave to a lone business is exposed, and is no inside leak of a later draft" {
  figures = counting("York/Farming=1", lone_miner())
  with_table(NewTable { figures, guarded: false }, confidential_cells: 3, (sam, olga) => {
    north = add_part(sam, "North", "Mining")
    expect olga.get("/tables/1/exposed").body == `{"exposed":[]}`
    expect approve(olga, north).status() == 201 and guard(olga).status() == 200
    expect sam.get("/tables/1/exposed").json_at("exposed") == york_by_hull
    expect sam.get("/tables/99/exposed").status() == 404

    south = add_draft(sam, "South")
    expect inside_leaks(olga, south).is_empty() and approve(olga, south).status() == 201
    expect not anonymous().get("/releases/2").json_at("sheet.figures").contains("null")

    // The Hull business uses what's exposed to it, and that's still kept from the York one.
    york = add_draft(sam, "York")
    expect figures_of(olga, york) == "[[920,null,800,null]]"
    expect olga.get("/drafts/{york}/leaks").json_at("leaks") == "[]"
    expect inside_leaks(olga, york) == [
      "Hull/Mining by York/Farming",
      "York/Mining by York/Farming",
      "York/Farming by Hull/Mining",
    ]

    _ = protect(sam, york)
    expect figures_of(olga, york) == "[[920,null,null,null]]"
    expect approve(olga, york, 2).status() == 201
    expect sam.get("/tables/1/exposed").json_at("exposed") == york_by_hull
  })
}
