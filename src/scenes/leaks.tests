// A draft's leaks, and the steps that lead to them.
import keys
import server/scenarios { anonymous }
import ./helpers/loads { load_as_separate, near_copy }
import ./helpers/office { with_table }
import ./helpers/requests {
  add_draft, add_part, approve, protect, set_blanks, steps_to_hull_mining,
}

with scenarios
with Keys, keys.KeyChecks = office.fake_keys()

test "a leak is listed, and shown step by step" {
  with_table((sam, olga) => {
    id = add_draft(sam, "UK South York")
    expect olga.get("/drafts/{id}/leaks").json_at("leaks")
      == `[{"region":"Hull","industry":"Mining","value":70,"businesses":2}]`

    chain = steps_to_hull_mining(olga, id)
    expect chain.int_at("steps.size") == 2 and chain.int_at("steps.1.value") == 70
    expect chain.json_at("steps.1.terms.0")
      == `{"region":"North","industry":"Mining","value":160,"source":"earlier_step","step":1}`
  })
}

test "a draft that doesn't leak has no steps to show" {
  with_table((sam, _) => {
    id = add_draft(sam, "UK York")
    expect sam.get("/drafts/{id}/leaks").int_at("leaks.size") == 0
    expect steps_to_hull_mining(sam, id).status() == 404
    expect sam.get("/drafts/{id}/steps?region=Paris&industry=All").status() == 404
  })
}

// ## Chains through earlier releases

test "a chain runs through earlier releases, whose figures can't be blanked" {
  with_table((sam, olga) => {
    for regions in ["UK", "South"] {
      expect approve(olga, add_draft(sam, regions)).status() == 201
    }

    id = add_draft(sam, "UK York")
    expect approve(olga, id).text_at("code") == "leaks"
    chain = steps_to_hull_mining(olga, id)
    expect chain.int_at("steps.0.terms.0.release") == 1
    expect chain.int_at("steps.0.terms.1.release") == 2
    expect set_blanks(sam, id, "UK/Mining").text_at("code") == "already_known"

    expect approve(olga, id, protect(sam, id).int_at("revision")).status() == 201
    expect anonymous().get("/releases/3").json_at("sheet.figures")
      == "[[4430,460,3300,670],[920,null,800,null]]"
  })
}

test "a chain runs through every earlier release, however old" {
  with_table((sam, olga) => {
    // Ten releases of one figure each. Only the first two have anything to do with mining.
    for (regions, industries) in [("UK South", "Mining"), ("UK South North York", "Retail All")] {
      for region in regions.words() {
        for industry in industries.words() {
          expect approve(olga, add_part(sam, region, industry)).status() == 201
        }
      }
    }

    id = add_part(sam, "York", "Mining")
    expect approve(olga, id).text_at("code") == "leaks"
    chain = steps_to_hull_mining(olga, id)
    expect chain.int_at("steps.0.terms.0.release") == 1
    expect chain.int_at("steps.0.terms.1.release") == 2
    expect set_blanks(sam, add_draft(sam, "UK"), "UK/Mining").text_at("code") == "already_known"
  })
}

test "one table's releases don't count as another's" {
  with_table((sam, olga) => {
    _ = load_as_separate(sam, near_copy("Wages", 1))
    expect approve(olga, add_part(sam, "North", "Mining", table_id: 2)).status() == 201

    york = add_part(sam, "York", "Mining")
    expect protect(sam, york).int_at("blanks_added") == 0
    expect approve(olga, york).status() == 201
    expect approve(olga, add_part(sam, "York", "Mining", table_id: 2)).text_at("code") == "leaks"
  })
}
