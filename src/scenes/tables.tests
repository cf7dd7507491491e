// Loading a table, and showing it.
import json
import keys
import server/scenarios { kill, start }
import ../samples { categories, figure }
import ./helpers/loads { NewTable, example, load, load_as_separate, load_with, near_copy }
import ./helpers/office { with_staff, with_table }
import ./helpers/requests { expect_bad_field }

with scenarios
with Keys, keys.KeyChecks = office.fake_keys()

test "a loaded table has its totals, and outlasts a restart" {
  with_table((sam, olga) => {
    expect load_as_separate(sam, near_copy("Wages", 1)).int_at("confidential_cells") == 1
    kill()
    start([])
    expect olga.get("/tables").text_at("items.1.name") == "Wages"
    shown = olga.get("/tables/1")
    expect shown.text_at("regions.3.parent") == "North"
    expect shown.json_at("values.0") == "[4430,460,3300,670]"
    expect shown.json_at("businesses.3") == "[22,2,10,10]"
  })
}

test "the list of tables has just each one's id, name and minimum, and who loaded it" {
  with_table(example(), (_, olga) => {
    expect olga.get("/tables").json_at("items")
      == `[{"id":1,"name":"Turnover, 2026","min_businesses":3,"loaded_by":2}]`
  })
}

test "a bad table is refused, and the reply says where" {
  with_table((sam, _) => {
    expect load(sam, NewTable {}).text_at("code") == "name_taken"
    wrong_total = load(sam, NewTable { name: "Wages", figures: [figure("UK", "All", 1)] })
    expect_bad_field(wrong_total, "figures[0]")
    for (path, bad) in [
      ("figures.0.value", "70.5"),
      ("figures.0.businesses", "-2"),
      ("min_businesses", "1"),
    ] {
      expect load_with(sam, NewTable { name: "Wages" }, path, bad).status() == 400
    }

    expect load(sam, NewTable { name: "a\u{0}b" }).status() == 400
    expect sam.get("/tables").int_at("items.size") == 1
  })
}

// ## Limits

test "a code has up to 40 characters, and a name up to 200" {
  with_staff((sam, _) => {
    (path, field, limit) = each(
      ("regions.5.code", "regions[5].code", 40),
      ("regions.5.name", "regions[5].name", 200),
      ("name", "name", 200),
    )

    // No figure names this region, so its code can change.
    var table = example()
    table.regions += categories("Wales<UK")
    expect_bad_field(load_with(sam, table, path, json.quote("é".repeat(limit + 1))), field)
    expect load_with(sam, table, path, json.quote("é".repeat(limit))).status() == 201
  })
}

test "a figure has up to a billion businesses" {
  with_staff((sam, _) => {
    path = "figures.1.businesses"
    expect_bad_field(load_with(sam, example(), path, "1000000001"), "figures[1]")
    expect load_with(sam, example(), path, "1000000000").status() == 201
  })
}

fn table_of_regions(count: Size) -> NewTable {
  parts = List.filled_by(count - 1, at => "{at}<UK").join(" ")
  NewTable { regions: categories("UK {parts}"), industries: categories("All"), figures: [] }
}

test "a table has up to 5,000 regions" {
  with_staff((sam, _) => {
    expect_bad_field(load(sam, table_of_regions(5_001)), "regions")
    expect load(sam, table_of_regions(5_000)).status() == 201
  })
}
