// Loading a table, and showing it.
import keys
import server/scenarios { kill, start }
import ../samples { figure }
import ./helpers/loads { NewTable, load, load_as_separate, load_with, near_copy }
import ./helpers/office { with_table }

with scenarios
with Keys, keys.KeyChecks = office.fake_keys()

test "a loaded table has its totals, and outlasts a restart" {
  with_table((sam, olga) => {
    expect load_as_separate(sam, near_copy("Wages", 1)).int_at("confidential_cells") == 1
    kill()
    start([])
    expect olga.get("/tables").text_at("items.1.name") == "Wages"
    shown = olga.get("/tables/1")
    expect shown.text_at("regions.3.parent") == "North"
    expect shown.json_at("values.0") == "[4430,460,3300,670]"
    expect shown.json_at("businesses.3") == "[22,2,10,10]"
  })
}

test "a bad table is refused, and the reply says where" {
  with_table((sam, _) => {
    expect load(sam, NewTable {}).text_at("code") == "name_taken"
    wrong_total = load(sam, NewTable { name: "Wages", figures: [figure("UK", "All", 1)] })
    expect wrong_total.status() == 400 and wrong_total.text_at("field") == "figures[0]"
    for (path, bad) in [
      ("figures.0.value", "70.5"),
      ("figures.0.businesses", "-2"),
      ("min_businesses", "1"),
    ] {
      expect load_with(sam, NewTable { name: "Wages" }, path, bad).status() == 400
    }

    expect load(sam, NewTable { name: "a\u{0}b" }).status() == 400
    expect sam.get("/tables").int_at("items.size") == 1
  })
}
