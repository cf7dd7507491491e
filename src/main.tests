// Tests of the server as a whole. Those of each subject have a file in scenes/.
import server/access_test { Customer }
import server/request_search
import server/scenarios { kill, start }
import ./scenes/helpers/loads { load_as_separate, near_copy }
import ./scenes/helpers/office { admin, hire, with_server, with_token }
import ./scenes/helpers/requests {
  add_draft, approve, guard, listed_ids, mark, protect, set_blanks, steps_by, steps_to_hull_mining,
}

with scenarios
with Keys, KeyChecks = office.fake_keys()

test "the server only starts with an ADMIN_TOKEN of 16 bytes or more" {
  with_server(() => {
    kill()
    since = scenarios.checkpoint()
    Keys.put("ADMIN_TOKEN", "a".repeat(15).bytes)
    start([])
    expect since.exit_codes() == [2] and since.was_logged("ADMIN_TOKEN")

    token = "a".repeat(16)
    Keys.put("ADMIN_TOKEN", token.bytes)
    start([])
    expect listed_ids(with_token("admin", token).get("/accounts")) == [1]
  })
}

fn set_up_office(name: Str) -> Customer {
  (sam, olga) = (hire(name, :statistician), hire("{name}'s officer", :officer))
  loaded = sam.get("/tables").int_at("items.size")
  _ = load_as_separate(sam, near_copy(name, south_retail: 2000 + loaded))

  // This leaves a name free, so that the search has a table that it can load again.
  spare = load_as_separate(sam, near_copy("spare", 1)).int_at("id")
  _ = sam.delete("/tables/{spare}")
  (first, second) = (add_draft(sam, "North Hull"), add_draft(sam, "Hull York"))
  _ = steps_to_hull_mining(olga, first)
  _ = steps_by(olga, first, "York/Mining", "Hull/Mining")
  _ = (guard(olga), olga.get("/tables/1/exposed"))
  _ = set_blanks(sam, second, "York/Retail")
  _ = mark(sam, "South/Farming")
  _ = approve(olga, first, protect(sam, first).int_at("revision"))

  // Without an example, the search would spend most of its time looking for a way to list these.
  _ = admin().get("/accounts")
  Customer { people: [sam, olga] }
}

test "no generated request panics or gets a 500" (seed: request_search.Seed) {
  set_time_limit(5m)

  // Only an admin may call these two, and a new token would lock the search out.
  request_search.run(
    with_server,
    seed,
    set_up_office,
    except: ["POST /accounts", "POST /accounts/:id/token"],
    requests: 100,
  )
}
