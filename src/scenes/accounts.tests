// Accounts and their tokens.
import error
import json
import keys
import random
import sql
import server/db
import server/scenarios { Reply, TestClient, anonymous, start }
import server/test_db
import ../access { Role }
import ./helpers/office { admin, hire, with_server, with_staff, with_token, with_upgrade }
import ./helpers/requests { expect_bad_field, listed_ids }

with scenarios
with Keys, keys.KeyChecks = office.fake_keys()

test "only an admin hands out tokens, and a new token ends the last one" {
  with_server(() => {
    sam = hire("sam", each(Role.statistician, Role.officer))
    expect anonymous().post("/accounts/2/token", "").status() == 401
    expect sam.post("/accounts/2/token", "").status() == 403
    expect sam.post("/accounts", `{"name":"me","role":"officer"}`).status() == 403
    expect admin().post("/accounts/2/token", "").status() == 201
    expect sam.post("/accounts/2/token", "").status() == 401
  })
}

test "a request for a token gets a new one even under the same key, if the account exists" {
  with_staff((_, _) => {
    retrying = admin().with_header("idempotency-key", "k")
    replies = List.filled_by(2, _ => retrying.post("/accounts/2/token", ""))
    expect replies.map(reply => reply.status()) == [201, 201]
    expect replies.map(reply => with_token("sam", reply.text_at("token")).get("/tables").status())
      == [401, 200]
    expect admin().post("/accounts/99/token", "").status() == 404
  })
}

fn add_account_named(name: Str) -> Reply {
  admin().post("/accounts", json.object().text("name", name).text("role", "officer").finish())
}

test "an account's name has 1 to 100 characters" {
  with_server(() => {
    expect add_account_named("é".repeat(100)).status() == 201
    for name in ["é".repeat(101), ""] { expect_bad_field(add_account_named(name), "name") }
  })
}

test "an admin, and nobody else, can list the accounts, without their tokens" {
  with_server(() => {
    (sam, olga) = (hire("Sam", :statistician), hire("Olga", :officer))
    first_two = `{"id":1,"name":"admin","role":"admin"},{"id":2,"name":"Sam","role":"statistician"}`
    third = `{"id":3,"name":"Olga","role":"officer"}`
    expect admin().get("/accounts").json_at("items") == "[{first_two},{third}]"

    page = admin().get("/accounts?limit=2")
    expect page.json_at("items") == "[{first_two}]"
    expect admin().get("/accounts?limit=2&after={page.text_at("next")}").json_at("items")
      == "[{third}]"
    expect [anonymous(), sam, olga, hire("Ada", :admin)].map(one => one.get("/accounts").status())
      == [401, 403, 403, 200]
  })
}

// ## Account 1 and ADMIN_TOKEN

// Restarts the server with another ADMIN_TOKEN, and returns the admin who has that.
fn change_admin_token() -> TestClient {
  token = "the admin's next token for tests"
  Keys.put("ADMIN_TOKEN", token.bytes)
  start([])
  with_token("next admin", token)
}

test "only the current ADMIN_TOKEN signs in as account 1, and other tokens outlast a change" {
  with_server(() => {
    sam = hire("sam", :statistician)
    for client in [admin(), hire("ada", :admin)] {
      reply = client.post("/accounts/1/token", "")
      expect reply.status() == 409 and reply.text_at("code") == "uses_admin_token"
    }

    expect sam.post("/accounts/1/token", "").status() == 403
    next = change_admin_token()
    expect admin().get("/accounts").status() == 401 and next.get("/accounts").status() == 200
    expect sam.get("/tables").status() == 200
  })
}

test "a token that an older build issued for account 1 stops working, and no other does" {
  old_tokens: Sql = `
    insert into account (name, role) values ('Ada', 'admin');
    update account set token_hash = sha256(convert_to('the old token of ' || id, 'utf8'))
    `
  with_upgrade(:before_ending_first_token, [old_tokens], () => {
    statuses = [1, 2].map(id => {
      holder = with_token("account {id}", "the old token of {id}")
      holder.post("/accounts", `{"name":"Tom","role":"statistician"}`).status()
    })

    expect statuses == [401, 201]
  })
}

fn give_token(id: Int) -> Int {
  db.execute("update account set token_hash = 'x' where id = {id}")
}

test "the database refuses to keep a token for account 1" {
  with_server(() => {
    _ = hire("ada", :admin)
    with db.Pool = db.new_pool(), db.Db = test_db.of_scene() {
      expect give_token(1) fails error.Error { .. }
      expect give_token(2) == 1
    }
  })
}

// ## After a theft

// Adds accounts and issues tokens at random, as any admin that the thief has become so far. Returns
// every token that they've had.
fn steal_at_random(edit rng: random.Rng) -> List<TestClient> {
  var stolen: List<TestClient> = [admin()]
  for turn in 0..20 {
    (thief, role) = (stolen[rng.below(stolen.size)], Role.all[rng.below(Role.all.size)])
    _ = thief.post("/accounts", json.object().text("name", "Tom").text("role", role.name).finish())
    reply = thief.post("/accounts/{1 + rng.below(6)}/token", "")
    if reply.status() == 201 {
      stolen.push(with_token("thief {turn}", reply.text_at("token")))
    }
  }

  stolen
}

fn account_ids(client: TestClient) -> List<Int> {
  var ids = List<Int>(), after = ""
  loop {
    page = client.get("/accounts?limit=3&after={after}")
    ids += listed_ids(page)
    after = json.parse(page.body).at("next").opt_text() else return ids
  }
}

test "whatever a thief did with ADMIN_TOKEN, the steps in README.md shut them out" (seed: u32) {
  set_time_limit(5m)
  with_server(() => {
    _ = (hire("sam", :statistician), hire("olga", :officer))
    var rng = random.new(seed)
    stolen = steal_at_random(edit rng)

    next = change_admin_token()
    for id in account_ids(next).filter(id => id != 1) {
      expect next.post("/accounts/{id}/token", "").status() == 201
    }

    for thief in stolen { expect thief.get("/tables").status() == 401 }
  })
}
