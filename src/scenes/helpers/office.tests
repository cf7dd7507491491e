// Starts the real server beside its own database, on a simulated network and clock, and gives it
// staff.
import json
import keys { FakeKeys }
import sql
import tasks
import server/db { Schema }
import server/scenarios { Reply, TestClient, as_user }
import server/test_db
import ../../access { Role }
import ../../database
import ../../main
import ./loads { NewTable, load }

const admin_token: Str = "the admin's token for tests"

// ## Starting

// Each file of scenes provides these. The test database accepts any client, so its password is
// empty.
pub fn fake_keys() -> FakeKeys {
  FakeKeys.with_keys([("DATABASE_URL", "".bytes), ("ADMIN_TOKEN", admin_token.bytes)])
}

pub fn with_server(scene: fn()) { test_db.run(main.main, database.Migrations.steps, scene) }

// The schemas that earlier builds left, each by what came next, and how many migrations it had.
pub table OldSchema         | migrations: Size {
  before_separate_from      | 10
  before_guards             | 13
  before_later_marks        | 16
  before_ending_first_token | 19
}

// Starts the server on a database that has this schema and these rows.
pub fn with_upgrade(schema: OldSchema, inserts: [Sql], scene: fn()) {
  test_db.run(main.main, database.Migrations.steps[..schema.migrations], inserts: inserts, scene)
}

// Runs the scene with a statistician and an officer, who are accounts 2 and 3.
pub fn with_staff(scene: fn(TestClient, TestClient)) {
  with_server(() => scene(hire("sam", :statistician), hire("olga", :officer)))
}

// The same, once this is loaded as table 1.
pub fn with_table(
  table: NewTable = NewTable {},
  confidential_cells: Int = 1,
  scene: fn(TestClient, TestClient),
) {
  with_staff((sam, olga) => {
    loaded = load(sam, table)
    expect loaded.int_at("id") == 1 and loaded.int_at("confidential_cells") == confidential_cells
    scene(sam, olga)
  })
}

// ## Callers

pub fn with_token(name: Str, token: Str) -> TestClient {
  as_user(name).with_header("authorization", "Bearer {token}")
}

pub fn admin() -> TestClient { with_token("admin", admin_token) }

pub fn hire(name: Str, role: Role) -> TestClient {
  body = json.object().text("name", name).text("role", role.name).finish()
  id = admin().post("/accounts", body).int_at("id")
  with_token(name, admin().post("/accounts/{id}/token", "").text_at("token"))
}

// ## Holding a request up

pub type Lock = drafts | saving_marks | deleting_guards | deleting_tables

// Makes the request, and calls `meanwhile` once its transaction has begun but is waiting for the
// lock.
pub fn held_up(lock: Lock, request: fn() -> Reply, meanwhile: fn() -> Int) -> (Reply, Int) {
  until = Clock.now() + 600ms
  (_, reply, result_meanwhile) = tasks.all(
    () => {
      with db.Pool = db.new_pool(), db.Db = test_db.of_scene() {
        db.transaction(tx => {
          match lock {
            :drafts => tx.execute("lock table draft")
            :saving_marks => tx.execute("lock table later_marks in share mode")
            :deleting_guards => tx.execute("lock table guard in share mode")
            :deleting_tables => tx.execute("lock table stat_table in share mode")
          }

          // A transaction can't sleep, but each statement takes some of the test's time.
          while Clock.now() < until { _ = tx.one<Int>("select 1") }
        })
      }
    },
    () => {
      _ = tasks.sleep(200ms)
      request()
    },
    () => {
      _ = tasks.sleep(400ms)
      meanwhile()
    },
  )

  (reply, result_meanwhile)
}
