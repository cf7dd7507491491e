// Who is calling, and which rows they may reach. A statement takes each SQL table from one of these
// functions, so a handler can't reach one without the right kind of caller.

import error
import json { Json }
import keys
import sql { Row }
import server/auth
import server/http { SignedIn, Staff }
import server/tables as sql_tables
import server/verbs
import ./sheet { Sheet }

// ## Callers

// The library knows a role by its position. It calls the admin, who is last, "staff".
pub type Role = statistician | officer | admin
pub Role is Json
pub Role is Row

// The first migration adds this account, which is an admin. The database keeps no token for it.
pub const admin_id = 1

data TokenOwner is Row { id: Int, role: Role }

// The admin's token is a setting. Every other is stored, as its hash.
pub fn sign_in(request: http.SignInRequest, admin_token: keys.Key) -> auth.SignIn<Text> {
  proof = auth.verify_key("ADMIN_TOKEN", request.bearer(), admin_token) catch e {
    return auth.key_unavailable(e)
  }

  if proof is not none {
    return auth.by_proof_lookup(proof, _ => :found("{admin_id}", Int(Role.admin)))
  }

  auth.by_hash(request.bearer(), hash => {
    owner = Accounts.whole().find_by_token<TokenOwner>("token_hash", hash) else return :unknown
    :found("{owner.id}", Int(owner.role))
  })
}

// Someone who may see confidential figures: a statistician or an officer, but not an admin.
pub check Insider {}

pub Insider is verbs.Caller<Text> {
  checks = ["statistician or officer"]
  fn admit(take by: SignedIn<Text>, _given: (), edit _tx: verbs.NoDatabase) -> Insider {
    _ = account_id(by, [:statistician, :officer])
    Insider {}
  }
}

pub check Statistician { pub id: Int, pub insider: Insider }

pub Statistician is verbs.Caller<Text> {
  checks = ["statistician"]
  fn admit(take by: SignedIn<Text>, _given: (), edit _tx: verbs.NoDatabase) -> Statistician {
    Statistician { id: account_id(by, [:statistician]), insider: Insider {} }
  }
}

pub check Officer { pub id: Int, pub insider: Insider }

pub Officer is verbs.Caller<Text> {
  checks = ["officer"]
  fn admit(take by: SignedIn<Text>, _given: (), edit _tx: verbs.NoDatabase) -> Officer {
    Officer { id: account_id(by, [:officer]), insider: Insider {} }
  }
}

// Fails with 403 unless the caller has one of these roles. An account's role never changes.
fn account_id(caller: SignedIn<Text>, allowed: [Role]) -> Int {
  if not allowed.any(role => Int(role) == caller.role) { fail error.forbidden() }
  caller.id.to_int() else panic("sign_in returns an account's number")
}

// ## SQL tables

pub type Accounts {}

Accounts is sql_tables.OfMember {
  name = "account"
  member_column = "id"
}

pub fn accounts(admin: Staff<Text>) -> sql.Writable<Accounts, sql.Everyone> {
  Accounts.whole().for_staff(admin)
}

pub type StatTables {}
StatTables is sql_tables.Shared { name = "stat_table" }

pub fn tables(_: Insider) -> sql.Rows<StatTables> { StatTables.rows().read_only() }

pub fn writable_tables(_: Statistician) -> sql.Writable<StatTables, sql.Everyone> {
  StatTables.rows()
}

pub type Marks {}
Marks is sql_tables.Shared { name = "later_marks" }

pub fn marks(_: Insider) -> sql.Rows<Marks> { Marks.rows().read_only() }

pub fn writable_marks(_: Statistician) -> sql.Writable<Marks, sql.Everyone> { Marks.rows() }

pub type Guards {}
Guards is sql_tables.Shared { name = "guard" }

pub fn guards(_: Insider) -> sql.Rows<Guards> { Guards.rows().read_only() }

pub fn writable_guards(_: Officer) -> sql.Writable<Guards, sql.Everyone> { Guards.rows() }

pub fn guards_for_loading(_: Statistician) -> sql.Writable<Guards, sql.Everyone> { Guards.rows() }

pub type Drafts {}
Drafts is sql_tables.Shared { name = "draft" }

pub fn drafts(_: Insider) -> sql.Rows<Drafts> { Drafts.rows().read_only() }

pub fn writable_drafts(_: Statistician) -> sql.Writable<Drafts, sql.Everyone> { Drafts.rows() }

pub fn drafts_to_approve(_: Officer) -> sql.Writable<Drafts, sql.Everyone> { Drafts.rows() }

pub type Releases {}
Releases is sql_tables.Shared { name = "release" }

pub fn releases(_: Insider) -> sql.Rows<Releases> { Releases.rows().read_only() }

pub fn writable_releases(_: Officer) -> sql.Writable<Releases, sql.Everyone> { Releases.rows() }

// This is all that can be read without signing in.
pub data PublicRelease is Json, Row {
  id: Int,
  table_id: Int,
  title: Text,
  approved_at: Moment,
  sheet: json.AsText<Sheet>,
}

pub fn public_releases() -> sql.Rows<PublicRelease> {
  "select id, table_id, title, approved_at, sheet from {Releases.rows()}"
}
