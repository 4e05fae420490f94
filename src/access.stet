// Who is calling, and which rows they may reach. A statement takes each table from one of these
// functions. Everyone who's signed in may read the colony's records, so the rules are about writes.

import error
import json { Json }
import keys
import sql { Row }
import server/auth
import server/db { Tx }
import server/http { SignedIn, Staff }
import server/marks
import server/tables
import server/verbs
import ./write_lock

// ## Callers

// In order of rank, since the library knows a role by its number.
pub type Role = volunteer | warden
pub Role is Json
pub Role is Row

// A migration adds this account, which is a warden's. Its only token is ADMIN_TOKEN.
pub const admin_id = 1

// Whoever sent a token. ADMIN_TOKEN isn't stored, so it has no hash.
pub type Bearer { pub readonly account: Int, token_hash: [u8; 32]? }

data TokenOwner is Row { id: Int, role: Role }

pub fn sign_in(request: http.SignInRequest, admin_token: keys.Key) -> auth.SignIn<Bearer> {
  proof = auth.verify_key("ADMIN_TOKEN", request.bearer(), admin_token) catch e {
    return auth.key_unavailable(e)
  }

  if proof is not none {
    admin = Bearer { account: admin_id, token_hash: none }
    return auth.by_proof_lookup_with_id(proof, _ => :found(admin, Int(Role.warden)), account_of)
  }

  auth.by_hash_with_id(request.bearer(), find_bearer, account_of)
}

fn find_bearer(take hash: [u8; 32]) -> auth.LookupResult<Bearer> {
  owner = Accounts.whole().find_by_token<TokenOwner>("token_hash", hash) else return :unknown
  :found(Bearer { account: owner.id, token_hash: hash }, Int(owner.role))
}

fn account_of(bearer: Bearer) -> Text { "{bearer.account}" }

// The token may have been revoked since `sign_in`, so it's read again in the route's transaction.
fn current_account(edit tx: Tx, bearer: Bearer) -> Int {
  hash = bearer.token_hash else return bearer.account
  tx.one<Int>("select id from {Accounts.rows()} where token_hash = {hash}")
    else fail error.new(401, code: "token_revoked")
}

pub fn Bearer.check_current(self) { _ = db.snapshot(tx => current_account(edit tx, self)) }

// A volunteer or a warden, on a route that only reads.
pub check Member { bearer: Bearer }

pub Member is verbs.Caller<Bearer> {
  checks = ["current token"]
  may_write = false
  fn admit(take by: SignedIn<Bearer>, _given: (), edit tx: Tx) -> Member {
    _ = current_account(edit tx, by.id)
    Member { bearer: by.id }
  }
}

// For a route that reads some time after its caller was admitted. The token is good in the same
// snapshot, so `load` sees nothing that was entered after it ended.
pub fn Member.snapshot<R: Owned>(self, load: marks.Snapshot<Tx, R>) -> R {
  db.snapshot(tx => {
    _ = current_account(edit tx, @bearer)
    load(edit tx)
  })
}

pub fn Member.check_current(self) { @bearer.check_current() }

// A volunteer or a warden, who is entering or withdrawing a check. Neither depends on any other
// check, so these may write side by side.
pub check Checker { pub readonly account: Int, is_warden: Bool }

pub Checker is verbs.Caller<Bearer> {
  checks = ["current token"]
  fn admit(take by: SignedIn<Bearer>, _given: (), edit tx: Tx) -> Checker {
    write_lock.take_with_other_checks(edit tx)
    Checker { account: current_account(edit tx, by.id), is_warden: by.role >= Int(Role.warden) }
  }
}

// No other write runs beside a warden's, so what it reads is still true when it commits. That goes
// for its token too, since ending one is a warden's write.
pub check Warden { pub readonly account: Int }

pub Warden is verbs.Caller<Bearer> {
  checks = ["current token"]
  fn admit(take by: Staff<Bearer>, _given: (), edit tx: Tx) -> Warden {
    write_lock.take_alone(edit tx)
    Warden { account: current_account(edit tx, by.id) }
  }
}

// ## Tables

pub type Accounts {}
Accounts is tables.Shared { name = "account" }

pub fn accounts(_: Warden) -> sql.Rows<Accounts> { Accounts.rows().read_only() }

// Only the admin may add a warden.
pub fn accounts_to_add(warden: Warden, role: Role) -> sql.Writable<Accounts, sql.Everyone> {
  if role == :warden and warden.account != admin_id { fail error.forbidden() }
  Accounts.rows().restrict_to("role = {role}")
}

// Whoever gives a token sees it, so only the admin may give one to another warden. Others get 403.
pub fn accounts_to_give_tokens(warden: Warden) -> sql.Writable<Accounts, sql.Everyone> {
  if warden.account == admin_id { return Accounts.rows() }
  Accounts.rows().restrict_to("true", after_write: "role = 'volunteer' or id = {warden.account}")
}

pub fn accounts_to_revoke(_: Warden) -> sql.Writable<Accounts, sql.Everyone> {
  Accounts.rows().restrict_to("true", after_write: "token_hash is null")
}

pub type Burrows {}
Burrows is tables.Shared { name = "burrow" }

pub fn burrows() -> sql.Rows<Burrows> { Burrows.rows().read_only() }
pub fn burrows_to_edit(_: Warden) -> sql.Writable<Burrows, sql.Everyone> { Burrows.rows() }

pub type Birds {}
Birds is tables.Shared { name = "bird" }

pub fn birds() -> sql.Rows<Birds> { Birds.rows().read_only() }
pub fn birds_to_edit(_: Warden) -> sql.Writable<Birds, sql.Everyone> { Birds.rows() }

pub type Bands {}
Bands is tables.Shared { name = "band" }

pub fn bands() -> sql.Rows<Bands> { Bands.rows().read_only() }
pub fn bands_to_edit(_: Warden) -> sql.Writable<Bands, sql.Everyone> { Bands.rows() }

pub type Checks {}
Checks is tables.Shared { name = "burrow_check" }

pub fn checks() -> sql.Rows<Checks> { Checks.rows().where("withdrawn_at is null").read_only() }

pub fn own_checks(checker: Checker) -> sql.Writable<Checks, sql.Everyone> {
  Checks.rows().restrict_to("entered_by = {checker.account}")
}

// A warden may withdraw anyone's check, and a volunteer only their own.
pub fn checks_to_withdraw(checker: Checker) -> sql.Writable<Checks, sql.Everyone> {
  if checker.is_warden { Checks.rows() } else { own_checks(checker) }
}

pub type Corrections {}
Corrections is tables.Shared { name = "correction" }

pub fn corrections() -> sql.Rows<Corrections> { Corrections.rows().read_only() }

pub fn corrections_to_add(_: Warden) -> sql.Writable<Corrections, sql.Everyone> {
  Corrections.rows()
}

pub type Rulings {}
Rulings is tables.Shared { name = "ruling" }

pub fn rulings() -> sql.Rows<Rulings> { Rulings.rows().read_only() }
pub fn rulings_to_edit(_: Warden) -> sql.Writable<Rulings, sql.Everyone> { Rulings.rows() }
