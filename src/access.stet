// Who is calling, and which rows they may reach. A statement takes each table from one of these
// functions. Everyone who's signed in may read the colony's records, so the rules are about writes.

import json { Json }
import keys
import sql { Row }
import server/auth
import server/http { MaybeStaff, SignedIn, Staff }
import server/tables

// ## Callers

// In order of rank, since the library knows a role by its number.
pub type Role = volunteer | warden
pub Role is Json
pub Role is Row

pub type Warden = Staff<Text>
pub type Member = SignedIn<Text>  // a volunteer or a warden

// A migration adds this account, which is a warden's. Its only token is ADMIN_TOKEN.
pub const admin_id = 1

data TokenOwner is Row { id: Int, role: Role }

// The admin's token is a setting. Every other is stored, as its hash.
pub fn sign_in(request: http.SignInRequest, admin_token: keys.Key) -> auth.SignIn<Text> {
  proof = auth.verify_key("ADMIN_TOKEN", request.bearer(), admin_token) catch e {
    return auth.key_unavailable(e)
  }

  if proof is not none {
    return auth.by_proof_lookup(proof, _ => :found("{admin_id}", Int(Role.warden)))
  }

  auth.by_hash(request.bearer(), hash => {
    owner = Accounts.whole().find_by_token<TokenOwner>("token_hash", hash) else return :unknown
    :found("{owner.id}", Int(owner.role))
  })
}

pub fn account_id(caller_id: Str) -> Int {
  caller_id.to_int() else panic("sign_in names a caller by their account's id")
}

// ## Tables

pub type Accounts {}
Accounts is tables.Shared { name = "account" }

pub fn accounts(_: Warden) -> sql.Writable<Accounts, sql.Everyone> { Accounts.rows() }

pub type Burrows {}
Burrows is tables.Shared { name = "burrow" }

pub fn burrows() -> sql.Rows<Burrows> { Burrows.rows().read_only() }
pub fn burrows_to_edit(_: Warden) -> sql.Writable<Burrows, sql.Everyone> { Burrows.rows() }

pub type Birds {}
Birds is tables.Shared { name = "bird" }

pub fn birds() -> sql.Rows<Birds> { Birds.rows().read_only() }
pub fn birds_to_edit(_: Warden) -> sql.Writable<Birds, sql.Everyone> { Birds.rows() }

pub type Bands {}
Bands is tables.Shared { name = "band" }

pub fn bands() -> sql.Rows<Bands> { Bands.rows().read_only() }
pub fn bands_to_edit(_: Warden) -> sql.Writable<Bands, sql.Everyone> { Bands.rows() }

pub type Checks {}
Checks is tables.Shared { name = "burrow_check" }

pub fn checks() -> sql.Rows<Checks> { Checks.rows().where("withdrawn_at is null").read_only() }

pub fn own_checks(member: Member) -> sql.Writable<Checks, sql.Everyone> {
  Checks.rows().restrict_to("entered_by = {account_id(member.id)}")
}

// A warden may withdraw anyone's check, and a volunteer only their own.
pub fn checks_to_withdraw(user: MaybeStaff<Text>) -> sql.Writable<Checks, sql.Everyone> {
  if user.staff is none { own_checks(user.caller) } else { Checks.rows() }
}

pub type Corrections {}
Corrections is tables.Shared { name = "correction" }

pub fn corrections() -> sql.Rows<Corrections> { Corrections.rows().read_only() }

pub fn corrections_to_add(_: Warden) -> sql.Writable<Corrections, sql.Everyone> {
  Corrections.rows()
}
