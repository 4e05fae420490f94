// Who is calling, and which rows they may reach. A statement takes each table from one of these
// functions. Everyone who's signed in may read the colony's records, so the rules are about writes.

import json { Json }
import keys
import sql { Row }
import server/auth
import server/http { Staff }
import server/tables

// ## Callers

// In order of rank, since the library knows a role by its number.
pub type Role = volunteer | warden
pub Role is Json
pub Role is Row

pub type Warden = Staff<Text>

const admin_id: Str = "1"

// The first warden's token is a setting.
pub fn sign_in(request: http.SignInRequest, admin_token: keys.Key) -> auth.SignIn<Text> {
  proof = auth.verify_key("ADMIN_TOKEN", request.bearer(), admin_token) catch e {
    return auth.key_unavailable(e)
  }

  auth.by_proof_lookup(proof, _ => :found(copy admin_id, Int(Role.warden)))
}

// ## Tables

pub type Burrows {}
Burrows is tables.Shared { name = "burrow" }

pub fn burrows_to_edit(_: Warden) -> sql.Writable<Burrows, sql.Everyone> { Burrows.rows() }
