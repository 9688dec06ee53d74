// Who is calling, and which rows they may reach. A statement takes each table from one of these
// functions, so a handler can't forget a rule.

import keys
import sql
import server/auth
import server/http { SignedIn }
import server/tables

// ## Callers

// In order of rank, since the library knows a role by its number. Its `Staff` is the elder.
pub type Role = member | elder

// The first migration adds this person.
pub const elder_id = 1

// The elder's token is a setting.
pub fn sign_in(request: http.SignInRequest, elder_token: keys.Key) -> auth.SignIn<Text> {
  proof = auth.verify_key("ELDER_TOKEN", request.bearer(), elder_token) catch e {
    return auth.key_unavailable(e)
  }

  auth.by_proof_lookup(proof, _ => :found("{elder_id}", Int(Role.elder)))
}

pub fn person_id(caller: SignedIn<Text>) -> Int {
  caller.id.to_int() else panic("sign_in names each caller by their row's id")
}

// ## People

pub type People {}
People is tables.Shared { name = "person" }

pub fn people() -> sql.Rows<People> { People.rows().read_only() }
