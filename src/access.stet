// Who is calling, and which rows they may reach. A statement takes each table from one of these
// functions, and the library adds the owner's condition, so a handler can't forget it.

import keys
import sql
import server/auth
import server/http { Staff }
import server/tables

// ## Callers

// In order of rank, since the library knows a role by its number.
pub type Role = client | freelancer | admin

// The admin's token is a setting.
pub fn sign_in(request: http.SignInRequest, admin_token: keys.Key) -> auth.SignIn<Text> {
  proof = auth.verify_key("ADMIN_TOKEN", request.bearer(), admin_token) catch e {
    return auth.key_unavailable(e)
  }

  auth.by_proof_lookup(proof, _ => :found("admin", Int(Role.admin)))
}

// ## Tables

pub type Freelancers {}

Freelancers is tables.OfMember {
  name = "freelancer"
  member_column = "id"
}

pub fn all_freelancers(admin: Staff<Text>) -> sql.Writable<Freelancers, sql.Everyone> {
  Freelancers.whole().for_staff(admin)
}
