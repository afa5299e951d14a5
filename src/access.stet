// Who is calling, and in which role.
import error
import json { Json }
import keys
import sql { Row }
import server/auth
import server/db
import server/http { SignedIn }
import server/verbs { NoDatabase }

// The library knows a role by its number, and takes the last one for staff.
pub type Role = controller | trainer | admin
pub Role is Json
pub Role is Row

// A migration adds this account.
pub const admin_id = 1

data TokenOwner is Row { id: Int, role: Role }

// The first admin's only token is a setting, even if an older build stored one. Every other is
// stored, as its hash.
pub fn sign_in(request: http.SignInRequest, admin_token: keys.Key) -> auth.SignIn<Text> {
  proof = auth.verify_key("ADMIN_TOKEN", request.bearer(), admin_token) catch e {
    return auth.key_unavailable(e)
  }

  if proof is not none {
    return auth.by_proof_lookup(proof, _ => :found("{admin_id}", Int(Role.admin)))
  }

  auth.by_hash(request.bearer(), hash => {
    owner = db.one<TokenOwner>(
      "select id, role from account where token_hash = {hash} and id <> {admin_id}"
    ) else return :unknown
    :found("{owner.id}", Int(owner.role))
  })
}

// An admin may do the work of any role.
fn require_role(caller: SignedIn<Text>, role: Role) {
  claim succeeds == (caller.role == Int(role) or caller.role == Int(Role.admin))

  if caller.role != Int(role) and caller.role != Int(Role.admin) {
    fail error.forbidden("Only a {role} may do that.", code: "wrong_role")
  }
}

// A caller who may say what drivers know.
pub check Trainer {}

pub Trainer is verbs.Caller<Text> {
  checks = ["not a controller"]

  fn admit(take by: SignedIn<Text>, _given: (), edit _tx: NoDatabase) -> Trainer {
    require_role(by, :trainer)
    Trainer {}
  }
}

// A caller who may say where drivers are, and book them.
pub check Controller {}

pub Controller is verbs.Caller<Text> {
  checks = ["not a trainer"]

  fn admit(take by: SignedIn<Text>, _given: (), edit _tx: NoDatabase) -> Controller {
    require_role(by, :controller)
    Controller {}
  }
}
