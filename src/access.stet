// Who is calling, and for which customer.
import codec
import error
import server/auth
import server/config
import server/http
import server/verbs
import ./state { admin_role, database, Role }

pub fn sign_in(request: http.SignInRequest, admins: config.Tokens) -> auth.SignIn<Text> {
  if auth.verify_token(request.bearer(), admins) is some(proof) {
    return auth.by_proof(proof, admin_role)
  }

  auth.by_hash(request.bearer(), hash => {
    (id, _) = database.state().keys.find(it => it.hash, codec.hex(hash)) else return :unknown
    :found(id, 0)
  })
}

pub check Appliance { pub readonly caller: http.SignedIn<Text>, pub readonly customer: Text }

pub Appliance is verbs.Caller<Text> {
  checks = ["appliance"]
  fn admit(take by: http.SignedIn<Text>, _given: (), edit _tx: verbs.NoDatabase) -> Appliance {
    Appliance { customer: customer_of(by, :appliance), caller: by }
  }
}

pub check Operator { pub readonly customer: Text }

pub Operator is verbs.Caller<Text> {
  checks = ["operator"]
  may_write = false
  fn admit(take by: http.SignedIn<Text>, _given: (), edit _tx: verbs.NoDatabase) -> Operator {
    Operator { customer: customer_of(by, :operator) }
  }
}

// Refuses anyone who has no key with this role, including the administrator.
fn customer_of(caller: http.SignedIn<Text>, role: Role) -> Text {
  match database.state().keys.get(caller.id) {
    some(key) if key.role == role => return key.customer
    // The key signed in, so it was revoked while the request's body was arriving.
    none if caller.role != admin_role => fail error.new(401, code: "key_revoked")
    else => {}
  }

  fail error.forbidden("This takes an {role}'s key.", code: "wrong_role")
}
