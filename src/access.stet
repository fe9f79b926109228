// Who is calling.
import codec
import server/auth
import server/config
import server/http
import ./state { admin_role, database }

pub fn sign_in(request: http.SignInRequest, admins: config.Tokens) -> auth.SignIn<Text> {
  if auth.verify_token(request.bearer(), admins) is some(proof) {
    return auth.by_proof(proof, admin_role)
  }

  auth.by_hash(request.bearer(), hash => {
    (id, _) = database.state().keys.find(it => it.hash, codec.hex(hash)) else return :unknown
    :found(id, 0)
  })
}
