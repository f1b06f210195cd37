// Who is calling. Staff are the retailer's own people and systems.
import server/auth
import server/config
import server/http

pub const staff_role = 1

pub fn sign_in(request: http.SignInRequest, staff_tokens: config.Tokens) -> auth.SignIn<Text> {
  auth.by_proof(auth.verify_token(request.bearer(), staff_tokens), staff_role)
}
