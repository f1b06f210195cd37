// Who is calling. Staff are the retailer's own people and systems, and may see every customer. A
// partner may only use its own feed.
import codec
import error
import server/auth
import server/config
import server/http { SignedIn }
import server/rules
import server/saved_state { AppUser, Tx }
import server/verbs
import ./state { State, database }

pub const staff_role = 1
const partner_role = 0
const partner_prefix = "partner:"

pub fn sign_in(request: http.SignInRequest, staff_tokens: config.Tokens) -> auth.SignIn<Text> {
  if auth.verify_token(request.bearer(), staff_tokens) is some(proof) {
    return auth.by_proof(proof, staff_role)
  }

  auth.by_hash(request.bearer(), hash => {
    (name, _) = database.state().partners.find(it => it.key, codec.hex(hash)) else return :unknown
    :found("{partner_prefix}{name}", partner_role)
  })
}

// Refuses a change whose partner's key was replaced after the request began.
pub fn check_key(state: State, user: AppUser) {
  hash = user.key_hash else return
  if state.partners.count_by(it => it.key, hash) == 0 { fail error.new(401, code: "key_revoked") }
}

// A handler that takes this is only for partners.
pub check AsPartner { signed_in: SignedIn<Text>, pub readonly name: Text }

pub AsPartner is verbs.Caller<Text> {
  checks = ["partner"]
  fn admit(take by: SignedIn<Text>, _given: (), edit _tx: verbs.NoDatabase) -> AsPartner {
    name = partner_name(by.id, by.role) else fail error.forbidden()
    AsPartner { signed_in: by, name }
  }
}

// The only way for a partner to write. Its writes are safe to repeat, and saving their keys would
// let it fill the memory. A stored reply could also show a customer after their withdrawal was
// complete.
pub fn AsPartner.as_author(self) -> rules.Actor<Text> {
  rules.caller(@signed_in).ignore_idempotency_key()
}

fn partner_name(id: Str, role: Int) -> Text? {
  if role == partner_role { id.strip_prefix(partner_prefix) } else { none }
}

pub fn is_staff(tx: Tx) -> Bool { tx.role >= staff_role }

// The partner that a change is made for, if any.
pub fn partner_of(tx: Tx) -> Text? { partner_name(tx.user_id, tx.role) }
