// Who is calling, in which role, and whether their token still works.
import error
import json { Json }
import keys
import sql { Row }
import server/auth
import server/db { Tx }
import server/http { SignedIn, Staff }
import server/verbs
import ./access

// ## Signing in

// In order of rank, since the library knows a role by its number.
pub type Role = client | agent | operator
pub Role is Json
pub Role is Row

// What a request signed in with. That was before any wait for its body, its turn or a connection,
// so each transaction that acts for a key checks its token again.
pub type Bearer = operator | key(Token)
pub type Token { key_id: Int, hash: [u8; 32] }

// A key keeps this, and so its idempotency keys and its turns, when its token is replaced.
pub fn Bearer.account(self) -> Text {
  match self {
    :operator => "operator"
    :key(token) => "{token.key_id}"
  }
}

// The operator's token is a setting. Every other is stored, as its hash.
pub fn sign_in(request: http.SignInRequest, admin_token: keys.Key) -> auth.SignIn<Bearer> {
  proof = auth.verify_key("ADMIN_TOKEN", request.bearer(), admin_token) catch e {
    return auth.key_unavailable(e)
  }

  if proof is not none {
    return auth.by_proof_lookup_with_id(
      proof,
      _ => :found(Bearer.operator, Int(Role.operator)),
      Bearer.account,
    )
  }

  auth.by_hash_with_id(request.bearer(), hash => {
    owner = access.find_token_owner(hash) else return :unknown
    :found(Bearer.key(Token { key_id: owner.id, hash }), Int(owner.role))
  }, Bearer.account)
}

// ## The callers that a handler can take

pub type Operator = Staff<Bearer>

pub check Agent { token: Token, pub readonly viewer: Viewer }

pub Agent is verbs.Caller<Bearer> {
  checks = ["agent"]
  fn admit(take by: SignedIn<Bearer>, _given: (), edit tx: Tx) -> Agent {
    if by.role != Int(Role.agent) { fail error.forbidden("Only an agent's key can do this.") }
    :key(token) = by.id else panic("the operator isn't an agent")
    Agent { token, viewer: token.check(edit tx) }
  }
}

pub fn Agent.key_id(self) -> Int { @token.key_id }

// Anyone who may look endpoints up.
pub check Viewer { pub readonly rule: Text }

pub Viewer is verbs.Caller<Bearer> {
  checks = ["token"]
  fn admit(take by: SignedIn<Bearer>, _given: (), edit tx: Tx) -> Viewer { viewer(by, edit tx) }
}

// Call it in the transaction that reads the endpoints, so that the rule is as new as they are.
pub fn viewer(caller: SignedIn<Bearer>, edit tx: Tx) -> Viewer {
  match caller.id {
    :operator => Viewer { rule: "true" }
    :key(token) => token.check(edit tx)
  }
}

// ## Checking a token again

data StoredKey is Row { rule: Text, has_token: Bool }

fn Token.stored_key(self) -> sql.Statement<StoredKey> {
  current = access.for_token_checks()
  "select rule, (token_hash = {@hash}) is true as has_token from {current} where id = {@key_id}"
}

fn accept(found: StoredKey?) -> Viewer {
  key = found else fail error.new(401, code: "key_deleted")
  if not key.has_token { fail error.new(401, code: "token_replaced") }
  Viewer { rule: key.rule }
}

// Fails with 401 unless its key still has this token.
fn Token.check(self, edit tx: Tx) -> Viewer { accept(tx.one<StoredKey>(@stored_key())) }

// A handler that opens its own transaction calls this there, since its agent was admitted in an
// earlier one.
pub fn Agent.check_token(self, edit tx: Tx) { _ = @token.check(edit tx) }

// A request that gives up waiting never reaches the transaction that would have checked its token.
// This fails with 401 if that's why it was refused, and its token has gone meanwhile.
pub fn Bearer.check_token_if_it_gave_up(self, refusal: error.Error) {
  // The library gives the first, a 503, if a token has gone during a wait of over 3 s.
  gave_up = refusal.cause is :not_started or refusal.status == 429
  if gave_up and self is :key(token) { _ = accept(db.one<StoredKey>(token.stored_key())) }
}
