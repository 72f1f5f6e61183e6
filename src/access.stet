// Who is calling, and which rows they may reach. A statement takes each table from one of these
// functions, so a handler can't forget a rule.

import json { Json }
import keys
import sql { Row }
import server/auth
import server/http { Staff }
import server/tables

// ## Callers

// In order of rank, since the library knows a role by its number.
pub type Role = client | agent | operator
pub Role is Json
pub Role is Row

// Every other caller's id is the number of their key.
const operator_id: Str = "operator"

data TokenOwner is Row { id: Int, role: Role }

// The operator's token is a setting. Every other is stored, as its hash.
pub fn sign_in(request: http.SignInRequest, admin_token: keys.Key) -> auth.SignIn<Text> {
  proof = auth.verify_key("ADMIN_TOKEN", request.bearer(), admin_token) catch e {
    return auth.key_unavailable(e)
  }

  if proof is not none {
    return auth.by_proof_lookup(proof, _ => :found(copy operator_id, Int(Role.operator)))
  }

  auth.by_hash(request.bearer(), hash => {
    owner = ApiKeys.whole().find_by_token<TokenOwner>("token_hash", hash) else return :unknown
    :found("{owner.id}", Int(owner.role))
  })
}

pub type Operator = Staff<Text>

// ## Tables

pub type ApiKeys {}

ApiKeys is tables.Shared {
  name = "api_key"
  fixed = ["role"]
}

pub fn api_keys(_: Operator) -> sql.Writable<ApiKeys, sql.Everyone> { ApiKeys.rows() }

pub type Labels {}
Labels is tables.Shared { name = "label" }

pub fn labels() -> sql.Rows<Labels> { Labels.rows().read_only() }

pub fn labels_to_declare(_: Operator) -> sql.Writable<Labels, sql.Everyone> { Labels.rows() }
