// The operator hands out keys to agents and clients, each with a rule for what it may see.
import json { Json }
import sql { Row }
import server/auth
import server/db { Page, Tx }
import server/http
import server/owned
import server/row
import server/verbs { Verbs }
import ./access
import ./callers { Bearer, Operator, Role }
import ./labels
import ./visibility

pub fn add_routes(edit router: http.Router<Bearer>) {
  router.read("GET /keys", list_keys)
  router.change("POST /keys", issue_key)
  router.change("PUT /keys/:id/rule", set_rule)
  router.change("DELETE /keys/:id", delete_key)

  // A token is never stored, so a retry can't be sent the same one. It gets a new one.
  router.change("POST /keys/:id/token", replace_token, key: :ignored)
}

data ApiKey is Json, Row { id: Int, name: Text, role: Role, rule: Text }

fn list_keys(operator: Operator, paging: owned.Wanted<100>) -> Page<ApiKey> {
  db.page<ApiKey>(access.api_keys(operator), "id", paging.page())
}

type KeyName = Text where 1 <= it.char_count() <= 100
type KeyRole = Role where it != :operator, "must be client or agent"

type Rule = Text where it.size <= 4000

// The rule has no default, so that nobody sees everything by an oversight.
data NewKey is Json { name: KeyName, role: KeyRole, rule: Rule }

fn issue_key(operator: Operator, edit tx: Tx, new: NewKey) -> http.Response {
  visibility.check_rule(new.rule, labels.declared(edit tx))
  token = auth.new_token()
  id = row.required(tx.execute_one<Int>("""
    insert into {access.api_keys(operator)} (name, role, rule, token_hash)
    values ({new.name}, {new.role}, {new.rule}, {token.hash}) returning id
    """))

  http.json(201, json.object().put("id", id).finish()).with_token("token", token)
}

data NewRule is Json { rule: Rule }

fn set_rule(operator: Operator, edit tx: Tx, id: Int, new: NewRule) {
  visibility.check_rule(new.rule, labels.declared(edit tx))
  tx.must_change("update {access.api_keys(operator)} set rule = {new.rule} where id = {id}")
}

fn replace_token(operator: Operator, edit tx: Tx, id: Int) -> http.Response {
  token = auth.new_token()
  tx.must_change("update {access.api_keys(operator)} set token_hash = {token.hash} where id = {id}")
  http.json_with_token(201, "token", token)
}

// An agent's endpoints go with its key. That takes effect here, and purge.stet removes their rows.
fn delete_key(operator: Operator, edit tx: Tx, id: Int) {
  tx.must_change(
    "update {access.api_keys(operator)} set token_hash = null, purge_at = now() where id = {id}"
  )
}
