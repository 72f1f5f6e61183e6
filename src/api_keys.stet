// The operator hands out keys to agents and clients.
import json { Json }
import server/auth
import server/db { Tx }
import server/http
import server/row
import server/verbs { Verbs }
import ./access { Operator, Role }

pub fn add_routes(edit router: http.Router<Text>) { router.change("POST /keys", issue_key) }

type KeyName = Text where 1 <= it.char_count() <= 100
type KeyRole = Role where it != :operator, "must be client or agent"

data NewKey is Json { name: KeyName, role: KeyRole }

fn issue_key(operator: Operator, edit tx: Tx, new: NewKey) -> http.Response {
  token = auth.new_token()
  id = row.required(tx.execute_one<Int>("""
    insert into {access.api_keys(operator)} (name, role, token_hash)
    values ({new.name}, {new.role}, {token.hash}) returning id
    """))

  http.json(201, json.object().put("id", id).finish()).with_token("token", token)
}
