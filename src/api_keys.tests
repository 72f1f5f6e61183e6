import keys
import server/scenarios { anonymous }
import ./scene { add_key, operator, with_server, with_token }

with scenarios
with Keys, keys.KeyChecks = scene.server_keys()

test "only the operator hands out keys" {
  with_server(() => {
    body = `{"name":"ann","role":"agent"}`
    expect operator().post("/keys", body).status() == 201
    expect add_key("bo", "agent").post("/keys", body).status() == 403
    expect with_token("eve", "a token that was made up").post("/keys", body).status() == 401
    expect anonymous().post("/keys", body).status() == 401
  })
}

test "no key is an operator's" {
  with_server(() => {
    expect operator().post("/keys", `{"name":"ann","role":"operator"}`).status() == 400
  })
}
