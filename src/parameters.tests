import keys
import server/scenarios { Reply, TestClient, anonymous }
import ./scene { add_key, operator, register, with_server }

with scenarios
with Keys, keys.KeyChecks = scene.server_keys()

// Each has its method, its path with all of the parameters that it takes, and its body. They all
// succeed in this order.
const requests: [(Str, Str, Str)] = [
  ("GET", "/lookup?x=0&y=0&z=0&search=true&state=up&limit=1&after=", ""),
  ("GET", "/lookup?from=1&search=true&state=up&limit=1&after=", ""),
  ("GET", "/labels?limit=1&after=", ""),
  ("PUT", "/labels/canary?", `{"kind":"bool"}`),
  ("GET", "/endpoints?limit=1&after=", ""),
  ("POST", "/endpoints?", `{"name":"b","address":"b:80"}`),
  ("GET", "/endpoints/1?", ""),
  ("PUT", "/endpoints/1?", `{"address":"a:81","labels":{}}`),
  ("POST", "/endpoints/1/samples?", `{"samples":[]}`),
  ("DELETE", "/endpoints/1/samples?", ""),
  ("POST", "/heartbeats?", `{"endpoints":[1]}`),
  ("DELETE", "/endpoints/1?", ""),
  ("GET", "/keys?limit=1&after=", ""),
  ("POST", "/keys?", `{"name":"bo","role":"client","rule":"true"}`),
  ("PUT", "/keys/1/rule?", `{"rule":"false"}`),
  ("POST", "/keys/1/token?", ""),
  ("DELETE", "/keys/1?", ""),
]

test "every route refuses a parameter that it doesn't take, even one that another route does" {
  with_server(() => {
    ann = add_key("ann", "agent")
    _ = register(ann, "a")
    for (method, target, body) in requests {
      client = if target.starts_with("/endpoints") or target.starts_with("/heartbeats") {
        ann
      } else {
        operator()
      }

      for name in ["search", "state", "from", "x", "limit", "after", "to", "dry_run"] {
        if target.contains("{name}=") { continue }
        if target.starts_with("/lookup") and name is "from" | "x" { continue }  // It has both.
        refused = client.call(method, "{target}&{name}=1", body)
        expect refused.status() == 400 and refused.text_at("code") == "unknown_parameter"
        expect refused.text_at("field") == name
        expect anonymous().call(method, "{target}&{name}=1", body).status() == 401
      }

      expect client.call(method, target, body).status() < 300
      if method == "GET" { expect client.call("HEAD", target, "").status() == 200 }
    }
  })
}

test "the health check needs no token, and ignores its parameters" {
  with_server(() => {
    expect anonymous().get("/healthz?probe=1&probe=2").status() == 200
  })
}
