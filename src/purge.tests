import keys
import sql
import server/scenarios { kill, start }
import server/test_db
import ./scene { add_key, at, column, finish_round, operator, register, report, with_server }

with scenarios
with Keys, keys.KeyChecks = scene.server_keys()

// Key 1 has the endpoints 1 to 170, and key 2 has 171 and 172. Each reports to the next and to 1.
const two_fleets: Sql = """
  insert into api_key (name, role, token_hash) values ('ann', 'agent', 'a'), ('bo', 'agent', 'b');
  insert into endpoint (agent_id, name, address, labels, x, y, z)
  select 1 + n / 171, n::text, 'a:80', '\{}', n, 0, 0 from generate_series(1, 172) n;
  insert into spring select n, n + 1, 10, 1 from generate_series(1, 171) n;
  insert into spring select n, 1, 10, 1 from generate_series(2, 172) n
  """

test "all of a deleted key's rows are removed, across a crash, and nobody else's" {
  with_server(inserts: [two_fleets], () => {
    expect operator().delete("/keys/1").status() == 204
    kill()
    expect test_db.rows("select 1 from endpoint").size > 2
    start([])

    expect scenarios.becomes_true(1m, () => column("select name from api_key") == "bo")
    expect column("select id from endpoint order by id") == "171 172"
    expect column("select from_id || '>' || to_id from spring") == "171>172"
  })
}

test "a deleted key's springs stop pulling before they're removed" {
  purge_is_stuck: Sql = "select make_busy('endpoint', 'delete')"
  with_server(inserts: [scene.define_make_busy, purge_is_stuck], () => {
    finish_round()
    (ann, bo) = (add_key("ann", "agent"), add_key("bo", "agent"))
    (a, b) = (register(ann, "a"), register(bo, "b", at(100.0)))
    (_, _) = (report(ann, a, [(b, 5.0)]), report(bo, b, [(a, 5.0)]))
    placed = bo.get("/endpoints/{b}").body

    expect operator().delete("/keys/1").status() == 204
    finish_round()
    expect bo.get("/endpoints/{b}").body == placed
    expect column("select count(*) from spring") == "2"
  })
}
