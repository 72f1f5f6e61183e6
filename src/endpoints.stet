// An agent registers its endpoints, and keeps them up to date. Another's get 404 here, as if they
// didn't exist.
import error
import json { Json }
import sql { Row }
import server/db { Page, Tx }
import server/http { Created }
import server/owned
import server/row
import server/verbs { Verbs }
import ./access
import ./callers { Agent, Bearer }
import ./labels
import ./layouts { Located }
import ./leases { RemoveAfterSeconds, TtlSeconds }
import ./relaxation { Fraction }
import ./space { Position }

pub fn add_routes(edit router: http.Router<Bearer>) {
  router.query("GET /endpoints", list_endpoints)
  router.change("POST /endpoints", register)
  router.query("GET /endpoints/:id", show_endpoint)
  router.change("PUT /endpoints/:id", describe)
  router.change("DELETE /endpoints/:id", deregister)
}

const max_per_agent = 10_000

fn list_endpoints(agent: Agent, edit tx: Tx, paging: owned.Wanted<100>) -> Page<Located> {
  own = layouts.locate(access.endpoints_of(agent).read_only(), layouts.latest_round(edit tx))
  tx.page<Located>(own, "id", paging.page())
}

fn show_endpoint(agent: Agent, edit tx: Tx, id: Int) -> Located {
  wanted = access.endpoints_of(agent).read_only().where("id = {id}")
  located = layouts.locate(wanted, layouts.latest_round(edit tx))
  error.found(tx.one<Located>("select * from {located}"))
}

type Name = Text where 1 <= it.char_count() <= 200
type Address = Text where 1 <= it.char_count() <= 1000

data NewEndpoint is Json {
  name: Name,
  address: Address,
  labels: labels.Values = Map(),
  damping: Fraction? = none,
  position: Position = space.zero,
  ttl_seconds: TtlSeconds? = none,
  remove_after_seconds: RemoveAfterSeconds? = none,
}

data Registered is Json, Row { id: Int }

fn register(agent: Agent, edit tx: Tx, new: NewEndpoint) -> Created<Registered> {
  labels.check_values(labels.declared(edit tx), new.labels)
  leases.check_terms(new.ttl_seconds, new.remove_after_seconds)
  if row.required(tx.one<Int>("select count(*) from {access.endpoints_of(agent)}"))
      >= max_per_agent {
    fail error.conflict("A key can only have {max_per_agent} endpoints.", code: "quota")
  }

  added = tx.execute_one<Registered>("""
    insert into {access.endpoints_of(agent)}
      (agent_id, name, address, labels, damping, x, y, z, ttl_seconds, remove_after_seconds, renewed_at)
    values (
      {agent.key_id()}, {new.name}, {new.address}, {json.AsText(new.labels)}, {new.damping},
      {new.position.x}, {new.position.y}, {new.position.z},
      {new.ttl_seconds}, {new.remove_after_seconds}, clock_timestamp())
    on conflict (agent_id, name) do nothing returning id
    """)

  Created(
    added else fail error.conflict("This key has an endpoint of that name.", code: "name_taken")
  )
}

// It has no position, since only a round moves an endpoint once it's placed.
data Description is Json {
  address: Address,
  labels: labels.Values,
  damping: Fraction? = none,
  ttl_seconds: TtlSeconds? = none,
  remove_after_seconds: RemoveAfterSeconds? = none,
}

fn describe(agent: Agent, edit tx: Tx, id: Int, new: Description) {
  labels.check_values(labels.declared(edit tx), new.labels)
  leases.check_terms(new.ttl_seconds, new.remove_after_seconds)
  tx.must_change("""
    update {access.endpoints_of(agent)}
    set address = {new.address}, labels = {json.AsText(new.labels)}, damping = {new.damping},
      ttl_seconds = {new.ttl_seconds}, remove_after_seconds = {new.remove_after_seconds},
      renewed_at = clock_timestamp()
    where id = {id}
    """)
}

fn deregister(agent: Agent, edit tx: Tx, id: Int) {
  tx.must_change("delete from {access.endpoints_of(agent)} where id = {id}")
}
