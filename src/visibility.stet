// Applies a key's visibility rule, which says which endpoints it may look up or report times to.
import filters
import sql { Row }
import server/db_query
import ./access { Endpoints }
import ./callers { Viewer }
import ./fields
import ./labels { Label }

data Allowed is Row { id: Int }

// Returns the endpoints that pass the viewer's rule. Don't narrow these by id. Postgres expects
// hardly any to pass a rule on labels, so it may then test them all again for each of the ids.
pub fn endpoints(viewer: Viewer, known: [Label]) -> sql.Rows<Endpoints> {
  tables = access.for_visibility()
  allowed = allowed_ids(viewer, tables.stored, known)
  tables.registered.where("id in (select allowed.id from {allowed} allowed)")
}

// Returns those of them that have one of `ids`. The array makes Postgres apply the rule just once.
pub fn endpoints_among(viewer: Viewer, ids: [Int], known: [Label]) -> sql.Rows<Endpoints> {
  tables = access.for_visibility()
  allowed = allowed_ids(viewer, tables.stored.where("id = any({ids})"), known)
  tables.registered.where("id = any(array(select allowed.id from {allowed} allowed))")
}

fn allowed_ids(viewer: Viewer, among: sql.Rows<Endpoints>, known: [Label]) -> sql.Rows<Allowed> {
  query = db_query.build(
    "endpoints",
    filters.everything(),
    [],
    _ => under_rule(among, viewer.rule, known),
  )
  query.rows<Allowed>()
}

// Fails with a 400 that says what's wrong, if `rule` can't be applied.
pub fn check_rule(rule: Str, known: [Label]) {
  db_query.check_rule("endpoints", _ => under_rule(access.for_visibility().stored, rule, known))
}

// A rule can't name a prediction, since the caller chooses the position that it's made from.
fn under_rule(among: sql.Rows<Endpoints>, rule: Str, known: [Label]) -> db_query.Table {
  from among

  db_query.table(among, fields.of_endpoint<Endpoints>(known), filters.parse(rule))
}
