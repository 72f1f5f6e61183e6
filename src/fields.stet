// The names that a filter can use for what an agent has said of an endpoint.
import sql
import server/db_query { FieldOf, JsonKind }
import ./labels { Label }

table json_kind(kind: labels.Kind) -> JsonKind {
  :text   => :text
  :number => :number
  :bool   => :bool
}

pub fn of_endpoint<T: sql.Named>(known: [Label]) -> List<FieldOf<T>> {
  from constants

  var fields: List<FieldOf<T>> = [
    db_query.column("id", :int),
    db_query.column("agent_id", :int),
    db_query.column("name", :text),
    db_query.column("address", :text),
  ]

  for label in known {
    fields.push(db_query.json_member(label.name, json_kind(label.kind), "labels", label.name))
  }

  fields
}
