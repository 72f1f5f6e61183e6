// The operator declares which labels there are. One can't be removed or change its kind, so a saved
// rule or search keeps its meaning.
import error
import json { Json }
import sql { Row }
import server/db { Page, Tx }
import server/http
import server/owned
import server/verbs { Verbs }
import ./access
import ./callers { Bearer, Operator, Viewer }

pub fn add_routes(edit router: http.Router<Bearer>) {
  router.query("GET /labels", list_labels)
  router.change("PUT /labels/:name", declare_label)
}

const max_labels = 500

pub type Kind = text | number | bool
pub Kind is Json
pub Kind is Row

pub data Label is Json, Row { name: Text, kind: Kind }

pub fn declared(edit tx: Tx) -> List<Label> {
  tx.all<Label>("select name, kind from {access.labels_to_read()}")
}

fn list_labels(_: Viewer, edit tx: Tx, paging: owned.Wanted<max_labels>) -> Page<Label> {
  tx.page<Label>(access.labels_to_read(), "name", paging.page())
}

// An endpoint's own fields, and the words of the search language.
const reserved: [Str] = [
  "id", "agent_id", "name", "address", "labels", "damping", "position", "x", "y", "z", "samples",
  "predicted_ms", "and", "or", "not", "in", "any", "true", "false", "null", "contains",
  "starts_with", "like",
]

fn is_label_name(name: Str) -> Bool {
  name.size <= 64
    and name.get(0) is some('a'..='z')
    and name.bytes.all(byte => byte is 'a'..='z' | '0'..='9' | '_')
    and not reserved.has(name)
}

data Declaration is Json { kind: Kind }

fn declare_label(operator: Operator, edit tx: Tx, name: Str, new: Declaration) {
  error.check(
    is_label_name(name),
    "A label's name has up to 64 of a-z, 0-9 and _, begins with a letter, and isn't a reserved word.",
  )

  known = declared(edit tx)
  if known.first_where(label => label.name == name) is some(label) {
    if label.kind != new.kind {
      fail error.conflict("A label's kind can't change.", code: "other_kind")
    }

    return
  }

  if known.size >= max_labels {
    fail error.conflict("There can only be {max_labels} labels.", code: "quota")
  }

  tx.insert(access.labels_to_declare(operator), Label { name, kind: new.kind })
}

// ## An endpoint's labels

type TextValue = Text where it.char_count() <= 200

// It's kept exactly. The database writes an exponent out in full, so that could be of any size.
type NumberValue = json.Number
  where it.source.size <= 40 and not it.source.lower_ascii().has('e'),
    "must have at most 40 characters, and no exponent"

pub type Value = text(TextValue) | number(NumberValue) | bool(Bool)
pub Value is Json { tag = :untagged }

pub type Values = Map<Text, Value>

fn Value.kind(self) -> Kind {
  match self {
    :text(_) => :text
    :number(_) => :number
    :bool(_) => :bool
  }
}

// A value of the wrong kind would count as missing, and so get past a rule like `not version < 3`.
pub fn check_values(known: [Label], values: Values) {
  for name, value in values {
    label = known.first_where(label => label.name == name)
      else fail error.with_field(error.bad_request("isn't a declared label"), "labels.{name}")
    if value.kind() != label.kind {
      fail error.with_field(error.bad_request("must be of the kind {label.kind}"), "labels.{name}")
    }
  }
}
