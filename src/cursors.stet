// A lookup's place among its pages. Distances change with every round, and with the client's own
// position, so a place in their order only means something if both of those stay the same.
import codec
import error
import json { Json }
import ./space { Position }

// `after` is the last row's distance and id, as db_query writes them. A client could forge any of
// this, but that only picks another place among the endpoints that it may see.
pub data Cursor is Json { round: Int, from: Position, after: Text }

pub fn Cursor.encode(self) -> Text { codec.base64_url(json.encode(self)) }

// Reads the cursor of a client that says it's at `from`.
pub fn decode(text: Str, from: Position) -> Cursor {
  cursor = try_decode(text) else fail error.bad_request("`after` isn't a page's `next`.")
  error.check(
    cursor.from == from,
    "Every page of a lookup has to be from the same position.",
    code: "position_changed",
  )
  cursor
}

fn try_decode(text: Str) -> Cursor? {
  json.try_decode<Cursor>(try (try codec.from_base64(text)).utf8())
}

test "a cursor reads back exactly, from its own position alone" (round: Int, after: Text) {
  from = space.Vector { x: 0.1 + 0.2, y: -1e5, z: 5e-324 }
  cursor = Cursor { round, from, after }
  expect decode(cursor.encode(), from) == cursor
  expect decode(cursor.encode(), space.Vector { ..from, x: 0.3 }) fails error.Error {
    status: 400,
    ..,
  }
}
