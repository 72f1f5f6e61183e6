// A lookup's place among its pages. Distances change with every round, and with the client's own
// position, so a place in their order only means something if both of those stay the same. And
// under another search or state, it would skip whatever that one finds before it.
import codec
import error
import json { Json }
import sha256
import ./leases { Wanted }
import ./space { Position }

// Where a lookup ranks from. An endpoint stands for its position in the lookup's round.
pub type Origin = position(Position) | endpoint(Int)
pub Origin is Json { tag = :untagged }

// What a lookup asks, which each of its later pages has to repeat.
pub data Question { origin: Origin, search: Text, state: Wanted }

// `after` is the last row's distance and id, as db_query writes them. A client could forge any of
// this, but that only picks another place among the endpoints that it may see. One from before
// there were leases has no `state`.
pub data Cursor {
  round: Int,
  origin: Origin,
  search_digest: Text,
  state: Wanted = :up,
  after: Text,
}

pub Cursor is Json { origin as "from" }

// A cursor has this in place of its search, which may already take up most of a request.
fn digest(search: Str) -> Text { codec.hex(sha256.sha256(search)[..16]) }

pub spec fn Cursor.is_for(self, question: Question) -> Bool {
  @origin == question.origin
    and @search_digest == digest(question.search)
    and @state == question.state
}

pub fn Cursor.new(question: Question, round: Int, after: Str) -> Cursor {
  claim result.is_for(question) and result.round == round and result.after == after

  Question { origin, search, state } = question
  Cursor { round, origin, search_digest: digest(search), state, after }
}

pub fn Cursor.encode(self) -> Text { codec.base64_url(json.encode(self)) }

// Fails with 400 unless `text` is the `next` of a page that asked the same question.
pub fn decode(text: Str, question: Question) -> Cursor {
  claim succeeds == (try_decode(text) is some(sent) and sent.is_for(question))
  claim if succeeds { identical(try_decode(text), some(result)) }

  cursor = try_decode(text) else fail error.bad_request("`after` isn't a page's `next`.")
  if cursor.origin != question.origin { fail other_origin(cursor.origin, question.origin) }
  error.check(
    cursor.search_digest == digest(question.search),
    "Every page of a lookup has to have the same search.",
    code: "search_changed",
  )
  error.check(
    cursor.state == question.state,
    "Every page of a lookup has to ask for the same state.",
    code: "state_changed",
  )
  cursor
}

fn other_origin(before: Origin, now: Origin) -> error.Error {
  if before is :position(_) and now is :position(_) {
    error.bad_request(
      "Every page of a lookup has to be from the same position.",
      code: "position_changed",
    )
  } else {
    error.bad_request(
      "Every page of a lookup has to have the same `from`, or none.",
      code: "from_changed",
    )
  }
}

fn try_decode(text: Str) -> Cursor? {
  json.try_decode<Cursor>(try (try codec.from_base64(text)).utf8())
}

test "a cursor reads back exactly, for its own origin, search and state alone" (
  round: Int,
  id: Int,
  search: Text,
  state: Wanted,
  after: Text,
) {
  spot = space.Vector { x: 0.1 + 0.2, y: -1e5, z: 5e-324 }
  origins: List<Origin> = [
    :position(spot),
    :position(space.Vector { ..spot, x: 0.3 }),
    :endpoint(id),
    :endpoint(id ^ 1),
  ]
  asked = Question { origin: origins[each(0, 2)], search, state }
  cursor = Cursor(asked, round, after)
  expect decode(cursor.encode(), asked) == cursor

  changed = origins.map(origin => Question { ..asked, origin })
    + Wanted.all.map(other => Question { ..asked, state: other })
    + [Question { ..asked, search: search + "0" }]
  for other in changed.filter(other => other != asked) {
    expect decode(cursor.encode(), other) fails error.Error { status: 400, .. }
  }
}

// During a deploy, one page may come from an older copy and the next from a newer, or the reverse.
test "a position's cursor keeps its form" {
  written = codec.base64_url(
    `{"round":7,"from":{"x":1.5,"y":0,"z":-2},"search_digest":"e3b0c44298fc1c149afbf4c8996fb924","state":"up","after":"a"}`
  )
  origin = Origin.position(space.Vector { x: 1.5, y: 0.0, z: -2.0 })
  expect decode(written, Question { origin, search: "", state: :up }).encode() == written
}
