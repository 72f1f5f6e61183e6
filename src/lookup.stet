// A client sends a search, and either its own position or the id of an endpoint beside it. It gets
// the endpoints that match, nearest first.
import error
import filters
import json { Json }
import sql { Row }
import server/db { Page, Tx }
import server/db_query
import server/http { SignedIn }
import server/verbs { Verbs }
import ./abandoned
import ./access { Bearer, Viewer }
import ./cursors { Cursor, Origin, Question }
import ./fields
import ./labels { Label }
import ./layouts { Located }
import ./leases { Wanted }
import ./space { Position, Vector }
import ./turns

// With a time limit of their own, lookups don't count among the requests that the server runs at
// once. Otherwise those that are waiting for a turn could keep all other requests out.
pub fn add_routes(edit router: http.Router<Bearer>) {
  router.with(http.Options { time_limit: 30s }, slow => slow.read("GET /lookup", look_up_in_turn))
}

type Coordinate = F64 where it.abs() <= space.reach, "must be within 100000 of 0"
type PageSize = Int where 1 <= it <= 100

// A lookup as it's written in the query string. parameters.stet lists these names too.
data Query {
  search: Text = "",
  state: Wanted = :up,
  from: Text?,
  x: Coordinate?,
  y: Coordinate?,
  z: Coordinate?,
  limit: PageSize = 20,
  after: Text = "",
}

// An empty `from` or coordinate is refused, and not taken as left out.
Query is http.Query { null_is_none = false }

fn Query.origin(self) -> Origin {
  // It's refused unless it has just an id, or just all three coordinates.
  claim succeeds == match @from {
    some(text) => @x is none and @y is none and @z is none and text.to_int() is not none
    none => @x is not none and @y is not none and @z is not none
  }

  claim if succeeds {
    match result {
      :position(at) => @from is none and @x == some(at.x) and @y == some(at.y) and @z == some(at.z)
      :endpoint(id) => @from is some(text) and text.to_int() == some(id)
    }
  }

  from = @from else return :position(Vector {
    x: error.check_field("x", @x, "it is needed"),
    y: error.check_field("y", @y, "it is needed"),
    z: error.check_field("z", @z, "it is needed"),
  })

  if @x is not none or @y is not none or @z is not none {
    fail bad_from("it can't be sent with x, y or z")
  }

  id = from.parse_int() catch e {
    // A whole number that's too large for an id is an unknown one.
    fail if e is :malformed { bad_from("it has to be a whole number") } else { error.not_found() }
  }

  :endpoint(id)
}

fn bad_from(why: error.Sentence) -> error.Error { error.with_field(error.bad_request(why), "from") }

data Match is Json { endpoint: Located, predicted_ms: F64 }
data Matches is Json { items: List<Match>, next: Text? }

// A request for one page. `after` is empty for the first.
data Lookup { question: Question, limit: PageSize, after: Text }

fn Query.lookup(self) -> Lookup {
  claim if succeeds {
    result.question == Question { origin: @origin(), search: @search, state: @state }
      and (result.limit, result.after) == (@limit, @after)
  }

  question = Question { origin: @origin(), search: @search, state: @state }
  Lookup { question, limit: @limit, after: @after }
}

fn look_up_in_turn(caller: SignedIn<Bearer>, query: Query) -> Matches {
  claim before look_up(_, _, asked) { asked == query.lookup() }

  lookup = query.lookup()
  turns.run(
    caller.id.account(),
    turn => abandoned.snapshot(turn, tx => look_up(caller, edit tx, lookup)),
  )
}

fn look_up(caller: SignedIn<Bearer>, edit tx: Tx, lookup: Lookup) -> Matches {
  // What's named, what's ranked and what's shown all come from the caller's own rows. A proof can't
  // see what their SQL does, so that's tested against a model.
  claim before layouts.locate(rows, _) {
    any access.viewer(who, _) returned own {
      identical(who, caller)
        and (any Viewer.endpoints(whose, _) returned all {
          identical(whose, own) and identical(all, rows)
        }
          or any Viewer.endpoints_among(whose, _, _) returned few {
            identical(whose, own) and identical(few, rows)
          })
    }
  }

  claim before candidates(rows, state, _, position) {
    any layouts.locate(_, _) returned located { identical(located, rows) }
      and state == lookup.question.state
      and match lookup.question.origin {
        :position(sent) => position == sent
        :endpoint(id) => any position_of(_, _, _, _, named) returned found {
          named == id and position == found
        }
      }
  }

  // The named endpoint is found in the same round as those that are ranked and shown.
  claim before layouts.locate(_, round) {
    every layouts.locate(_, earlier) returned _ { earlier == round }
  }

  claim before matches(_, rows, _) {
    any layouts.locate(_, _) returned located { identical(located, rows) }
  }

  // The reply has the whole page that the database ranked, in its order.
  claim if succeeds {
    any db_query.Query.page_in<Rank> returned page {
      result.items.size == page.items.size and every i, rank in page.items {
        result.items[i].endpoint.id == rank.id
          and identical(result.items[i].predicted_ms, rank.predicted_ms)
      }
    }
  }

  // A later page has the positions of its cursor's round, and passes that round on.
  claim before layouts.locate(_, round) {
    if not lookup.after.is_empty() {
      any cursors.decode(text, question) returned cursor {
        text == lookup.after and question == lookup.question and cursor.round == round
      }
    }
  }

  claim before Cursor.encode(next) {
    every layouts.locate(_, round) returned _ { next.round == round }
      and layouts.locate returned _
      and next.is_for(lookup.question)
  }

  viewer = access.viewer(caller, edit tx)
  search = if lookup.question.search.is_blank() {
    filters.everything()
  } else {
    filters.parse(lookup.question.search)
  }

  (round, after) = where_to_begin(edit tx, lookup)

  // Only positions are as of that round. The rule, labels and states are always those of now.
  known = labels.declared(edit tx)
  position = match lookup.question.origin {
    :position(sent) => sent
    :endpoint(id) => position_of(edit tx, viewer, known, round, id)
  }

  allowed = viewer.endpoints(known)
  ranked = candidates(layouts.locate(allowed, round), lookup.question.state, known, position)
  query = db_query.build("candidates", search, nearest_first, _ => ranked)
  page = query.page_in<Rank>(edit tx, db.PageRequest { after, limit: lookup.limit })

  shown = layouts.locate(viewer.endpoints_among(page.items.map(rank => rank.id), known), round)
  Matches {
    items: matches(edit tx, shown, page.items),
    next: page.next.map(last => Cursor(lookup.question, round, last).encode()),
  }
}

// Returns the round whose positions to rank by, and the place in that ranking.
fn where_to_begin(edit tx: Tx, lookup: Lookup) -> (Int, Text?) {
  if lookup.after.is_empty() { return (layouts.latest_round(edit tx), none) }
  cursor = cursors.decode(lookup.after, lookup.question)
  if not layouts.is_kept(edit tx, cursor.round) {
    fail error.new(
      410,
      "This lookup's positions are no longer kept. Begin it again.",
      code: "page_expired",
    )
  }

  (cursor.round, cursor.after)
}

// An endpoint that the caller's rule hides gets the same 404 as one that doesn't exist.
fn position_of(edit tx: Tx, viewer: Viewer, known: [Label], round: Int, id: Int) -> Position {
  claim before Viewer.endpoints_among(_, ids, _) { ids == [id] }
  claim if succeeds {
    any Tx.one<Position> returned found { found == some(result) }
  }

  named = layouts.locate(viewer.endpoints_among([id], known), round)
  error.found(tx.one<Position>("select x, y, z from {named}"))
}

const nearest_first: List<filters.Sort> = [
  filters.Sort { path: ["predicted_ms"] },
  filters.Sort { path: ["id"] },
]

data Candidate is Row {
  id: Int,
  agent_id: Int,
  name: Text,
  address: Text,
  labels: json.AsText<labels.Values>,
  samples: Int,
  predicted_ms: F64,
}

// Each difference is rounded to a nanosecond before it's squared. Postgres fails a product that
// underflows, so otherwise one endpoint at 1e-200 would break every lookup from the origin.
fn candidates(
  visible: sql.Rows<Located>,
  wanted: Wanted,
  known: [Label],
  from: Position,
) -> db_query.Table {
  rows: sql.Rows<Candidate> = """
    select id, agent_id, name, address, labels, samples,
      sqrt(
        round((x - {from.x}) * 1e6) ^ 2 + round((y - {from.y}) * 1e6) ^ 2 + round((z - {from.z}) * 1e6) ^ 2
      ) / 1e6 as predicted_ms
    from {visible} where state = any({wanted.states})
    """

  var searchable = fields.of_endpoint<Candidate>(known)
  searchable.push(db_query.column("samples", :int))
  searchable.push(db_query.column("predicted_ms", :float))
  db_query.table(rows, searchable, rule: filters.everything())
}

data Rank is Row { id: Int, predicted_ms: F64 }

fn matches(edit tx: Tx, shown: sql.Rows<Located>, ranks: [Rank]) -> List<Match> {
  // The reply keeps the database's order, and drops nothing.
  claim if succeeds {
    result.size == ranks.size and every i, rank in ranks {
      result[i].endpoint.id == rank.id and identical(result[i].predicted_ms, rank.predicted_ms)
    }
  }

  found = tx.all<Located>("select * from {shown}")
  ranks.map(rank => Match {
    endpoint: found.first_where(endpoint => endpoint.id == rank.id)
      else panic("both reads see one snapshot"),
    predicted_ms: rank.predicted_ms,
  })
}
