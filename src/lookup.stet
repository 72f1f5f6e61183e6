// A client sends a search, and either its own position or the id of an endpoint beside it. It gets
// the endpoints that match, nearest first.
import error
import filters
import json { Json }
import sql
import server/db { Tx }
import server/db_query
import server/http { SignedIn }
import server/verbs { Verbs }
import ./access
import ./callers { Bearer, Viewer }
import ./cursors { Cursor, Origin, Question }
import ./labels
import ./layouts
import ./leases { Wanted }
import ./ranking { Match, Rank, View }
import ./searches
import ./space { Vector }
import ./visibility

// With a time limit of their own, lookups don't count among the requests that the server runs at
// once. Otherwise those that are waiting for a turn could keep all other requests out.
pub fn add_routes(edit router: http.Router<Bearer>) {
  router.with(http.Options { time_limit: 30s }, slow => slow.read("GET /lookup", answer))
}

// ## Reading a request

type Coordinate = F64 where it.abs() <= space.reach, "must be within 100000 of 0"
type PageSize = Int where 1 <= it <= 100

// A lookup as it's written in the query string. parameters.stet lists these names too.
data Query {
  search: Text = "",
  state: Wanted = :up,
  from: Text?,
  x: Coordinate?,
  y: Coordinate?,
  z: Coordinate?,
  limit: PageSize = 20,
  after: Text = "",
}

// An empty `from` or coordinate is refused, and not taken as left out.
Query is http.Query { null_is_none = false }

fn Query.origin(self) -> Origin {
  // It's refused unless it has just an id, or just all three coordinates.
  claim succeeds == match @from {
    some(text) => @x is none and @y is none and @z is none and text.to_int() is not none
    none => @x is not none and @y is not none and @z is not none
  }

  claim if succeeds {
    match result {
      :position(at) => @from is none and @x == some(at.x) and @y == some(at.y) and @z == some(at.z)
      :endpoint(id) => @from is some(text) and text.to_int() == some(id)
    }
  }

  from = @from else return :position(Vector {
    x: error.check_field("x", @x, "it is needed"),
    y: error.check_field("y", @y, "it is needed"),
    z: error.check_field("z", @z, "it is needed"),
  })

  if @x is not none or @y is not none or @z is not none {
    fail bad_from("it can't be sent with x, y or z")
  }

  id = from.parse_int() catch e {
    // A whole number that's too large for an id is an unknown one.
    fail if e is :malformed { bad_from("it has to be a whole number") } else { error.not_found() }
  }

  :endpoint(id)
}

fn bad_from(why: error.Sentence) -> error.Error { error.with_field(error.bad_request(why), "from") }

// A request for one page. `after` is empty for the first.
data Lookup { question: Question, limit: PageSize, after: Text }

fn Query.lookup(self) -> Lookup {
  claim if succeeds {
    result.question == Question { origin: @origin(), search: @search, state: @state }
      and (result.limit, result.after) == (@limit, @after)
  }

  question = Question { origin: @origin(), search: @search, state: @state }
  Lookup { question, limit: @limit, after: @after }
}

// ## Answering it

data Matches is Json { items: List<Match>, next: Text? }

fn answer(caller: SignedIn<Bearer>, query: Query) -> Matches {
  claim before look_up(_, _, asked) { asked == query.lookup() }

  lookup = query.lookup()
  searches.run_in_turn(caller.id.account(), tx => {
    claim before look_up(_, whose, _) { is_viewer_of(caller, whose) }

    viewer = callers.viewer(caller, edit tx)
    look_up(edit tx, viewer, lookup)
  })
}

fn look_up(edit tx: Tx, viewer: Viewer, lookup: Lookup) -> Matches {
  claim before layouts.locate(rows, round) {
    are_visible_to(viewer, rows) and is_round_of(lookup, round)
  }

  claim before View.rank(_, _, question, _, _) { question == lookup.question }
  claim if succeeds { is_ranked_page(result.items) }
  claim before Cursor.encode(next) { continues(lookup, next) }

  search = parse_search(lookup.question.search)
  (round, after) = where_to_begin(edit tx, lookup)
  view = View { viewer, round, known: labels.declared(edit tx) }
  page = view.rank(edit tx, lookup.question, search, db.PageRequest { after, limit: lookup.limit })
  Matches {
    items: view.matches(edit tx, page.items),
    next: page.next.map(last => Cursor(lookup.question, round, last).encode()),
  }
}

fn parse_search(search: Str) -> filters.Filter {
  if search.is_blank() { filters.everything() } else { filters.parse(search) }
}

// Returns the round whose positions to rank by, and the place in that ranking.
fn where_to_begin(edit tx: Tx, lookup: Lookup) -> (Int, Text?) {
  if lookup.after.is_empty() { return (layouts.latest_round(edit tx), none) }
  cursor = cursors.decode(lookup.after, lookup.question)
  if not layouts.is_kept(edit tx, cursor.round) {
    fail error.new(
      410,
      "This lookup's positions are no longer kept. Begin it again.",
      code: "page_expired",
    )
  }

  (cursor.round, cursor.after)
}

// ## What the claims mean

spec fn is_viewer_of(caller: SignedIn<Bearer>, viewer: Viewer) -> Bool {
  any callers.viewer(who, _) returned found { identical(who, caller) and identical(found, viewer) }
}

// What's named, what's ranked and what's shown all come from the viewer's own rows. A proof can't
// see what their SQL does, so that's tested against a model.
spec fn are_visible_to(viewer: Viewer, rows: sql.Rows<access.Endpoints>) -> Bool {
  any visibility.endpoints(whose, _) returned all {
    identical(whose, viewer) and identical(all, rows)
  }
    or any visibility.endpoints_among(whose, _, _) returned few {
      identical(whose, viewer) and identical(few, rows)
    }
}

// A lookup uses one round throughout, and on a later page that's its cursor's.
spec fn is_round_of(lookup: Lookup, round: Int) -> Bool {
  every layouts.locate(_, earlier) returned _ { earlier == round }
    and (lookup.after.is_empty() or any cursors.decode(text, question) returned cursor {
      text == lookup.after and question == lookup.question and cursor.round == round
    })
}

// These are the whole page that the database ranked, in its order.
spec fn is_ranked_page(items: [Match]) -> Bool {
  any db_query.Query.page_in<Rank> returned page { ranking.are_matches_of(items, page.items) }
}

// The cursor passes on the lookup's question, and the round that it used.
spec fn continues(lookup: Lookup, next: Cursor) -> Bool {
  next.is_for(lookup.question) and layouts.locate returned _ and is_round_of(lookup, next.round)
}
