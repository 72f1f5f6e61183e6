// A lookup's statements. The database ranks the ids of one page, and those endpoints are then read
// in full.
import error
import filters
import json { Json }
import sql { Row }
import server/db { Page, Tx }
import server/db_query
import ./callers { Viewer }
import ./cursors { Question }
import ./fields
import ./labels { Label }
import ./layouts { Located }
import ./leases { Wanted }
import ./space { Position }
import ./visibility

// The endpoints that a viewer may see, where one round left them. Only positions and samples are as
// of that round. The rule, labels and states are always those of now.
pub data View { viewer: Viewer, round: Int, known: List<Label> }

fn View.endpoints(self) -> sql.Rows<Located> {
  layouts.locate(visibility.endpoints(@viewer, @known), @round)
}

fn View.endpoints_among(self, ids: [Int]) -> sql.Rows<Located> {
  layouts.locate(visibility.endpoints_among(@viewer, ids, @known), @round)
}

spec fn were_located(rows: sql.Rows<Located>) -> Bool {
  any layouts.locate(_, _) returned located { identical(located, rows) }
}

// ## Ranking a page

pub data Rank is Row { id: Int, predicted_ms: F64 }

// `search` is the question's, once it has been parsed.
pub fn View.rank(
  self,
  edit tx: Tx,
  question: Question,
  search: filters.Filter,
  page: db.PageRequest,
) -> Page<Rank> {
  claim before candidates(rows, state, _, position) {
    were_located(rows) and state == question.state and match question.origin {
      :position(sent) => position == sent
      :endpoint(id) => any View.position_of(_, _, named) returned found {
        named == id and position == found
      }
    }
  }

  position = match question.origin {
    :position(sent) => sent
    :endpoint(id) => @position_of(edit tx, id)
  }

  ranked = candidates(@endpoints(), question.state, @known, position)
  db_query.build("candidates", search, nearest_first, _ => ranked).page_in<Rank>(edit tx, page)
}

// An endpoint that the caller's rule hides gets the same 404 as one that doesn't exist.
fn View.position_of(self, edit tx: Tx, id: Int) -> Position {
  claim before visibility.endpoints_among(_, ids, _) { ids == [id] }
  claim if succeeds {
    any Tx.one<Position> returned found { found == some(result) }
  }

  error.found(tx.one<Position>("select x, y, z from {@endpoints_among([id])}"))
}

const nearest_first: List<filters.Sort> = [
  filters.Sort { path: ["predicted_ms"] },
  filters.Sort { path: ["id"] },
]

data Candidate is Row {
  id: Int,
  agent_id: Int,
  name: Text,
  address: Text,
  labels: json.AsText<labels.Values>,
  samples: Int,
  predicted_ms: F64,
}

// Each difference is rounded to a nanosecond before it's squared. Postgres fails a product that
// underflows, so otherwise one endpoint at 1e-200 would break every lookup from the origin.
fn candidates(
  visible: sql.Rows<Located>,
  wanted: Wanted,
  known: [Label],
  position: Position,
) -> db_query.Table {
  rows: sql.Rows<Candidate> = """
    select id, agent_id, name, address, labels, samples,
      sqrt(
        round((x - {position.x}) * 1e6) ^ 2
        + round((y - {position.y}) * 1e6) ^ 2
        + round((z - {position.z}) * 1e6) ^ 2
      ) / 1e6 as predicted_ms
    from {visible} where state = any({wanted.states})
    """

  var searchable = fields.of_endpoint<Candidate>(known)
  searchable.push(db_query.column("samples", :int))
  searchable.push(db_query.column("predicted_ms", :float))
  db_query.table(rows, searchable, rule: filters.everything())
}

// ## Reading its endpoints

pub data Match is Json { endpoint: Located, predicted_ms: F64 }

// They keep the database's order and predictions, and drop nothing.
pub spec fn are_matches_of(matches: [Match], ranks: [Rank]) -> Bool {
  matches.size == ranks.size and every i, rank in ranks {
    matches[i].endpoint.id == rank.id and identical(matches[i].predicted_ms, rank.predicted_ms)
  }
}

pub fn View.matches(self, edit tx: Tx, ranks: [Rank]) -> List<Match> {
  claim before read_matches(_, rows, _) { were_located(rows) }

  read_matches(edit tx, @endpoints_among(ranks.map(rank => rank.id)), ranks)
}

fn read_matches(edit tx: Tx, shown: sql.Rows<Located>, ranks: [Rank]) -> List<Match> {
  claim if succeeds { are_matches_of(result, ranks) }

  found = tx.all<Located>("select * from {shown}")
  ranks.map(rank => Match {
    endpoint: found.first_where(endpoint => endpoint.id == rank.id)
      else panic("both reads see one snapshot"),
    predicted_ms: rank.predicted_ms,
  })
}
