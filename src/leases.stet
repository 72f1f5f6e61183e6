// An endpoint that has a lease is up until its `expires_at`, and down from then on. The state isn't
// stored. Each statement works it out by the database's clock, so all copies agree on it at once.
import json { Json }
import sql { Row }

pub type TtlSeconds = Int where 1 <= it <= 86_400

pub type State = up | down
pub State is Json
pub State is Row

// These two are expressions on a row of the table `endpoint`.
pub type EndOfLease {}
pub type StateNow {}

// It's null if there's no lease.
pub fn expires_at() -> sql.Fragment<EndOfLease> {
  "endpoint.renewed_at + endpoint.ttl_seconds * interval '1 second'"
}

// `now()` is when the transaction began, which is after its request came and before its snapshot
// was taken. So it sees every renewal that had been acknowledged by that time.
pub fn state() -> sql.Fragment<StateNow> {
  "case when {expires_at()} <= now() then 'down' else 'up' end"
}
