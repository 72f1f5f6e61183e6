# Notes

## Open questions about the spec
None.

## Rules that must always hold
1. A lookup never gives me an endpoint that fails my search.
2. A lookup never gives me an endpoint that my key's rule hides. No page, receipt, quota or refusal tells me whether there is one.
3. Results come nearest first, with ties by id, and paging never repeats or skips an endpoint.
4. In one round, an endpoint with fewer samples than the minimum moves at most its damping fraction of the full step.
5. An endpoint with no samples doesn't move, so one that never had any stays where it was placed.
6. Only my agent edits, renews or deletes my endpoints, or reports from them, and only the operator changes keys, rules and labels. A removal that my agent asked for with `remove_after_seconds` counts as its own delete.
7. A round is applied whole and once, however many replicas run or crash.
8. The operator can cut a key off at once, however much it has stored and however busy it is. Once its token has been replaced, no request with the old one begins to read or change anything.
9. No time that anyone reports moves my endpoint more than 25 ms in one round, or more than its damping fraction of that while it has too few samples.
10. No number of slow searches, abandoned or not, holds up heartbeats, reports, rounds or the operator's changes.
11. Unless I ask for down endpoints, a lookup never gives me one that was down the whole time from my request to its reply.
12. While its last acknowledged renewal runs, my endpoint is never treated as down or removed.
13. Naming an endpoint gives me the same endpoints, in the same order and with the same predictions, as sending its position would.
14. After an outage, my agent has 45 seconds to renew an endpoint before it can be removed.

## Other rules
These are the ones that neither SPEC.md nor README.md gives.

### Springs and rounds
- There's one spring for each endpoint and peer that it reports to. Its length is the mean of the first eight samples, and each later one counts for an eighth. Samples don't expire. Each spring leans a microsecond off its line, so that endpoints at one point or on one line can spread out.
- A spring pulls on both of its ends, and its samples count for both. So any agent that can see my endpoint can move it and end its damping. I can't see or remove that spring, and hiding my endpoint doesn't stop it.
- An endpoint's `position` and `samples` are as of the last round, which went by who was up when it began. One that loses all of its samples stays where it had got to. To place it again, its agent registers it anew.
- While no copy fails, the next round is never more than `ROUND_SECONDS` away, even just after that's been lowered. If copies differ, the shortest applies.

### Lookups
- A lookup includes endpoints that are unmeasured or silent, and a new one ranks where it was placed. A search can ask for `samples >= 8`, but not for recent ones.
- A prediction rounds the distance on each axis to a nanosecond, so endpoints that differ by less may tie.
- Every page uses the positions that the first page used, but the rule, endpoints, labels and states of now. A later page gets 400 unless it repeats the search exactly as written, the `state`, and the `from` or position, and neither of those two can stand for the other. It gets 404 if its `from` has been deleted or hidden. It gets 410 five minutes after a round has replaced its positions, and the client then starts again.
- When a turn comes free, it goes to the key that has the fewest running, and then to the lookup that has waited longest.

### Keys and what they see
- A key's rule applies to its own endpoints too, in lookups, as a `from` and as peers. Under /endpoints and in heartbeats, an agent always reaches its own. The operator's lookups see everything.
- A key is told nothing of a hidden endpoint, with two exceptions. A spring between a hidden endpoint and a visible one moves the visible one and counts in its `samples`. And ids come from one counter, so a gap shows that something was registered. A search is never run on a hidden endpoint, but the rule is, so a lookup's time grows with their number.
- When a key is cut off, its requests that are still waiting for their body, their turn or a connection get 401 once that wait ends. One that never gets a connection may time out without a 401, since nothing can check its token. One that's already running in the database may finish, which a lookup does within 30 seconds of when it came.
- Deleting a key deletes its endpoints, and deleting an endpoint deletes the samples from it and to it. Replacing a token keeps them, and the key's idempotency keys. A deleted key and its endpoints are gone from every reply and later round at once, though their rows may stay in the database for some minutes.

### Endpoints, reports and leases
- An endpoint's name is unique among its agent's, and can't change. Agents are trusted about their own labels and times.
- A label can't be removed or change its kind. A rule that names an undeclared label gets 400, and so does a value that's undeclared or of another kind. `state`, `ttl_seconds`, `remove_after_seconds` and `expires_at` can be ordinary labels.
- A report lists any peer that's missing or hidden as `unknown`, whatever its state. It's recorded even if it's from an endpoint that's down. One that names the endpoint itself is refused whole.
- A heartbeat renews each time that it's sent, even under an `idempotency-key` that was used before. A POST or a PUT that's repeated under its key renews nothing. Leases go by the database's clock.
- A copy asks the database for an answer four times a second. It has lost the database if that fails once, or if it has had no answer for three seconds, as when the copy itself was frozen.

### Limits
- A request with a query parameter that its route doesn't have, or with one twice, gets 400. /healthz ignores them.
- A body has up to 64 KiB, a rule up to 4,000 bytes and a report up to 1,000 samples. Repeats count toward a heartbeat's 1,000 ids. An endpoint's name has 1 to 200 characters, and its address 1 to 1,000. A label's text has up to 200, and its number up to 40, with no exponent.
- Positions are within 100,000 ms of the origin on each axis, and an endpoint that's pushed further stops there. A reported time is 0 to 60,000 ms.
- Past a quota, a write gets 409: 500 labels, 10,000 endpoints for each key, and 1,000 peers that one endpoint reports to. A peer that's down counts toward that, and one that has become hidden doesn't. When a report needs a hidden peer's place, all of that endpoint's samples to hidden peers are forgotten.
