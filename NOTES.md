# Notes

## Open questions about the spec
None.

## Rules that must always hold
1. A lookup never gives me an endpoint that fails my search.
2. A lookup never gives me an endpoint that my key's rule hides. No page, receipt, quota or refusal tells me whether there is one.
3. Results come nearest first, with ties by id, and paging never repeats or skips an endpoint.
4. In one round, an endpoint with fewer samples than the minimum moves at most its damping fraction of the full step.
5. An endpoint with no samples doesn't move, so one that never had any stays where it was placed.
6. Only my agent edits, renews or deletes my endpoints, or reports from them, and only the operator changes keys, rules and labels. A removal that my agent asked for with `remove_after_seconds` counts as its own delete.
7. A round is applied whole and once, however many replicas run or crash.
8. The operator can cut a key off at once, however much it has stored and however busy it is. Once its token has been replaced, no request with the old one begins to read or change anything.
9. No time that anyone reports moves my endpoint more than 25 ms in one round, or more than its damping fraction of that while it has too few samples.
10. No number of slow searches, abandoned or not, holds up heartbeats, reports, rounds or the operator's changes.
11. Unless I ask for down endpoints, a lookup never gives me one that was down the whole time from my request to its reply.
12. While its last acknowledged renewal runs, my endpoint is never treated as down or removed.
13. Naming an endpoint gives me the same endpoints, in the same order and with the same predictions, as sending its position would.
14. After an outage, my agent has 45 seconds to renew an endpoint before it can be removed.

## Other rules
- An endpoint's full step is a quarter of the mean force of its springs. A spring's force is the measured latency less the predicted one, but at most 100 ms in length, whether it pushes or pulls.
- A spring pulls on both of its ends, and its samples count for both. So any agent that can see my endpoint can move it and end its damping. I can't see or remove that spring, and hiding my endpoint doesn't stop it.
- An endpoint may be given its own damping fraction, and otherwise has the server's.
- An endpoint that loses all of its samples stays where it had got to. To place it again, its agent registers it anew.
- No accuracy is promised of predictions. Springs can come to rest with an error left even where an exact layout exists, above all if each endpoint has few peers.
- There's one spring for each endpoint and peer that it reports to. Its length is the mean of the first eight samples, and each later one counts for an eighth. Samples don't expire.
- Each spring leans a microsecond off its line, so that endpoints at one point or on one line can spread out.
- While no copy fails, the next round is never more than `ROUND_SECONDS` away, even just after that's been lowered. If copies differ, the shortest applies.
- When a copy dies or freezes in a round, another begins that round again within 30 seconds plus `ROUND_SECONDS`.
- An endpoint's `position` and `samples` are as of the last round.
- Positions are within 100,000 ms of the origin on each axis, and an endpoint that's pushed further stops there. A reported time is 0 to 60,000 ms.
- A lookup includes endpoints that are unmeasured or silent. A new one ranks where it was placed, by default the origin, and a dead one that has no lease is returned until its agent deletes it. A search can ask for `samples >= 8`, but not for recent ones.
- A lookup's `from` has to be an endpoint that the key's rule shows, even if it's the agent's own. A hidden one gets the same 404 as an unknown one, and so does a whole number that's negative or too large to be an id.
- Every page of a lookup uses the positions that its first page used, including that of its `from`. Those are kept for five minutes after a round replaces them. After that a page gets 410, and the client starts again.
- A lookup's later pages use the key's rule and the endpoints' labels and states as they are now. An endpoint that's registered meanwhile ranks where it was placed. If the `from` has been deleted or hidden meanwhile, the page gets 404. A page that's asked for from another position or endpoint, for another `state`, or with a search that isn't written exactly as before, gets 400. So does one that changes between a `from` and a position, even that endpoint's own.
- A prediction rounds the distance on each axis to a nanosecond, so endpoints that differ by less may tie.
- When a place for a lookup comes free, it goes to the key that has the fewest running, and then to the lookup that has waited longest.
- When a key is cut off, its requests that are still waiting for their body, their turn or a connection get 401 once that wait ends. One that never gets a connection may time out without a 401, since nothing can check its token. One that's already running in the database may finish, which a lookup does within 30 seconds of when it came.
- When a lookup's caller hangs up or its time runs out, the database is told to stop its search. That counts toward the limits for its key and its copy until the database says that it has stopped.
- A request with a query parameter that its route doesn't have, or with one twice, gets 400. /healthz ignores them.
- A key's rule applies to its own endpoints too, in lookups and as peers. Under /endpoints, an agent always reaches its own. The operator's lookups see everything.
- A key is told nothing of a hidden endpoint, with two exceptions. A spring between a hidden endpoint and a visible one moves the visible one and counts in its `samples`. And ids come from one counter, so a gap shows that something was registered. A search is never run on a hidden endpoint, but the rule is, so a lookup's time grows with their number.
- A report lists any peer that's missing or hidden as `unknown`, whatever its state, and any other that's down as `down`. It records the rest, even from an endpoint that's down. One that names the endpoint itself is refused whole.
- A round leaves out, at both ends, every spring that has an end down when it begins. Those springs are kept, with their places in the quota of peers, and pull again once both ends are up.
- An endpoint with a `ttl_seconds` is up for that long after it was registered, PUT or named in its agent's heartbeat, and then down. Nothing else renews it. Leases go by the database's clock, and run on while the registry is stopped.
- A heartbeat renews its agent's own endpoints whatever the key's rule, and lists any other id as `unknown`. Its limit of 1,000 ids counts repeats. It renews each time that it's sent, even under an `idempotency-key` that was used before, whereas a POST or a PUT that's repeated under its key renews nothing.
- An endpoint that has been down for its `remove_after_seconds` without a break is deleted within a minute. Until then it keeps its name and its place in the quota, and a renewal still saves it.
- A copy removes no endpoint in the first 45 seconds after it starts serving, or after it reaches the database again having lost it. The minute for removal counts from the end of that wait, if that's later. A copy that served throughout doesn't wait, and nor does an agent's or the operator's own delete.
- A copy asks the database for an answer four times a second. It has lost the database if that fails once, or if it has had no answer for three seconds, as when the copy itself was frozen.
- Searches and rules have no name for a lease, so `state`, `ttl_seconds`, `remove_after_seconds` and `expires_at` can be ordinary labels.
- Deleting a key deletes its endpoints, and deleting an endpoint deletes the samples from it and to it. Replacing a token keeps them, and the key's idempotency keys. A deleted key and its endpoints are gone from every reply and later round at once, though their rows may stay in the database for some minutes.
- An endpoint's name is unique among its agent's, and can't change. Agents are trusted about their own labels and times.
- The operator declares the labels, each with a kind, so a misspelled one in a rule is refused. A label can't be removed or change its kind. A value that's undeclared or of another kind gets 400. A text has up to 200 characters, and a number up to 40, with no exponent.
- A peer that has become hidden doesn't count toward the quota of peers. When a report needs such a place, all of that endpoint's samples to hidden peers are forgotten.
- Past a quota, a write gets 409: 500 labels, 10,000 endpoints for each key, and 1,000 peers that one endpoint reports to. A report has up to 1,000 samples, a rule up to 4,000 bytes, and a body up to 64 KiB.
