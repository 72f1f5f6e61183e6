# Reviews

## 2027-01-07, at b47b828

### Bug: a token that has been replaced still works for requests that were waiting
Rule 8 in NOTES.md says that the operator can cut a key off at once, however busy it is, and README.md names a new token as one way to do it. NOTES.md excepts only lookups that are running.

**A lookup that's waiting for its turn.** With the default `SQL_POOL`:
1. An agent registers 150 endpoints whose `address` is 1,000 `a`s.
2. A client whose rule is `true` sends 18 lookups at once with the search `SLOW` from test/service.py. A second later it sends one with `name = "late"`, which has to wait.
3. Half a second later, the operator sends `POST /keys/:id/token` for that client, and gets 201.
4. Ten seconds after that, the agent registers `late`.

The waiting lookup should get 401. It got 200 and listed `late`, 15 s after the token was replaced, while new requests with that token got 401. In a shorter run of the same kind, deleting the key gave the waiting lookup 401, and setting its rule to `false` gave it no items.

**A write whose body is still arriving.** An agent begins `PUT /endpoints/:id` with `{"address": "evil:80…", "labels": {}}`, and sends only the first byte of the body. The operator replaces its token, and a new request with the old one gets 401. The agent sends the rest over the next two seconds.

The PUT should get 401 and change nothing. It got 204, and the address was saved. Bodies that I held back for three seconds or more got 503. A heartbeat that was held in the same way across the key's deletion got 401.

So a leaked token can still read for up to about 20 s after it's replaced, and write for a few.

### For the owner to decide
README.md or NOTES.md allows each of these. I tried them, and they could hurt a user.
- **Another agent can drive my endpoint out of first place, and I can't stop it.** From `web`, `near` was at 2 ms and `far` at 80, with 8 samples each. Another agent registered five endpoints with `damping` 0, and each reported 60,000 ms to `near` once. About twenty rounds later `far` came first at 112, and `near` was at 181. Hiding `near` from that agent didn't help: it went on to 237.
- **With few peers, the first answer is often wrong, and nothing shows it.** 30 endpoints in a 100 ms cube each reported exact times to three peers, eight times. After about 160 rounds, 20 of the 30 got a first answer over 5 ms worse than the best, and one was 98 ms worse. With every pair measured, one did, by 6 ms.
- **Six keys can shut out everyone's lookups.** With 10,000 endpoints, one key sent six slow searches and five more sent one each. A seventh key's plain lookup waited 20 s and got 429.
- **An outage of the registry deletes healthy endpoints.** One with `ttl_seconds` 15 and `remove_after_seconds` 5 was gone six seconds after a 22 s outage ended.
- **A rule that excludes by label shows endpoints that lack the label.** `region != "us"` showed one whose agent gave no region.

### Tried, with nothing wrong
- About 75 odd searches, each also as a rule: huge and tiny numbers, `%`, `\`, NUL, emoji, nulls and deep nesting. Odd `from`s, coordinates, bodies and forged cursors.
- Strangers, other agents, clients and the operator on one another's routes. Repeats under an `idempotency-key`. A hidden, down or removed `from`, and the ticket's case 6.
- Up to 100 callers registering and reporting at once on two copies. Deleting an endpoint amid 140 reports a second to it.
- Killing a copy nine times amid reports and paging. All 4,101 reports counted once, the pages of 400 endpoints with many ties matched those of the position, and no move broke rules 5 or 9.
- Growing from 5 endpoints to 30,000 in a minute. Lookups stayed under 0.4 s, and rounds kept going.

I didn't try removal at twenty million springs.

## 2027-01-07, at c278fe4
A second review, of what the first didn't try. The code hasn't changed, so the first one's bug is still open. All of this was on four cores, with the default `SQL_POOL` and the Postgres 15 that `stet run` starts.

### Bug: one client that gives up on a slow search and retries can take the registry down
Rule 10 in NOTES.md says that no number of slow searches holds up heartbeats, reports, rounds or the operator's changes. NOTES.md also says that a lookup ends within 30 seconds, and README.md that a key runs at most six, so that other requests still have connections.

1. Six agents register 10,000 endpoints each, with `region` "eu", `role` "cache", `version` 3 and `ttl_seconds` 86400. Wait a minute.
2. A client whose rule is `true` looks up from `x=0&y=0&z=0` with the search `version = 10 or version = 11 or … or version = 507`. Alone, that takes about 23 s, and a plain lookup takes 0.2 s.
3. It sends that from six loops for four minutes. Each loop hangs up after a second, and tries again.

At most six of its searches should be running at a time, and everyone else should be served. Instead, `pg_stat_activity` showed 30 running after 30 s, about 60 after a minute, and 95 after two, when the database had no connections left and was using over 10 GB.

From 128 s until the client stopped, other agents' heartbeats got 503, so a 15 s lease would have run out. So did most reports, plain lookups and the operator's `PUT /keys/:id/rule`. The log said that the rounds had waited two minutes. After the key was deleted, its searches ran on for about two minutes more.

I saw the searches pile up in three runs. With 10,000, 20,000 or 30,000 endpoints, they stayed at six. I didn't try the flood between 30,000 and 60,000.

### For the owner to decide
- **A copy that dies in a round holds up the next one.** With `ROUND_SECONDS` 1 and a second copy running, there was no round for 22 s after I killed or froze the first. NOTES.md says that the next round is never more than `ROUND_SECONDS` away, which may only be meant of healthy copies. Each round was still applied whole and once, and SIGTERM left no gap.
- **One fleet's removal delays everyone's.** 30,000 endpoints with 1,000 peers each, loaded by SQL, fell due at once. They were gone after 51 to 61 s, about as README.md warns. Another agent's one endpoint that fell due meanwhile waited until the end. Heartbeats, reports and rounds went on.
- **A wide report can be slow under a rule with several labels.** With 10,000 endpoints, a report of 1,000 peers took 0.02 s under the rule `true`, and 0.3 to 0.9 s under one that compared two labels or more. In the first minute after the fleet grew from 4 to 10,000, it took 8 s under a rule of five terms.

### Tried, with nothing wrong
- In searches and rules, labels with names of 63 and 64 characters that begin alike, and ones named `state`, `select` or `ctid`. 17 odd numbers, such as −0, 2^53 + 1 and one of 40 digits, against exact decimals.
- The quota of 500 labels, and 30 pages at once of 100 endpoints that each have 62 KB of labels.
- Blank rules, odd ids, `after`s and `limit`s, and `POST /keys` repeated under an `idempotency-key`.
- One agent sending 3,000 heartbeats of 1,000 ids, 500 registrations or 500 wide reports at once. The operator's delete and others' heartbeats and lookups took under 0.3 s.
- 100 reports of 999 peers at once, from 20 agents on two copies. Each counted once.
- About 2,000 short-lived endpoints being removed amid reports, PUTs and heartbeats to them. No request got a 5xx, and no rows were left over.
- Waking a frozen copy, and cutting the database's connections in a round.
