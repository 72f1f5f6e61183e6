# Reviews

## 2027-01-07, at b47b828

### Bug: a token that has been replaced still works for requests that were waiting
Rule 8 in NOTES.md says that the operator can cut a key off at once, however busy it is, and README.md names a new token as one way to do it. NOTES.md excepts only lookups that are running.

**A lookup that's waiting for its turn.** With the default `SQL_POOL`:
1. An agent registers 150 endpoints whose `address` is 1,000 `a`s.
2. A client whose rule is `true` sends 18 lookups at once with the search `SLOW` from test/service.py. A second later it sends one with `name = "late"`, which has to wait.
3. Half a second later, the operator sends `POST /keys/:id/token` for that client, and gets 201.
4. Ten seconds after that, the agent registers `late`.

The waiting lookup should get 401. It got 200 and listed `late`, 15 s after the token was replaced, while new requests with that token got 401. In a shorter run of the same kind, deleting the key gave the waiting lookup 401, and setting its rule to `false` gave it no items.

**A write whose body is still arriving.** An agent begins `PUT /endpoints/:id` with `{"address": "evil:80…", "labels": {}}`, and sends only the first byte of the body. The operator replaces its token, and a new request with the old one gets 401. The agent sends the rest over the next two seconds.

The PUT should get 401 and change nothing. It got 204, and the address was saved. Bodies that I held back for three seconds or more got 503. A heartbeat that was held in the same way across the key's deletion got 401.

So a leaked token can still read for up to about 20 s after it's replaced, and write for a few.

### For the owner to decide
README.md or NOTES.md allows each of these. I tried them, and they could hurt a user.
- **Another agent can drive my endpoint out of first place, and I can't stop it.** From `web`, `near` was at 2 ms and `far` at 80, with 8 samples each. Another agent registered five endpoints with `damping` 0, and each reported 60,000 ms to `near` once. About twenty rounds later `far` came first at 112, and `near` was at 181. Hiding `near` from that agent didn't help: it went on to 237.
- **With few peers, the first answer is often wrong, and nothing shows it.** 30 endpoints in a 100 ms cube each reported exact times to three peers, eight times. After about 160 rounds, 20 of the 30 got a first answer over 5 ms worse than the best, and one was 98 ms worse. With every pair measured, one did, by 6 ms.
- **Six keys can shut out everyone's lookups.** With 10,000 endpoints, one key sent six slow searches and five more sent one each. A seventh key's plain lookup waited 20 s and got 429.
- **An outage of the registry deletes healthy endpoints.** One with `ttl_seconds` 15 and `remove_after_seconds` 5 was gone six seconds after a 22 s outage ended.
- **A rule that excludes by label shows endpoints that lack the label.** `region != "us"` showed one whose agent gave no region.

### Tried, with nothing wrong
- About 75 odd searches, each also as a rule: huge and tiny numbers, `%`, `\`, NUL, emoji, nulls and deep nesting. Odd `from`s, coordinates, bodies and forged cursors.
- Strangers, other agents, clients and the operator on one another's routes. Repeats under an `idempotency-key`. A hidden, down or removed `from`, and the ticket's case 6.
- Up to 100 callers registering and reporting at once on two copies. Deleting an endpoint amid 140 reports a second to it.
- Killing a copy nine times amid reports and paging. All 4,101 reports counted once, the pages of 400 endpoints with many ties matched those of the position, and no move broke rules 5 or 9.
- Growing from 5 endpoints to 30,000 in a minute. Lookups stayed under 0.4 s, and rounds kept going.

I didn't try removal at twenty million springs.
