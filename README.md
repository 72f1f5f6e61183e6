# Latency Coordinate Registry

An HTTP service that finds the nearest replica without pinging them all. Agents register labeled endpoints and report round-trip times. In the background, each measured latency acts as a spring in a three-dimensional space, so that distance comes to predict milliseconds. A client sends a search, with the id of an endpoint beside it or with a position, and gets the matching endpoints that are up, nearest first.

A spring's force is the error in its prediction, but at most 100 ms, so no endpoint moves more than 25 ms in a round. That softens bad times and doesn't remove them: a wrong one goes on pulling in every round, until later samples outweigh it or its agent withdraws it. A link that's really slow is still learned, in more rounds.

## Running it
It needs Postgres 14 or later. Any number of copies can share one database. When one dies or freezes in a round, another begins that round again within 30 seconds plus `ROUND_SECONDS`. Give them all the same database role, since that can take ending the frozen copy's session.

    export ADMIN_TOKEN=$(openssl rand -hex 16)
    stet run        # serves http://127.0.0.1:8080, on a development database
    stet release    # writes a release to out/, which runs on the Postgres in DATABASE_URL

| Setting | Default | Meaning |
|-|-|-|
| `ADMIN_TOKEN` | required | The operator's token, of at least 16 bytes |
| `HOST`, `PORT`, `HOSTS` | 127.0.0.1, 8080 | Where it listens, and the names that it answers to |
| `SQL_POOL` | 16 | Each copy's connections to the database, from 4 to 256 |
| `ROUND_SECONDS` | 5 | The pause between relaxation rounds |
| `MIN_SAMPLES` | 8 | An endpoint with fewer samples is damped |
| `DAMPING` | 0.25 | The fraction of its full step that a damped endpoint takes, unless it has its own |

While it runs, make an agent's key, register two endpoints, report a time and look up the cache that's nearest to `web`:

    api() { token=$1 path=$2; shift 2; curl -s "127.0.0.1:8080$path" -H "Authorization: Bearer $token" "$@"; }
    KEY=$(api "$ADMIN_TOKEN" /keys --json '{"name": "paris", "role": "agent", "rule": "region = \"eu\""}' | cut -d '"' -f 6)
    api $KEY /endpoints --json '{"name": "web", "address": "10.0.0.1:80", "labels": {"region": "eu", "role": "web"}}'
    api $KEY /endpoints --json '{"name": "c1", "address": "10.0.0.2:6379", "labels": {"region": "eu", "role": "cache", "version": 3}}'
    api $KEY /endpoints/1/samples --json '{"samples": [{"to": 2, "rtt_ms": 12.5}]}'
    api $KEY /lookup -G -d from=1 -d limit=1 --data-urlencode 'search=role = "cache" and version >= 3'

## Routes
| Caller | Route | Body or query |
|-|-|-|
| Operator | `POST /keys` | `name`, `role` (`agent` or `client`) and `rule`. The token is shown once |
| | `PUT /keys/:id/rule` | `rule` |
| | `GET /keys`, `DELETE /keys/:id`, `POST /keys/:id/token` | The last replaces the key's token |
| | `PUT /labels/:name` | `kind` (`text`, `number` or `bool`). `region`, `role` and `version` are there already |
| Agent, for its own endpoints | `POST /endpoints` | `name`, `address`, and optionally `labels`, `damping`, `ttl_seconds`, `remove_after_seconds` and `position` (`x`, `y`, `z`, by default the origin) |
| | `PUT /endpoints/:id` | `address`, `labels`, and optionally `damping`, `ttl_seconds` and `remove_after_seconds`. It replaces all five, so leaving one out clears it |
| | `POST /heartbeats` | `endpoints`, a list of up to 1,000 ids. The reply has `renewed`, a count, and `unknown`, the ids that aren't this agent's |
| | `GET /endpoints`, `GET /endpoints/:id`, `DELETE /endpoints/:id` | |
| | `POST /endpoints/:id/samples` | `samples`, each with `to` and `rtt_ms`. The reply has `recorded`, a count, and the peers that were left out as `unknown` or `down` |
| | `DELETE /endpoints/:id/samples` | Forgets what this endpoint has reported |
| Any key | `GET /lookup` | Either `from`, an endpoint's id, or all of `x`, `y` and `z`. Optionally `search`, `state` (`up`, the default, `down` or `any`), `limit` (20, at most 100) and `after` |
| | `GET /labels` | |
| Anyone | `GET /healthz` | |

A list takes `limit` and `after`. It has `items`, and a `next` to send as `after` unless it's the last page. A lookup's later pages repeat its search, its state and its `from` or position. A lookup's items each have an `endpoint` and its `predicted_ms`. To retry a report without counting it twice, send an `idempotency-key` header.

A lookup with **`from`** ranks and predicts from where that endpoint is now, so a client only has to keep the id of one that's beside it. It can be any endpoint that the key's rule shows, and any other id gets 404. It may be down, have no samples or fail the search, and naming it doesn't renew it. It's listed like any other, at 0 ms, unless the search leaves it out, as `id != 1` does. Later pages keep the position that it had for the first.

A **search**, or a key's visibility **rule**, can name any declared label, `id`, `agent_id`, `name` and `address`. A search can also name `samples` and `predicted_ms`. Both have `=`, `!=`, `<`, `<=`, `>`, `>=`, `in (…)`, `contains`, `starts_with`, `like`, `and`, `or`, `not`, `true` and `false`. A missing label is `null`, so it fails every comparison with a value, and passes a negated one such as `!=`. Texts compare by their bytes, but `contains`, `starts_with` and `like` ignore the case of ASCII letters.

## Leases
An endpoint with a `ttl_seconds`, from 1 to 86,400, is **up** for that long after it was last renewed, and then **down** until it's renewed again. Registering it, a PUT and a heartbeat each renew it, and its reports don't. Without a `ttl_seconds` it's always up. Wherever an endpoint is shown it has its `state`, and any `ttl_seconds`, `remove_after_seconds` and `expires_at`, which is the end of its lease in UTC.

A down endpoint is at once left out of lookups on every copy, unless they ask for it by `state`. Times to it aren't recorded. It stays where it is, and its springs don't pull until it's up again.

Send heartbeats about three times in each `ttl_seconds`, so that one can be lost, and keep trying when one fails:

    ID=$(api $KEY /endpoints --json '{"name": "c2", "address": "10.0.0.3:6379", "ttl_seconds": 15, "remove_after_seconds": 86400}' | tr -dc 0-9)
    while sleep 5; do
      nc -z -w 1 10.0.0.3 6379 || continue    # Only vouch for one that's alive.
      api $KEY /heartbeats --max-time 4 --json "{\"endpoints\": [$ID]}"
    done

An id that comes back as `unknown` has been removed, so its agent has to register the endpoint again, and gets a new id.

With a `remove_after_seconds` as well, from 1 to 2,592,000, an endpoint that has been down for that long without a break is deleted within a minute, unless it's renewed first. Its samples go with it, and its name and its place in the quota come free.

**After an outage, an agent has 45 seconds to renew.** Leases run on while the registry or its database is stopped or can't be reached, so endpoints may be down, and due for removal, when it comes back. But a copy removes none in the first 45 seconds after it starts serving, or reaches its database again. The minute counts from the end of that wait, if that's later. A copy that served throughout doesn't wait, and nor does a `DELETE`.

**An agent that stays silent for longer can still lose its endpoints.** So don't let its retries slow down to more than 45 seconds apart.

## Slow searches
Each copy runs at most eleven lookups at a time, so however many keys send slow searches, other requests and the rounds still have connections. They do share the database's processors.

A key's lookup starts at once if it has none running and one of the eleven places is free. Its further ones start only while fewer than six are running in all, so a key on a quiet server runs six at a time. The rest wait, and get 429 after 20 seconds.

A search is stopped if its caller hangs up, or after 30 seconds. It counts as running until the database has stopped work on it, so retries don't pile up.

While five keys send slow searches, a key with no lookup under way doesn't wait for theirs. **It takes six such keys** to fill every place, if one of them had its six running before the others came. Eleven always do.

Those numbers are for the default `SQL_POOL`. There are (`SQL_POOL` − 2) × 4 / 5 places, rounded down, and five of them are kept for keys with none running. No key has more than six. Under 16 connections a key runs fewer than six, and under 10 it takes fewer than six keys to fill the places.

## What's proved and what's tested
**Proved of a whole round,** as the job works it out from the endpoints and springs that it has read:
- Every endpoint gets one outcome. Its count is the sum of the samples of its own springs, and its full step is a quarter of their mean force. A spring only counts if the round has both of its ends, and found both up.
- One that's down, or that no spring touches, stays exactly where it is, with no samples.
- With fewer samples than the minimum, it takes its damping fraction of the full step, and otherwise all of it. Only the edge of the space cuts that short. It never goes further along any axis, to within 1e-9 ms of rounding.
- None moves more than 25 ms, or more than its damping fraction of that while it has too few samples, whatever times were reported. That's to within a microsecond of rounding, for an endpoint with up to a billion springs.
- A spring's force is as large as the error in its prediction, but at most 100 ms, to within 1e-6 ms. It never pulls together ends that are too near, or pushes apart ends that are too far, along any axis where they're over two microseconds apart.

These cover a round that finishes. That it does finish, that it reads the right settings, endpoints, states and springs, and that it saves what it worked out are only tested. So is the formula for a distance, which the claims share with the code.

**Proved of one more sample:** it adds one to a spring's count, and leaves its length between the old length and the sample, to within rounding. How much the sample counts for is only tested. So is that a report gives it to the right spring, and saves it.

**Proved of a lookup:**
- It's refused unless it has either a whole number in `from` or all three coordinates, and it can't mix the two.
- It asks the database to rank from the position that was sent, or from the one that the database gave for `from`, and to keep to the `state` that was asked for.
- It uses one round's positions throughout, and takes its `from` and its results only from the endpoints that it was given as visible to the caller.
- A later page is refused unless it has the same `from` or position, `state` and search as its `after` records. It uses the round that's recorded there, and records all four again for the next page.
- The reply has every endpoint of the page that the database ranked, in that order and with those predictions.

**That a lookup gives the right endpoints, nearest first, is only tested.** The proofs don't cover finding the key's rule, applying the rule, the search or the `state`, the order, or that a first page uses the latest round. Nor do they cover writing and reading a `next`, telling two searches apart, or where a page begins and whether there's another.

**Proved of the count of places for lookups:** no more are taken than there are, and no key has more than six. While at most five keys hold any, another key that asks gets one, if there are six places or more. With eleven places, any key gets one while fewer than six are taken. That each lookup asks for a place and keeps it for as long as its search runs, and how many places there are, is only tested.

**Only tested:**
- That a lookup keeps to the search, the `state` and the key's rule, in the right order. A plain model checks every page of random lookups while rounds move the endpoints, and each operator on each kind of field.
- That naming an endpoint gives what its position would, on every page and while rounds move it, and that a hidden one gets the same 404 as an unknown one.
- That an endpoint is up for just its `ttl_seconds` after each kind of renewal, on both of two real copies and across restarts, and that times to a down peer aren't recorded. A heartbeat that's acknowledged is saved under simulated crashes and lost connections, and a stream of them doesn't get a PUT or a delete refused.
- That an endpoint is removed once it's due and not before, and that a renewal that's under way saves it. None is removed for 45 seconds after a copy is restarted or woken, or its database has been down or silent. slow/restarts.py checks that a real copy goes on removing while another keeps restarting.
- That paging neither repeats nor skips, with ties, rounds and restarts between pages.
- That saved rounds match a plain model on drawn fleets, with mixed damping, counts on both sides of the minimum and endpoints that go down and come back, and that endpoints settle when every pair is measured. One wild time leaves a well-measured cache first in lookups. Rounds keep to the pause that's set now. Each round is applied whole and once under simulated crashes and lost connections.
- That another real copy takes a round over in time when one is killed or frozen as it begins, reads or saves it, and that it's applied once (test/takeover.py and slow/takeovers.sh).
- That a key is sent the same bytes whether or not the endpoints that its rule hides exist, apart from the two exceptions in NOTES.md. That's tried on every route, on drawn fleets and rules, and at the quota of peers. A script also checks that a slow search takes no longer for matching hidden endpoints.
- That only an endpoint's agent changes or renews it, and only the operator changes keys and labels.
- That every route refuses a query parameter that it doesn't have.
- That heartbeats, other requests and the rounds go on while up to 700 keys flood the real server with slow searches, and a sixth key's lookup while five do. The order of waiting lookups, the limit of six for a key and the 429 are tested on a simulated clock.
- That Postgres runs at most six of a key's searches and eleven of a copy's while callers hang up and retry, even if it's never told to stop one. test/abandoned.py does that with 60,000 endpoints, and slow/retries.sh keeps it up for four minutes.
- That a new rule, a new token or a delete applies to a key's next request, even while none of its rows can be changed, and that a deleted key's rows are all removed later.
- That a request that's waiting for its body, a connection or its turn when its token is replaced gets 401 and changes nothing, on every route that takes a key.

**Checked at run time:** the ranges of positions, latencies, fractions and steps, and that a spring has a direction. The database refuses to change or remove a label, to update a saved position, or to store a spring that's out of range or has both ends on one endpoint.

test/replicas.py runs two real copies on one database, and slow/full_size.sh does so with 10,000 endpoints and 320,000 springs. At that size a lookup took about 40 ms on four cores, with `from` or without, and a round under a second. A lookup tests its key's rule on every endpoint, and its search on those that pass, so its time grows with both. A search of 498 comparisons that all fail took about 5 s.

test/wide_reports.py checks that a report of 1,000 peers among 10,000 endpoints takes under 0.25 s, under drawn rules. A report tests its key's rule only on its peers.

A report tests its key's rule only on its peers. One of 1,000 peers among 10,000 endpoints takes about 30 ms under a rule of a few terms, and test/wide_reports.py times that under drawn rules.

test/heartbeats.py keeps a fleet up while twenty keys send slow searches, and slow/full_fleet.sh does so with 10,000 endpoints. Under such a flood the slowest heartbeat of 1,000 ids took about a second. When every endpoint has a lease, a lookup takes about half as long again. Removal's time grows with the springs that it deletes. One key's whole quota, 10,000 endpoints with 1,000 peers each, was gone in 32 s, so more than about twenty million springs that fall due at once would take over the minute.

## The code
In src/, space, springs and relaxation are the arithmetic, rounds runs it, frozen frees a round that a frozen copy has locked, and layouts has its saved results. access says who may reach which rows, and database has the tables. leases works out who is up. api_keys, labels, endpoints, heartbeats, samples and lookup have the routes, turns and places say when a lookup may run, abandoned keeps its place until its search has stopped, order has the steps of every request, parameters lists what their queries may have, removal deletes endpoints that have been down too long, outage tells it when the database was lost, and purge clears up after deleted keys. The plain models are in model.tests and round_model.tests.
