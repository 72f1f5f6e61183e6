# Latency Coordinate Registry

The registry is an HTTP service that helps a client reach its nearest replica without pinging them all. **Agents** register labeled **endpoints**, and report the round-trip times that they measure between them. A **client** sends a search, and says where it is. It gets the matching endpoints that are up, nearest first. The **operator** gives each of them a key, with a rule that says which endpoints it may see.

Every endpoint has a position in a three-dimensional space, and each measured latency acts as a spring between two of them. In the background, **rounds** let the springs move the endpoints a little at a time, so that distance comes to predict milliseconds.

## Trying it
You need Stet, curl and Postgres 14 or later. In a fresh checkout, save a token for the operator and start the registry. It starts a development database of its own, and serves http://127.0.0.1:8080 until you stop it.

    echo "ADMIN_TOKEN=$(openssl rand -hex 16)" > .env
    stet run

When it prints `ready 8080`, open a second shell in the same folder. These commands make an agent's key, register two endpoints, which get the ids 1 and 2, and report eight times that they are 12.5 ms apart. A minute later, they look up the cache that's nearest to `web`.

    . ./.env
    api() { token=$1 route=$2; shift 2; curl -s -w '\n' "127.0.0.1:8080$route" -H "Authorization: Bearer $token" "$@"; }
    KEY=$(api "$ADMIN_TOKEN" /keys --json '{"name": "paris", "role": "agent", "rule": "region = \"eu\""}' | cut -d '"' -f 6)
    api $KEY /endpoints --json '{"name": "web", "address": "10.0.0.1:80", "labels": {"region": "eu", "role": "web"}}'
    api $KEY /endpoints --json '{"name": "c1", "address": "10.0.0.2:6379", "labels": {"region": "eu", "role": "cache", "version": 3}}'
    for n in $(seq 8); do api $KEY /endpoints/1/samples --json '{"samples": [{"to": 2, "rtt_ms": 12.5}]}'; done
    sleep 60
    api $KEY /lookup -G -d from=1 -d limit=1 --data-urlencode 'search=role = "cache" and version >= 3'

The lookup gets this reply, which is shown here with line breaks and rounded numbers:

    {"items": [{
      "endpoint": {
        "id": 2, "agent_id": 1, "name": "c1", "address": "10.0.0.2:6379",
        "labels": {"role": "cache", "region": "eu", "version": 3},
        "position": {"x": 5.9, "y": -1.8, "z": 1.0}, "samples": 8, "state": "up"},
      "predicted_ms": 12.5}]}

**Predictions take rounds to settle.** Both endpoints begin at the origin, so without the `sleep` the lookup would predict 0 ms. A round runs about every five seconds and moves an endpoint at most 25 ms, or less while it has fewer than eight samples. No accuracy is promised. Springs can come to rest with an error left even where an exact layout exists, above all if each endpoint has few peers. A wrong time goes on pulling until later samples outweigh it or its agent withdraws it.

## Running it in production
`stet release` writes a release to out/, which runs on the Postgres that `DATABASE_URL` names. Any number of copies can share one database. When one dies or freezes in a round, another begins that round again within 30 seconds plus `ROUND_SECONDS`. Give them all the same database role, since that can mean ending the frozen copy's session.

| Setting | Default | Meaning |
|-|-|-|
| `ADMIN_TOKEN` | required | The operator's token, of at least 16 bytes |
| `HOST`, `PORT`, `HOSTS` | 127.0.0.1, 8080 | Where it listens, and the names that it answers to |
| `SQL_POOL` | 16 | Each copy's connections to the database, from 4 to 256 |
| `ROUND_SECONDS` | 5 | The pause between relaxation rounds |
| `MIN_SAMPLES` | 8 | An endpoint with fewer samples is damped |
| `DAMPING` | 0.25 | The fraction of its full step that a damped endpoint takes, unless it has its own |

## Routes
| Caller | Route | Body or query |
|-|-|-|
| Operator | `POST /keys` | `name`, `role` (`agent` or `client`) and `rule`. The token is shown once |
| | `PUT /keys/:id/rule` | `rule` |
| | `GET /keys`, `DELETE /keys/:id`, `POST /keys/:id/token` | The last replaces the key's token |
| | `PUT /labels/:name` | `kind` (`text`, `number` or `bool`). `region`, `role` and `version` are there already |
| Agent, for its own endpoints | `POST /endpoints` | `name`, `address`, and optionally `labels`, `damping`, `ttl_seconds`, `remove_after_seconds` and `position` (`x`, `y`, `z`, by default the origin) |
| | `PUT /endpoints/:id` | `address`, `labels`, and optionally `damping`, `ttl_seconds` and `remove_after_seconds`. It replaces all five, so leaving one out clears it |
| | `POST /heartbeats` | `endpoints`, a list of up to 1,000 ids. The reply has `renewed`, a count, and `unknown`, the ids that aren't this agent's |
| | `GET /endpoints`, `GET /endpoints/:id`, `DELETE /endpoints/:id` | |
| | `POST /endpoints/:id/samples` | `samples`, each with `to` and `rtt_ms`. The reply has `recorded`, a count, and the peers that were left out as `unknown` or `down` |
| | `DELETE /endpoints/:id/samples` | Forgets what this endpoint has reported |
| Any key | `GET /lookup` | Either `from`, an endpoint's id, or all of `x`, `y` and `z`. Optionally `search`, `state` (`up`, the default, `down` or `any`), `limit` (20, at most 100) and `after` |
| | `GET /labels` | |
| Anyone | `GET /healthz` | |

A list takes `limit` and `after`. It has `items`, and a `next` to send as `after` unless it's the last page. A lookup's later pages repeat its search, its state and its `from` or position. A lookup's items each have an `endpoint` and its `predicted_ms`.

**A write can get 503 in a rush, and should then be sent again.** When six agents registered 10,000 endpoints each at once, about 25 of the registrations got 503, and weren't saved. To retry a write without the risk that it counts twice, give every try the same `idempotency-key` header.

A lookup with **`from`** ranks and predicts from where that endpoint is now, so a client only has to keep the id of one that's beside it. It can be any endpoint that the key's rule shows, and any other whole number gets the same 404. It may be down, have no samples or fail the search, and naming it doesn't renew it. It's listed like any other, at 0 ms, unless the search leaves it out, as `id != 1` does. Later pages keep the position that it had for the first.

A **search**, or a key's visibility **rule**, can name any declared label, `id`, `agent_id`, `name` and `address`. A search can also name `samples` and `predicted_ms`. Both have `=`, `!=`, `<`, `<=`, `>`, `>=`, `in (…)`, `contains`, `starts_with`, `like`, `and`, `or`, `not`, `true` and `false`. A missing label is `null`, so it fails every comparison with a value, and passes a negated one such as `!=`. Texts compare by their bytes, but `contains`, `starts_with` and `like` ignore the case of ASCII letters.

## Leases
An endpoint with a `ttl_seconds`, from 1 to 86,400, is **up** for that long after it was last renewed, and then **down** until it's renewed again. Registering it, a PUT and a heartbeat each renew it, and nothing else does, not even its reports. Without a `ttl_seconds` it's always up. Wherever an endpoint is shown it has its `state`, and any `ttl_seconds`, `remove_after_seconds` and `expires_at`, which is the end of its lease in UTC.

A down endpoint is at once left out of lookups on every copy, unless they ask for it by `state`. Times to it aren't recorded. It stays where it is, and its springs don't pull until it's up again.

Send heartbeats about three times in each `ttl_seconds`, so that one can be lost, and keep trying when one fails:

    ID=$(api $KEY /endpoints --json '{"name": "c2", "address": "10.0.0.3:6379", "ttl_seconds": 15, "remove_after_seconds": 86400}' | tr -dc 0-9)
    while sleep 5; do
      nc -z -w 1 10.0.0.3 6379 || continue    # Only vouch for one that's alive.
      api $KEY /heartbeats --max-time 4 --json "{\"endpoints\": [$ID]}"
    done

An id that comes back as `unknown` has been removed, so its agent has to register the endpoint again, and gets a new id.

With a `remove_after_seconds` as well, from 1 to 2,592,000, an endpoint that has been down for that long without a break is deleted within a minute, unless it's renewed first. Its samples go with it, and its name and its place in the quota come free.

**After an outage, an agent has 45 seconds to renew.** Leases run on while the registry or its database is stopped or can't be reached, so endpoints may be down, and due for removal, when it comes back. But a copy removes none in the first 45 seconds after it starts serving, or reaches its database again. The minute counts from the end of that wait, if that's later. A copy that served throughout doesn't wait, and nor does a `DELETE`.

**An agent that stays silent for longer can still lose its endpoints.** So don't let its retries slow down to more than 45 seconds apart.

## Slow searches
A lookup waits for a **turn** before it searches, and each copy has eleven turns. So however many keys send slow searches, other requests and the rounds still have connections. They do share the database's processors.

A key's lookup starts at once if it has none running and a turn is free. Its further ones start only while fewer than six are running in all, so a key on a quiet server runs six at a time. The rest wait, and get 429 after 20 seconds.

A search is stopped if its caller hangs up, or after 30 seconds. It keeps its turn until the database says that it has stopped, even through an outage, so retries don't pile up.

While five keys send slow searches, a key with no lookup under way doesn't wait for theirs. **It takes six such keys** to hold every turn, if one of them had its six running before the others came. Eleven always do.

Those numbers are for the default `SQL_POOL`. There are (`SQL_POOL` − 2) × 4 / 5 turns, rounded down, and five of them are kept for keys with none running. No key has more than six. Under 16 connections a key runs fewer than six, and under 10 it takes fewer than six keys to hold every turn.

## How fast it is
These times were measured on four cores, with 10,000 endpoints. A lookup's time grows with the number of endpoints and the length of its search, and is about half as long again if they all have leases.

| Work | Time |
|-|-|
| A lookup | about 40 ms |
| A lookup whose search has 498 comparisons that all fail | about 5 s |
| A report of 1,000 peers, under a rule of a few terms | about 30 ms |
| The slowest heartbeat of 1,000 ids, in a flood of slow searches | about 1 s |
| A round of 320,000 springs | under 1 s |
| Removing all of the endpoints, with 1,000 peers each | 32 s |

So removal would take over its minute if more than about twenty million springs fell due at once.

## What's proved and what's only tested
The proofs cover the registry's own arithmetic and choices. They can't see what its SQL does.

**A round that finishes is proved to follow these rules,** for the endpoints and springs that it has read:
- Every endpoint gets one outcome. Its samples are those of its springs whose ends were both read and up, and its full step is a quarter of their mean force. One that's down, or that no spring touches, stays exactly where it is, with no samples.
- With fewer samples than the minimum, it takes its damping fraction of that step, and otherwise all of it. Only the edge of the space cuts that short, and rounding adds at most 1e-9 ms on an axis.
- It moves at most 25 ms, or its damping fraction of that while it has too few samples. That's to within a microsecond, for up to a billion springs.
- A spring's force is as large as the error in its prediction, but at most 100 ms, to within 1e-6 ms. It never acts the wrong way along an axis where its ends are over two microseconds apart.

That a round finishes, reads the right rows and settings, and is saved whole and once is only tested. So is the formula for a distance, which the claims share with the code.

**One more sample is proved** to add one to a spring's count, and to leave its length between the old length and the sample, to within rounding. How much it counts for, and that a report saves it to the right spring, are only tested.

**These parts of a lookup are proved:**
- It's refused unless it has either a whole number in `from` or all three coordinates, and not a mix.
- It asks for the `state` that was sent, ranked from the position that was sent or that the database gave for `from`. It uses one round throughout, and only the endpoints that it was given as visible to the caller.
- A later page is refused unless it has the `from` or position, `state` and search that its `after` records. It uses the round that's recorded there, and records all four again.
- The reply has every endpoint of the page that the database ranked, in that order and with those predictions.

**That a lookup gives the right endpoints, nearest first, is only tested.** That includes finding the key's rule, applying the rule, the search and the `state`, and using the latest round for a first page. It also includes writing and reading a `next`, telling two searches apart, and paging without a repeat or a skip.

**The count of turns is proved** never to pass its limit, or six for one key. If there are at least six turns and at most five keys hold any, another key that asks gets one. With eleven, any key gets one while fewer than six are taken. How many turns there are, who gets the next, and that each search holds one for as long as it runs are only tested.

**A heartbeat is proved** to check its token after it has its locks and before it saves. That the check refuses a replaced token is only tested.

**Everything else is only tested,** including who may change what, that hidden endpoints stay hidden, cutting a key off, leases and removal. The tests compare lookups and rounds with plain models on random fleets, and simulate crashes and outages. Scripts flood, kill and freeze real copies.

**Some rules are checked as it runs.** The code checks the ranges of positions, latencies, fractions and steps, and that a spring has a direction. The database refuses to change or remove a label, to update a saved position, or to store a spring that's out of range or has both ends on one endpoint.

## Running the checks
These commands prove the claims, and then run the tests in src/ and the scripts in test/. The scripts need Python 3 and psql.

    stet prove --thorough
    stet test --thorough --scripts

The scripts in slow/ try larger fleets and longer faults, and take up to five minutes each. Stet builds the program and makes an empty database only for scripts in test/, so this copies each one there in turn:

    for name in $(ls slow); do
      cp slow/$name test/ && stet test --scripts --only $name
      rm test/$name
    done

## The code
The modules are in src/, and most have their tests beside them. NOTES.md lists the rules that must always hold, and the finer ones that aren't given here.

| Part | Where it is |
|-|-|
| Starting up | `main` reads the settings, and `database` has the migrations. |
| Every request | `request_steps` has its steps, and `parameters` lists what its query may have. |
| Access | `callers` signs callers in and checks their tokens. `access` hands out the tables that each may reach. `visibility` applies a key's rule, whose names come from `fields`. |
| Routes | They are in `api_keys`, `labels`, `endpoints`, `heartbeats`, `samples` and `lookup`. |
| Lookups | `ranking` has their SQL, and `cursors` writes and reads a `next`. |
| Turns | `turns` is the line that lookups wait in, and `turn_counts` has its limits. `searches` runs each search in its turn, and keeps the turn until the search has stopped. |
| Rounds | `space`, `springs` and `relaxation` are the arithmetic. `rounds` runs it, and `layouts` reads what it saved. `frozen` frees a round that a frozen copy has locked. |
| Leases and clearing up | `leases` works out who is up. `removal` deletes endpoints that have been down too long, and `outage` tells it when the database was lost. `purge` clears up after deleted keys. |
| Tests | model.tests and round_model.tests are the plain models. scene.tests has the tests' helpers, and test/service.py has the scripts'. |
