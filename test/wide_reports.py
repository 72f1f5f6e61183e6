#!/usr/bin/env python3
"""Checks that a key's rule adds no more to a report's time than a plain lookup under it takes."""
import random
import time

from service import CACHE, OPERATOR, add_fleet, add_key, call, look_up, look_up_from, running, sql, taking_turns

RULES = [
    'region = "eu" and role = "cache"',
    'region = "eu" and role = "cache" and version >= 3 and version < 9 and name != "x"',
]

# Every endpoint passes each of these, though Postgres expects few to pass some of them.
TERMS = [
    'region = "eu"', 'region in ("eu", "us")', 'role != "db"', 'role contains "ach"', "version = 3", "version < 9",
    "not version > 5", 'name != "x"', 'address starts_with "a"', "id > 0", "agent_id <= 2",
]


def any_rule():
    groups = [" or ".join(random.sample(TERMS, random.randint(1, 2))) for _ in range(random.randint(1, 6))]
    return " and ".join(f"({group})" for group in groups)


def seconds(request):
    def once():
        began = time.monotonic()
        request()
        return time.monotonic() - began

    return min(once() for _ in range(3))


def set_rule(rule):
    call(OPERATOR, "PUT", "/keys/1/rule", {"rule": rule}, 204)


def report(id, peers):
    receipt = call(agent, "POST", f"/endpoints/{id}/samples", {"samples": [{"to": peer, "rtt_ms": 5} for peer in peers]})
    assert receipt == {"recorded": len(peers), "unknown": [], "down": []}, receipt


def uses_of_a_rule():
    """Each request that applies a rule to some of the endpoints. The second is past the quota of peers."""
    return {
        "report": seconds(lambda: report(own[0], [*own[1:], *fleet[:997]])),
        "quota": seconds(lambda: call(agent, "POST", f"/endpoints/{own[0]}/samples", {"samples": [{"to": fleet[-1], "rtt_ms": 5}]}, 409)),
        "page": seconds(lambda: look_up_from(agent, own[0], limit=100)),
    }


def check_each_rule(when):
    set_rule("true")
    plain = uses_of_a_rule()
    for rule in RULES + [any_rule() for _ in range(4)]:
        set_rule(rule)
        taken, lookup = uses_of_a_rule(), seconds(lambda: look_up(agent))
        assert taken["report"] < 0.25, (when, rule, taken)
        assert all(taken[use] < 2 * (plain[use] + lookup) for use in taken), (when, rule, taken, plain, lookup)


with taking_turns(), running(replicas=1):
    agent = add_key("agent", "true")
    own = [call(agent, "POST", "/endpoints", {"name": str(n), "address": "a:80", "labels": CACHE}, 201)["id"] for n in range(4)]
    for id in own:
        report(id, [peer for peer in own if peer != id])

    _, fleet = add_fleet()
    check_each_rule("just after the fleet grew")
    sql("analyze endpoint")  # Postgres would do so itself within a minute.
    check_each_rule("later")
