#!/usr/bin/env python3
"""Checks that a key's rule adds no more to a report's time than a plain lookup under it takes."""
import time

from service import CACHE, OPERATOR, add_fleet, add_key, call, running, sql, taking_turns

RULES = [
    'region = "eu" and role = "cache"',
    'region = "eu" and role = "cache" and version >= 3 and version < 9 and name != "x"',
]


def seconds(request):
    def once():
        began = time.monotonic()
        request()
        return time.monotonic() - began

    return min(once() for _ in range(3))


def set_rule(rule):
    call(OPERATOR, "PUT", "/keys/1/rule", {"rule": rule}, 204)


def report(id, peers):
    receipt = call(agent, "POST", f"/endpoints/{id}/samples", {"samples": [{"to": peer, "rtt_ms": 5} for peer in peers]})
    assert receipt == {"recorded": len(peers), "unknown": [], "down": []}, receipt


def check_each_rule(when):
    for rule in RULES:
        set_rule(rule)
        taken = seconds(lambda: report(own[0], [*own[1:], *fleet[:997]]))
        assert taken < 0.25, (when, rule, taken)


with taking_turns(), running(replicas=1):
    agent = add_key("agent", "true")
    own = [call(agent, "POST", "/endpoints", {"name": str(n), "address": "a:80", "labels": CACHE}, 201)["id"] for n in range(4)]
    for id in own:
        report(id, [peer for peer in own if peer != id])

    _, fleet = add_fleet()
    check_each_rule("just after the fleet grew")
    sql("analyze endpoint")  # Postgres would do so itself within a minute.
    check_each_rule("later")
