#!/usr/bin/env python3
"""Checks that a key's rule adds no more to a report's time than a plain lookup under it takes."""
import random

from service import (
    CACHE, add_fleet, add_key, best_of_three, look_up, look_up_from, register, report, running, send_report, set_rule,
    sql, taking_turns,
)

RULES = [
    'region = "eu" and role = "cache"',
    'region = "eu" and role = "cache" and version >= 3 and version < 9 and name != "x"',
]

# Every endpoint passes each of these, though Postgres expects few to pass some of them.
TERMS = [
    'region = "eu"', 'region in ("eu", "us")', 'role != "db"', 'role contains "ach"', "version = 3", "version < 9",
    "not version > 5", 'name != "x"', 'address starts_with "a"', "id > 0", "agent_id <= 2",
]


def any_rule():
    groups = [" or ".join(random.sample(TERMS, random.randint(1, 2))) for _ in range(random.randint(1, 6))]
    return " and ".join(f"({group})" for group in groups)


def uses_of_a_rule(agent, own, fleet):
    """Each request that applies a rule to some of the endpoints. The second is past the quota of peers."""
    return {
        "report": best_of_three(lambda: report(agent, own[0], [*own[1:], *fleet[:997]])),
        "quota": best_of_three(lambda: send_report(agent, own[0], [fleet[-1]], 409)),
        "page": best_of_three(lambda: look_up_from(agent, own[0], limit=100)),
    }


def check_each_rule(agent, own, fleet, when):
    set_rule(agent, "true")
    plain = uses_of_a_rule(agent, own, fleet)
    for rule in RULES + [any_rule() for _ in range(4)]:
        set_rule(agent, rule)
        taken, lookup = uses_of_a_rule(agent, own, fleet), best_of_three(lambda: look_up(agent))
        assert taken["report"] < 0.25, (when, rule, taken)
        assert all(taken[use] < 2 * (plain[use] + lookup) for use in taken), (when, rule, taken, plain, lookup)


def main():
    with taking_turns(), running(replicas=1):
        agent = add_key("agent", "true")
        own = [register(agent, n, labels=CACHE) for n in range(4)]
        for id in own:
            report(agent, id, [peer for peer in own if peer != id])

        _, fleet = add_fleet()
        check_each_rule(agent, own, fleet, "just after the fleet grew")
        sql("analyze endpoint")  # Postgres would do so itself within a minute.
        check_each_rule(agent, own, fleet, "later")


main()
