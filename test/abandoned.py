#!/usr/bin/env python3
"""Checks that searches whose callers have hung up don't pile up in the database.

Usage: abandoned.py [SECONDS], for which a client keeps retrying. That's 10 by default.
"""
import sys
import time
from concurrent.futures import ThreadPoolExecutor

from relay import Relay
from service import (
    add_fleet, add_key, begin_slow_lookup, latest_round, look_up, ports, renew, report, running, set_rule, sql,
    taking_turns, wait_for,
)

SECONDS = int(sys.argv[1]) if len(sys.argv) > 1 else 10
LONG_SEARCH = " or ".join(f"version = {n}" for n in range(10, 508))


def searches_running():
    return int(sql("""
        select count(*) from pg_stat_activity
        where datname = current_database() and backend_type = 'client backend' and pid <> pg_backend_pid()
          and state = 'active' and query like '%predicted_ms%'"""))


def keep_giving_up(client, until):
    while time.monotonic() < until:
        connection = begin_slow_lookup(client, ports[0], LONG_SEARCH)
        time.sleep(1)
        connection.close()


def check_retries(agent, ids, clients, seconds, most):
    """Sends the search from six loops for each client, while the agent and the operator use the server."""
    until, counts = time.monotonic() + seconds, []
    with ThreadPoolExecutor(6 * len(clients)) as pool:
        loops = [pool.submit(keep_giving_up, client, until) for client in clients * 6]
        while time.monotonic() < until:
            counts.append(searches_running())
            renew(agent, ids[:1000])
            report(agent, ids[0], [ids[1]])
            set_rule(agent, "true")
            if len(clients) <= 5:
                assert len(look_up(agent)["items"]) == 20
        for loop in loops:
            loop.result()
    assert max(counts) == most, counts


def check_that_searches_stop():
    began = time.monotonic()
    wait_for("the searches to stop", lambda: searches_running() == 0)
    assert time.monotonic() - began < 30


def main():
    relay = Relay()
    with taking_turns(), running(replicas=1, DATABASE_URL=relay.url):
        agent, ids = [add_fleet() for _ in range(6)][-1]
        sql("analyze endpoint")  # Postgres would do so itself within a minute.
        client = add_key("client", "true")

        first_round = latest_round()
        check_retries(agent, ids, [client], SECONDS, most=6)
        assert latest_round() != first_round
        check_that_searches_stop()

        # Whatever keeps the database from stopping a search, it counts for its key and for the copy.
        for clients, most in [([client], 6), ([add_key("client", "true") for _ in range(15)], 11)]:
            with relay.deaf():
                check_retries(agent, ids, clients, 8, most)
            check_that_searches_stop()


main()
