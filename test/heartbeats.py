#!/usr/bin/env python3
"""Keeps an agent's endpoints up by heartbeats, on two copies of the server that slow searches flood.

Usage: heartbeats.py [ENDPOINTS [SECONDS]], which are 2,000 and 20 by default.
"""
import itertools
import random
import sys
import threading
import time
from concurrent.futures import ThreadPoolExecutor

from service import (
    add_key, begin_slow_lookup, call, in_parallel, look_up, ports, register, renew, report, running, taking_turns,
    wait_for,
)

ENDPOINTS = int(sys.argv[1]) if len(sys.argv) > 1 else 2000
SECONDS = int(sys.argv[2]) if len(sys.argv) > 2 else 20
DESCRIPTION = {"address": "a" * 1000, "labels": {}, "ttl_seconds": 15, "remove_after_seconds": 1}


def meanwhile(chores, work):
    """Repeats each of `chores`, a function and its period, on a thread of its own while `work` runs."""
    done = threading.Event()

    def repeat(chore, period):
        while not done.is_set():
            began = time.monotonic()
            chore()
            done.wait(began + period - time.monotonic())

    with ThreadPoolExecutor(len(chores)) as pool:
        repeating = [pool.submit(repeat, *chore) for chore in chores]
        try:
            work()
        finally:
            done.set()
        for chore in repeating:
            chore.result()


def check_a_lease_on_both_copies(agent):
    id = register(agent, "brief", ttl_seconds=2)
    time.sleep(2)
    assert not any(look_up(agent)["items"] for _ in range(20))
    renew(agent, [id])
    assert all(look_up(agent)["items"] for _ in range(20))
    call(agent, "DELETE", f"/endpoints/{id}", status=204)


def check_changes_among_heartbeats(agent):
    ids = [register(agent, n, **DESCRIPTION) for n in range(30)]

    def change_each():
        for id in ids:
            call(agent, "PUT", f"/endpoints/{id}", DESCRIPTION, 204)
            call(agent, "DELETE", f"/endpoints/{id}", status=204)

    meanwhile([(lambda: call(agent, "POST", "/heartbeats", {"endpoints": random.sample(ids, 30)}), 0)] * 8, change_each)


def check_a_fleet_under_slow_searches(agent):
    ids, newcomer, names = [], add_key("agent", "true"), itertools.count()

    def report_from_any():
        id, *peers = random.sample(ids, 9)
        report(agent, id, peers)

    def flood():
        keys = [add_key("client", "true") for _ in range(20)]
        for _ in range(SECONDS // 10):
            slow = [begin_slow_lookup(key, random.choice(ports)) for key in keys for _ in range(6)]
            time.sleep(10)
            for connection in slow:
                connection.close()

    def fill_and_flood():
        in_parallel(lambda n: ids.append(register(agent, n, **DESCRIPTION)), range(ENDPOINTS))

        # Registrations read and write the same table, so they're what a heartbeat could conflict with.
        meanwhile([(report_from_any, 0)] * 4 + [(lambda: register(newcomer, next(names)), 0.05)] * 2, flood)

    meanwhile([(lambda at=at: renew(agent, ids[at : at + 1000]), 5) for at in range(0, ENDPOINTS, 1000)], fill_and_flood)
    assert look_up(agent, state="down")["items"] == []
    assert look_up(agent, search="samples > 0")["items"]


def main():
    with taking_turns(), running(replicas=2):
        agent = add_key("agent", "true")
        check_a_lease_on_both_copies(agent)
        check_changes_among_heartbeats(agent)
        check_a_fleet_under_slow_searches(agent)

        # With no more heartbeats, all of them are due within 16 seconds.
        due = time.monotonic() + 16
        wait_for("the removals", lambda: not call(agent, "GET", "/endpoints?limit=1")["items"])
        assert time.monotonic() < due + 60


main()
