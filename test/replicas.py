#!/usr/bin/env python3
"""Runs two copies of the built server on one database, with the largest requests that they take.

Usage: replicas.py [ENDPOINTS [PEERS]], which are 1,200 and 8 by default. It prints how long each
part took.
"""
import contextlib
import math
import random
import sys
import time
from functools import partial

from service import (
    add_key, call, delete_key, in_parallel, look_up, look_up_from, register, report, running, send_registration,
    send_report, wait_for,
)

ENDPOINTS = int(sys.argv[1]) if len(sys.argv) > 1 else 1200
PEERS = int(sys.argv[2]) if len(sys.argv) > 2 else 8


@contextlib.contextmanager
def timed(what):
    began = time.monotonic()
    yield
    print(f"{what}: {time.monotonic() - began:.2f} s", flush=True)


def register_site(agent, n):
    labels = {"role": "cache" if n % 2 else "db", "version": n % 5}
    return register(agent, f"site-{n}", address=f"site-{n}:80", labels=labels)


def position(item):
    return tuple(item["endpoint"]["position"].values())


def check_lookups(origin, ask, matching, origin_of):
    with timed(f"one lookup from {origin}"):
        ask(search="version >= 3")
    with timed(f"the largest search from {origin}"):
        ask(search=" or ".join(f"version = {n}" for n in range(498)), limit=100)

    # Rounds move everything between the first page and the rest.
    first = page = ask(search="version >= 1", limit=100)
    wait_for("a move", lambda: ask(search="version >= 1", limit=100)["items"] != first["items"])
    items = list(first["items"])
    with timed(f"every page from {origin}"):
        while "next" in page:
            page = ask(search="version >= 1", limit=100, after=page["next"])
            items += page["items"]

    ranks = [(item["predicted_ms"], item["endpoint"]["id"]) for item in items]
    assert ranks == sorted(ranks)
    assert sorted(id for _, id in ranks) == sorted(matching)
    for item in items:
        assert abs(math.dist(origin_of(items), position(item)) - item["predicted_ms"]) < 1e-5


def run():
    agent, client = add_key("agent", "true"), add_key("client", 'role = "cache"')
    with timed(f"registering {ENDPOINTS} endpoints"):
        ids = in_parallel(lambda n: register_site(agent, n), range(ENDPOINTS))
    if ENDPOINTS == 10_000:
        assert send_registration(agent, "one more", 409)["code"] == "quota"

    sites = {id: [random.uniform(0, 200) for _ in range(3)] for id in ids}

    def distance(id, peer):
        return math.dist(sites[id], sites[peer])

    with timed("the largest report"):
        report(agent, ids[0], ids[1:1001], rtt_ms=distance)
    assert send_report(agent, ids[0], [ids[1001]], 409)["code"] == "quota"

    with timed(f"reports from each to {PEERS} peers"):
        in_parallel(lambda id: report(agent, id, [p for p in random.sample(ids, PEERS + 1) if p != id][:PEERS], rtt_ms=distance), ids[1:])
    with timed("a round that has every report"):
        wait_for("a round", lambda: not look_up(agent, search=f"samples < {PEERS}")["items"])

    matching = [id for n, id in enumerate(ids) if n % 2 and n % 5 >= 1]
    check_lookups("the origin", partial(look_up, client), matching, lambda _: (0, 0, 0))

    # Site 1 matches the search, and at 0 ms it comes first.
    check_lookups("an endpoint", partial(look_up_from, client, ids[1]), matching, lambda items: position(items[0]))
    assert look_up_from(client, ids[1])["items"][0]["endpoint"]["id"] == ids[1]
    call(client, "GET", f"/lookup?from={ids[0]}", status=404)  # The client's rule hides it.

    with timed("deleting the agent's key"):
        delete_key(agent)
    assert look_up(client)["items"] == []


with running(replicas=2):
    run()
