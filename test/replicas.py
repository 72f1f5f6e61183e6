#!/usr/bin/env python3
"""Runs two copies of the built server on one database, with the largest requests that they take.

Usage: replicas.py [ENDPOINTS [PEERS]], which are 1,200 and 8 by default. It prints how long each
part took.
"""
import contextlib
import math
import random
import sys
import time

from service import OPERATOR, add_key, call, in_parallel, look_up, running, wait_for

ENDPOINTS = int(sys.argv[1]) if len(sys.argv) > 1 else 1200
PEERS = int(sys.argv[2]) if len(sys.argv) > 2 else 8


@contextlib.contextmanager
def timed(what):
    began = time.monotonic()
    yield
    print(f"{what}: {time.monotonic() - began:.2f} s", flush=True)


def register(agent, n, status=201):
    labels = {"role": "cache" if n % 2 else "db", "version": n % 5}
    body = {"name": f"site-{n}", "address": f"site-{n}:80", "labels": labels}
    return call(agent, "POST", "/endpoints", body, status)


def run():
    agent, client = add_key("agent", "true"), add_key("client", 'role = "cache"')
    with timed(f"registering {ENDPOINTS} endpoints"):
        ids = in_parallel(lambda n: register(agent, n)["id"], range(ENDPOINTS))
    if ENDPOINTS == 10_000:
        assert register(agent, ENDPOINTS, 409)["code"] == "quota"

    sites = {id: [random.uniform(0, 200) for _ in range(3)] for id in ids}

    def report(id, peers, status=200):
        samples = [{"to": peer, "rtt_ms": math.dist(sites[id], sites[peer])} for peer in peers]
        return call(agent, "POST", f"/endpoints/{id}/samples", {"samples": samples}, status)

    with timed("the largest report"):
        assert report(ids[0], ids[1:1001])["recorded"] == 1000
    assert report(ids[0], [ids[1001]], 409)["code"] == "quota"

    with timed(f"reports from each to {PEERS} peers"):
        in_parallel(lambda id: report(id, [p for p in random.sample(ids, PEERS + 1) if p != id][:PEERS]), ids[1:])
    with timed("a round that has every report"):
        wait_for("a round", lambda: not look_up(agent, search=f"samples < {PEERS}")["items"])

    with timed("one lookup"):
        look_up(client, search="version >= 3")
    with timed("the largest search"):
        look_up(client, search=" or ".join(f"version = {n}" for n in range(498)), limit=100)

    # Rounds move everything between the first page and the rest.
    first = page = look_up(client, search="version >= 1", limit=100)
    wait_for("a move", lambda: look_up(client, search="version >= 1", limit=100)["items"] != first["items"])
    items = list(first["items"])
    with timed("every page"):
        while "next" in page:
            page = look_up(client, search="version >= 1", limit=100, after=page["next"])
            items += page["items"]

    ranks = [(item["predicted_ms"], item["endpoint"]["id"]) for item in items]
    assert ranks == sorted(ranks)
    assert sorted(id for _, id in ranks) == sorted(id for n, id in enumerate(ids) if n % 2 and n % 5 >= 1)
    for item in items:
        assert abs(math.hypot(*item["endpoint"]["position"].values()) - item["predicted_ms"]) < 1e-5

    with timed("deleting the agent's key"):
        call(OPERATOR, "DELETE", "/keys/1", status=204)
    assert look_up(client)["items"] == []


with running(replicas=2):
    run()
