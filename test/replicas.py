#!/usr/bin/env python3
"""Runs two copies of the built server on one database, with the largest requests that they take.

Usage: replicas.py [ENDPOINTS [PEERS]], which are 1,200 and 8 by default. It prints how long each
part took.
"""
import contextlib
import http.client
import json
import math
import os
import random
import subprocess
import sys
import threading
import time
import urllib.parse
from concurrent.futures import ThreadPoolExecutor

ENDPOINTS = int(sys.argv[1]) if len(sys.argv) > 1 else 1200
PEERS = int(sys.argv[2]) if len(sys.argv) > 2 else 8
PORTS = [int(os.environ["PORT"]), int(os.environ["PORT"]) + 1]
OPERATOR = "the operator's token for this script"
local = threading.local()


def call(token, method, path, body=None, status=200):
    """Sends a request to either replica, and returns its JSON."""
    port = random.choice(PORTS)
    connections = local.__dict__.setdefault("connections", {})
    connection = connections.setdefault(port, http.client.HTTPConnection("127.0.0.1", port, timeout=60))
    headers = {"authorization": f"Bearer {token}", "content-type": "application/json"}
    connection.request(method, path, None if body is None else json.dumps(body), headers)
    reply = connection.getresponse()
    text = reply.read()
    assert reply.status == status, (method, path[:80], reply.status, text[:300])
    return json.loads(text) if text else None


def wait_for(what, is_done):
    deadline = time.monotonic() + 120
    while not is_done():
        assert time.monotonic() < deadline, f"gave up waiting for {what}"
        time.sleep(0.1)


def is_up(port):
    with contextlib.closing(http.client.HTTPConnection("127.0.0.1", port)) as connection:
        try:
            connection.request("GET", "/healthz")
            return connection.getresponse().status == 200
        except OSError:
            return False


@contextlib.contextmanager
def timed(what):
    began = time.monotonic()
    yield
    print(f"{what}: {time.monotonic() - began:.2f} s", flush=True)


def in_parallel(work, items):
    with ThreadPoolExecutor(8) as pool:
        return list(pool.map(work, items))


def add_key(role, rule):
    return call(OPERATOR, "POST", "/keys", {"name": role, "role": role, "rule": rule}, 201)["token"]


def look_up(token, **query):
    return call(token, "GET", "/lookup?" + urllib.parse.urlencode({"x": 0, "y": 0, "z": 0, **query}))


def register(agent, n, status=201):
    labels = {"role": "cache" if n % 2 else "db", "version": n % 5}
    body = {"name": f"site-{n}", "address": f"site-{n}:80", "labels": labels}
    return call(agent, "POST", "/endpoints", body, status)


def run():
    agent, client = add_key("agent", "true"), add_key("client", 'role = "cache"')
    with timed(f"registering {ENDPOINTS} endpoints"):
        ids = in_parallel(lambda n: register(agent, n)["id"], range(ENDPOINTS))
    if ENDPOINTS == 10_000:
        assert register(agent, ENDPOINTS, 409)["code"] == "quota"

    sites = {id: [random.uniform(0, 200) for _ in range(3)] for id in ids}

    def report(id, peers, status=200):
        samples = [{"to": peer, "rtt_ms": math.dist(sites[id], sites[peer])} for peer in peers]
        return call(agent, "POST", f"/endpoints/{id}/samples", {"samples": samples}, status)

    with timed("the largest report"):
        assert report(ids[0], ids[1:1001])["recorded"] == 1000
    assert report(ids[0], [ids[1001]], 409)["code"] == "quota"

    with timed(f"reports from each to {PEERS} peers"):
        in_parallel(lambda id: report(id, [p for p in random.sample(ids, PEERS + 1) if p != id][:PEERS]), ids[1:])
    with timed("a round that has every report"):
        wait_for("a round", lambda: not look_up(agent, search=f"samples < {PEERS}")["items"])

    with timed("one lookup"):
        look_up(client, search="version >= 3")
    with timed("the largest search"):
        look_up(client, search=" or ".join(f"version = {n}" for n in range(498)), limit=100)

    # Rounds move everything between the first page and the rest.
    first = page = look_up(client, search="version >= 1", limit=100)
    wait_for("a move", lambda: look_up(client, search="version >= 1", limit=100)["items"] != first["items"])
    items = list(first["items"])
    with timed("every page"):
        while "next" in page:
            page = look_up(client, search="version >= 1", limit=100, after=page["next"])
            items += page["items"]

    ranks = [(item["predicted_ms"], item["endpoint"]["id"]) for item in items]
    assert ranks == sorted(ranks)
    assert sorted(id for _, id in ranks) == sorted(id for n, id in enumerate(ids) if n % 2 and n % 5 >= 1)
    for item in items:
        assert abs(math.hypot(*item["endpoint"]["position"].values()) - item["predicted_ms"]) < 1e-5

    with timed("deleting the agent's key"):
        call(OPERATOR, "DELETE", "/keys/1", status=204)
    assert look_up(client)["items"] == []


def main():
    settings = {**os.environ, "ADMIN_TOKEN": OPERATOR, "ROUND_SECONDS": "1"}
    with open("servers.log", "w") as log:
        servers = [subprocess.Popen([os.environ["PROGRAM"]], env={**settings, "PORT": str(port)}, stderr=log) for port in PORTS]
    try:
        wait_for("the servers", lambda: all(is_up(port) for port in PORTS))
        run()
    finally:
        for server in servers:
            server.terminate()
        codes = [server.wait(60) for server in servers]
        with open("servers.log") as log:
            print(*[line for line in log if " audit: " not in line][-20:], sep="", end="")
    assert codes == [0, 0], codes


main()
