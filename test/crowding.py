#!/usr/bin/env python3
"""Checks that one key's slow lookups hold up neither the other keys nor the rounds."""
import http.client
import select
import time
import urllib.parse
from concurrent.futures import ThreadPoolExecutor

from service import OPERATOR, add_key, call, in_parallel, look_up, ports, running, wait_for

# This takes Postgres many seconds.
SLOW = " or ".join(f'address like "%{"a" * 80}{n}"' for n in range(200))


def begin_slow_lookup(token):
    connection = http.client.HTTPConnection("127.0.0.1", ports[0])
    query = urllib.parse.urlencode({"x": 0, "y": 0, "z": 0, "search": SLOW})
    connection.request("GET", f"/lookup?{query}", headers={"authorization": f"Bearer {token}"})
    return connection


with running(replicas=1):
    agent, greedy, client = add_key("agent", "true"), add_key("client", "true"), add_key("client", "true")
    ids = in_parallel(lambda n: call(agent, "POST", "/endpoints", {"name": str(n), "address": "a" * 1000}, 201)["id"], range(1000))

    slow = [begin_slow_lookup(greedy) for _ in range(40)]
    try:
        time.sleep(1)
        assert len(look_up(client)["items"]) == 20
        call(OPERATOR, "GET", "/keys")
        call(agent, "POST", f"/endpoints/{ids[0]}/samples", {"samples": [{"to": ids[1], "rtt_ms": 5}]})
        wait_for("a round", lambda: look_up(client, search="samples = 1")["items"])
        answered, _, _ = select.select([connection.sock for connection in slow], [], [], 0)
        assert not answered, "the others had to wait until slow lookups ended"
    finally:
        for connection in slow:
            connection.close()

    # A whole fleet may share one key, so none of its quick lookups is refused for coming at once.
    with ThreadPoolExecutor(100) as fleet:
        assert all(fleet.map(lambda _: look_up(greedy, limit=1)["items"], range(300)))
