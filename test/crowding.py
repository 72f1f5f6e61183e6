#!/usr/bin/env python3
"""Checks that slow lookups hold up neither the other keys nor the rounds."""
import contextlib
import http.client
import select
import time
import urllib.parse
from concurrent.futures import ThreadPoolExecutor

from service import OPERATOR, add_key, call, in_parallel, look_up, ports, running, wait_for

# This takes Postgres many seconds.
SLOW = " or ".join(f'address like "%{"a" * 80}{n}"' for n in range(200))


def begin_slow_lookup(token):
    connection = http.client.HTTPConnection("127.0.0.1", ports[0])
    query = urllib.parse.urlencode({"x": 0, "y": 0, "z": 0, "search": SLOW})
    connection.request("GET", f"/lookup?{query}", headers={"authorization": f"Bearer {token}"})
    return connection


@contextlib.contextmanager
def flood(keys, each):
    """Has new keys send slow searches, and checks that the block ends before any is answered.

    It gives the block those keys, each with its `id` and `token`.
    """
    greedy = [call(OPERATOR, "POST", "/keys", {"name": "greedy", "role": "client", "rule": "true"}, 201) for _ in range(keys)]
    slow = [begin_slow_lookup(key["token"]) for key in greedy for _ in range(each)]
    try:
        time.sleep(1)
        yield greedy
        answers = select.poll()
        for connection in slow:
            answers.register(connection.sock, select.POLLIN)
        assert not answers.poll(0), f"the others had to wait for {keys} keys' slow lookups"
    finally:
        for connection in slow:
            connection.close()


def report_and_see_it_applied(agent, ids):
    path = f"/endpoints/{ids[0]}"
    before = call(agent, "GET", path)["samples"]
    call(agent, "POST", f"{path}/samples", {"samples": [{"to": ids[1], "rtt_ms": 5}]})
    wait_for("a round", lambda: call(agent, "GET", path)["samples"] == before + 1)


with running(replicas=1):
    agent, client = add_key("agent", "true"), add_key("client", "true")
    ids = in_parallel(lambda n: call(agent, "POST", "/endpoints", {"name": str(n), "address": "a" * 1000}, 201)["id"], range(1000))

    with flood(keys=1, each=40) as [greedy]:
        assert len(look_up(client)["items"]) == 20
        call(OPERATOR, "GET", "/keys")
        report_and_see_it_applied(agent, ids)
        assert look_up(client, search="samples = 1")["items"]

    # A whole fleet may share one key, so none of its quick lookups is refused for coming at once.
    with ThreadPoolExecutor(100) as fleet:
        assert all(fleet.map(lambda _: look_up(greedy["token"], limit=1)["items"], range(300)))

    with flood(keys=20, each=12) as keys:
        report_and_see_it_applied(agent, ids)
        call(OPERATOR, "DELETE", f"/keys/{keys[0]['id']}", status=204)

    with flood(keys=5, each=12):
        assert len(look_up(client)["items"]) == 20
