#!/usr/bin/env python3
"""Checks that slow lookups hold up neither the other keys nor the rounds."""
import contextlib
import random
import select
import time
from concurrent.futures import ThreadPoolExecutor

from service import (
    OPERATOR, add_key, begin_slow_lookup, call, delete_key, in_parallel, is_up, look_up, ports, register, renew, report,
    running, set_rule, taking_turns, wait_for,
)


@contextlib.contextmanager
def flood(keys, each, pause=0):
    """Has new keys send slow searches, and checks that the block ends before any is answered.

    Each key begins `pause` seconds after the last. It gives the block those keys.
    """
    greedy = [add_key("client", "true") for _ in range(keys)]
    slow = []
    try:
        for key in greedy:
            slow += [begin_slow_lookup(key, ports[0]) for _ in range(each)]
            time.sleep(pause)
        time.sleep(1)
        yield greedy
        answers = select.poll()
        for connection in slow:
            answers.register(connection.sock, select.POLLIN)
        assert not answers.poll(0), f"the others had to wait for {keys} keys with {each} slow lookups each"
    finally:
        for connection in slow:
            connection.close()


def report_and_see_it_applied(agent, ids):
    path = f"/endpoints/{ids[0]}"
    before = call(agent, "GET", path)["samples"]
    report(agent, ids[0], [ids[1]])
    wait_for("a round", lambda: call(agent, "GET", path)["samples"] == before + 1)


def use_every_other_route(agent, ids, greedy):
    id = register(agent, "new")
    call(agent, "PUT", f"/endpoints/{id}", {"address": "new:81", "labels": {}}, 204)
    renew(agent, ids)
    report_and_see_it_applied(agent, [id, ids[0]])
    call(agent, "DELETE", f"/endpoints/{id}/samples", status=204)
    call(agent, "DELETE", f"/endpoints/{id}", status=204)
    call(agent, "GET", "/endpoints")
    call(greedy, "GET", "/labels")
    call(OPERATOR, "PUT", "/labels/canary", {"kind": "bool"}, 204)
    call(OPERATOR, "GET", "/keys")
    add_key("client", "true")
    set_rule(greedy, "id > 0")
    assert is_up(ports[0])


def main():
    with taking_turns(), running(replicas=1):
        agent, client = add_key("agent", "true"), add_key("client", "true")
        ids = in_parallel(lambda n: register(agent, n, address="a" * 1000, ttl_seconds=3600), range(1000))

        with flood(keys=1, each=40) as [greedy]:
            assert len(look_up(client)["items"]) == 20
            call(OPERATOR, "GET", "/keys")
            report_and_see_it_applied(agent, ids)
            assert look_up(client, search="samples = 1")["items"]

        # A whole fleet may share one key, so none of its quick lookups is refused for coming at once.
        with ThreadPoolExecutor(100) as fleet:
            assert all(fleet.map(lambda _: look_up(greedy, limit=1)["items"], range(300)))

        with flood(keys=20, each=12) as keys:
            report_and_see_it_applied(agent, ids)
            delete_key(keys[0])

        # Keys that come one after another each take all that they can.
        for pause in [0, 0.2]:
            with flood(keys=5, each=12, pause=pause):
                assert len(look_up(client)["items"]) == 20

        # The last two are more requests than a server runs at once, as well as more than its connections.
        for keys, each in [(random.randint(2, 30), random.randint(1, 20)), (700, 1), (3, 250)]:
            with flood(keys, each) as greedy:
                use_every_other_route(agent, ids, greedy[-1])


main()
