#!/usr/bin/env python3
"""Checks removal on real copies that restart, which takes about two minutes. It needs what full_size.sh does."""
import os
import sys
import time

sys.path.insert(0, os.path.join(os.path.dirname(__file__), "../test"))
from service import add_key, call, ports, register, running, start_copy, wait_for


def register_one_that_falls_due(agent):
    register(agent, "b", ttl_seconds=1, remove_after_seconds=1)
    time.sleep(2)


def is_gone(agent):
    return not call(agent, "GET", "/endpoints")["items"]


def main():
    with running(replicas=1):
        started = time.monotonic()
        agent = add_key("agent", "true")
        register_one_that_falls_due(agent)
        wait_for("the removal", lambda: is_gone(agent))
        assert 45 < time.monotonic() - started < 105

        # The wait is each copy's own, so one that keeps restarting doesn't hold up the first.
        for _ in range(3):
            with start_copy(ports[0] + 1) as other:
                try:
                    register_one_that_falls_due(agent)
                    time.sleep(18)
                finally:
                    other.terminate()
            assert is_gone(agent)


main()
