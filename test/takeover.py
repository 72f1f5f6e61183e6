#!/usr/bin/env python3
"""Stops copies of the server in a round, and checks that another does that round, in time and once.

Usage: takeover.py [STOP...], where each is like KILL:reading or STOP:saving. Each stops one more
copy in the same round. By default, one freezes halfway through sending what it saves.
"""
import contextlib
import os
import signal
import sys
import time

from relay import Relay
from service import add_key, is_up, latest_round, register, running, sql, start_copy, taking_turns, wait_for

STOPS = [stop.split(":") for stop in sys.argv[1:] or ["STOP:saving"]]
STATEMENTS = {"beginning": b"set leased = true", "reading": b'from "spring"', "saving": b'insert into "coordinates"'}
LIMIT = 31  # 30 seconds, and ROUND_SECONDS


def set_up_a_spring():
    """Each round after the one that this returns moves the first endpoint 1 ms along x."""
    with running(replicas=1):
        agent = add_key("agent", "true")
        a, b = [register(agent, x, damping=0.04, position={"x": x, "y": 0, "z": 0}) for x in [0, 50_000]]
    sql(f"insert into spring values ({a}, {b}, 5, 1)")
    return latest_round()


def main():
    with taking_turns(), contextlib.ExitStack() as cleanup:
        last, frozen = set_up_a_spring(), {}
        stopped_at = time.monotonic()
        for port, (how, when) in enumerate(STOPS, int(os.environ["PORT"]) + 1):
            relay = Relay(trap=STATEMENTS[when])
            copy = cleanup.enter_context(start_copy(port, DATABASE_URL=relay.url))
            cleanup.callback(copy.kill)
            assert relay.is_trapped.wait(stopped_at + LIMIT - time.monotonic()), "the round wasn't begun in time"
            copy.send_signal(signal.Signals[f"SIG{how}"])
            stopped_at = time.monotonic()
            if how == "KILL":
                relay.is_released.set()
            else:
                frozen[port] = copy, relay
        assert latest_round() == last

        with running(replicas=1):
            while latest_round() == last:
                assert time.monotonic() < stopped_at + LIMIT, "the round wasn't done in time"
                time.sleep(0.2)
            print(f"taken over after {time.monotonic() - stopped_at:.1f} s")

            for port, (copy, relay) in frozen.items():
                relay.is_released.set()
                copy.send_signal(signal.SIGCONT)
                wait_for("a frozen copy to wake", lambda: is_up(port))
            wait_for("more rounds", lambda: latest_round() >= last + 3)

        moves = sql(f"select round(x) as x from coordinates where round between {last + 1} and {last + 3} order by endpoint_id, round")
        assert moves.split() == ["1", "2", "3", "49999", "49998", "49997"], moves


main()
