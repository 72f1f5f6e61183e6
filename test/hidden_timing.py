#!/usr/bin/env python3
"""Checks that how long a search takes doesn't tell a key what its hidden endpoints hold.

Each search begins with a guess, and the rest is very slow on any endpoint that the guess fits.
"""
import time

from service import OPERATOR, add_key, call, in_parallel, look_up, running

SECRET = "secret-" + "a" * 190


def register_hidden(agent, n):
    body = {"name": f"site-{n}", "address": SECRET, "labels": {"region": "us"}}
    call(agent, "POST", "/endpoints", body, 201)


def seconds_to_guess(token, guess):
    slow = " or ".join(f'address like "%{"a" * 90}{n}"' for n in range(40))

    def once():
        began = time.monotonic()
        assert look_up(token, search=f'address starts_with "{guess}" and ({slow})')["items"] == []
        return time.monotonic() - began

    return min(once() for _ in range(3))


def can_tell(token):
    right, wrong = seconds_to_guess(token, "secret"), seconds_to_guess(token, "public")
    print(f"{right:.3f} s for a right guess, and {wrong:.3f} s for a wrong one")
    return right > 4 * wrong + 0.03


with running(replicas=1):
    agent = add_key("agent", "true")
    in_parallel(lambda n: register_hidden(agent, n), range(600))
    assert can_tell(OPERATOR), "the search is too quick to show anything"
    assert not can_tell(add_key("client", 'region != "us"'))
