#!/usr/bin/env python3
"""Checks that how long a search takes doesn't tell a key what its hidden endpoints hold.

Each search begins with a guess, and the rest is very slow on any endpoint that the guess fits.
Postgres chooses what to test first by the shapes of the rule and the search, so both vary.
"""
from service import OPERATOR, add_key, best_of_three, call, in_parallel, look_up, register, running, taking_turns

PADDING = "a" * 190

# Each of these hides every endpoint.
RULES = [
    'region != "us"',
    'region = "eu"',
    'not region in ("us", "ca")',
    "agent_id != 1",
    "id > 1000000",
    'version < 3 or name starts_with "public"',
    'not (role contains "vault" and canary)',
]

# A right guess and a wrong one, for each kind of field.
GUESSES = [
    ('address starts_with "secret"', 'address starts_with "public"'),
    ('name < "t"', 'name < "s"'),
    ('role = "vault"', 'role = "cache"'),
    ("version >= 3", "version >= 4"),
    ("canary", "not canary"),
    ("agent_id = 1", "agent_id = 2"),
    ("predicted_ms < 9", "predicted_ms > 9"),
]

REST_OF_SEARCH = " or ".join(f'address like "%{PADDING[:90]}{n}"' for n in range(40))


def register_hidden(agent, n):
    labels = {"region": "us", "role": "vault", "version": 3, "canary": True}
    register(agent, f"site-{n}", address=f"secret-{PADDING}", labels=labels)


def seconds_to_guess(key, guess):
    def search():
        assert look_up(key, search=f"{guess} and ({REST_OF_SEARCH})")["items"] == []

    return best_of_three(search)


def can_tell(key, right, wrong):
    return seconds_to_guess(key, right) > 4 * seconds_to_guess(key, wrong) + 0.03


def main():
    with taking_turns(), running(replicas=1):
        call(OPERATOR, "PUT", "/labels/canary", {"kind": "bool"}, 204)
        agent = add_key("agent", "true")
        assert agent.id == 1, "a rule and a guess name this id"
        in_parallel(lambda n: register_hidden(agent, n), range(600))
        assert can_tell(OPERATOR, *GUESSES[0]), "the search is too quick to show anything"

        clients = {rule: add_key("client", rule) for rule in RULES}
        assert not [rule for rule in RULES if look_up(clients[rule])["items"]], "a rule shows some endpoints"
        leaks = [(rule, right) for rule in RULES for right, wrong in GUESSES if can_tell(clients[rule], right, wrong)]
        assert not leaks, f"{len(leaks)} of {len(RULES) * len(GUESSES)} leak: {leaks}"


main()
