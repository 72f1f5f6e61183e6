"""What the scripts here share: they start copies of the built server, and call them."""
import collections
import contextlib
import fcntl
import http.client
import json
import os
import random
import subprocess
import threading
import time
import timeit
import urllib.parse
from concurrent.futures import ThreadPoolExecutor

Key = collections.namedtuple("Key", ["id", "token"])

OPERATOR = Key(id=None, token="the operator's token for this script")
DATABASE_URL = os.environ["DATABASE_URL"]
CACHE = {"region": "eu", "role": "cache", "version": 3}
ports = []
local = threading.local()


def call(key, method, path, body=None, status=200):
    """Sends a request to any replica, and returns its JSON."""
    port = random.choice(ports)
    connections = local.__dict__.setdefault("connections", {})
    connection = connections.setdefault(port, http.client.HTTPConnection("127.0.0.1", port, timeout=60))
    headers = {"authorization": f"Bearer {key.token}", "content-type": "application/json"}
    connection.request(method, path, None if body is None else json.dumps(body), headers)
    reply = connection.getresponse()
    text = reply.read()
    assert reply.status == status, (method, path[:80], reply.status, text[:300])
    return json.loads(text) if text else None


def wait_for(what, is_done):
    deadline = time.monotonic() + 120
    while not is_done():
        assert time.monotonic() < deadline, f"gave up waiting for {what}"
        time.sleep(0.1)


def is_up(port):
    with contextlib.closing(http.client.HTTPConnection("127.0.0.1", port)) as connection:
        try:
            connection.request("GET", "/healthz")
            return connection.getresponse().status == 200
        except OSError:
            return False


def in_parallel(work, items):
    with ThreadPoolExecutor(8) as pool:
        return list(pool.map(work, items))


def best_of_three(request):
    """Returns the seconds that it takes."""
    return min(timeit.repeat(request, repeat=3, number=1))


def add_key(role, rule):
    return Key(**call(OPERATOR, "POST", "/keys", {"name": role, "role": role, "rule": rule}, 201))


def set_rule(key, rule):
    call(OPERATOR, "PUT", f"/keys/{key.id}/rule", {"rule": rule}, 204)


def delete_key(key):
    call(OPERATOR, "DELETE", f"/keys/{key.id}", status=204)


def send_registration(agent, name, status, **fields):
    return call(agent, "POST", "/endpoints", {"name": str(name), "address": "a:80", **fields}, status)


def register(agent, name, **fields):
    """Returns the new endpoint's id."""
    return send_registration(agent, name, 201, **fields)["id"]


def send_report(agent, id, peers, status, rtt_ms=lambda id, peer: 5):
    samples = [{"to": peer, "rtt_ms": rtt_ms(id, peer)} for peer in peers]
    return call(agent, "POST", f"/endpoints/{id}/samples", {"samples": samples}, status)


def report(agent, id, peers, **options):
    """Reports a time to each peer, and checks that all are recorded."""
    receipt = send_report(agent, id, peers, 200, **options)
    assert receipt == {"recorded": len(peers), "unknown": [], "down": []}, receipt


def renew(agent, ids):
    """Sends a heartbeat, and checks that all are renewed."""
    receipt = call(agent, "POST", "/heartbeats", {"endpoints": ids})
    assert receipt == {"renewed": len(ids), "unknown": []}, receipt


def sql(statement):
    """Returns what psql prints for a statement."""
    return subprocess.check_output(["psql", "-XAtqc", statement, DATABASE_URL], text=True).strip()


def latest_round():
    return int(sql("select max(round) from layout"))


def add_fleet():
    """Gives a new agent its quota of endpoints, by SQL since that's far quicker. Returns its key and their ids."""
    key = add_key("agent", "true")
    ids = sql(f"""
        insert into endpoint (agent_id, name, address, labels, x, y, z, ttl_seconds)
        select {key.id}, n, 'a:80', '{json.dumps(CACHE)}', 0, 0, 0, 86400 from generate_series(1, 10000) n
        returning id""")
    return key, [int(id) for id in ids.split()]


def look_up(key, **query):
    return call(key, "GET", "/lookup?" + urllib.parse.urlencode({"x": 0, "y": 0, "z": 0, **query}))


def look_up_from(key, id, **query):
    return call(key, "GET", "/lookup?" + urllib.parse.urlencode({"from": id, **query}))


# This takes Postgres many seconds, where addresses are long runs of `a`.
SLOW_SEARCH = " or ".join(f'address like "%{"a" * 80}{n}"' for n in range(200))


def begin_slow_lookup(key, port, search=SLOW_SEARCH):
    query = urllib.parse.urlencode({"x": 0, "y": 0, "z": 0, "search": search})
    connection = http.client.HTTPConnection("127.0.0.1", port)
    connection.request("GET", f"/lookup?{query}", headers={"authorization": f"Bearer {key.token}"})
    return connection


@contextlib.contextmanager
def taking_turns():
    """Scripts run side by side, so one that fills the processors and one that measures time use this."""
    with open(__file__) as lock:
        fcntl.flock(lock, fcntl.LOCK_EX)
        yield


def start_copy(port, **more_settings):
    settings = {**os.environ, "ADMIN_TOKEN": OPERATOR.token, "ROUND_SECONDS": "1", "PORT": str(port), **more_settings}
    with open("servers.log", "a") as log:
        return subprocess.Popen([os.environ["PROGRAM"]], env=settings, stderr=log)


@contextlib.contextmanager
def running(replicas, **more_settings):
    """Runs that many copies on one database, and checks that they stop cleanly."""
    ports[:] = [int(os.environ["PORT"]) + n for n in range(replicas)]
    servers = [start_copy(port, **more_settings) for port in ports]
    try:
        wait_for("the servers", lambda: all(is_up(port) for port in ports))
        yield
    finally:
        for server in servers:
            server.terminate()
        codes = [server.wait(60) for server in servers]
        with open("servers.log") as log:
            print(*[line for line in log if " audit: " not in line][-20:], sep="", end="")
    assert codes == [0] * replicas, codes
