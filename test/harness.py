"""What the scripts share: running the built program, calling it, and reaching its database."""
import http.client
import json
import os
import subprocess
import threading
import time
from concurrent.futures import ThreadPoolExecutor
from contextlib import contextmanager
from decimal import Decimal

ADMIN = "a token for this script alone"
PORTS = [int(os.environ["PORT"]), int(os.environ["PORT"]) + 1]
local = threading.local()


def send(token, method, path, body=None, copy=0):
    connections = local.__dict__.setdefault("connections", {})
    if copy not in connections:
        connections[copy] = http.client.HTTPConnection("127.0.0.1", PORTS[copy], timeout=150)
    headers = {"authorization": f"Bearer {token}", "content-type": "application/json"}
    connections[copy].request(method, path, json.dumps(body).encode() if body else None, headers)
    reply = connections[copy].getresponse()
    return reply.status, json.loads(reply.read() or "null", parse_float=Decimal)


def must(token, method, path, body=None, copy=0):
    status, reply = send(token, method, path, body, copy)
    assert status in (200, 201, 204), (method, path, status, reply)
    return reply


def timed(token, method, path, body=None):
    local.connections = {}  # An idle one may have been closed.
    start = time.monotonic()
    reply = must(token, method, path, body)
    print(f"{time.monotonic() - start:6.2f} s  {method} {path}", flush=True)
    return reply


def within(most_seconds, what, write):
    start = time.monotonic()
    reply = write()
    seconds = time.monotonic() - start
    print(f"{seconds:6.2f} s  {what}", flush=True)
    assert seconds < most_seconds, (what, seconds, most_seconds)
    return reply


def at_once(job, items):
    start = time.monotonic()
    with ThreadPoolExecutor(8) as pool:
        results = list(pool.map(job, items))
    print(f"{time.monotonic() - start:6.2f} s  {job.__name__} x {len(results)}", flush=True)
    local.connections = {}  # This thread's have been idle meanwhile.
    return results


@contextmanager
def meanwhile(*jobs):
    """Repeats each job, on a thread of its own, until the block ends. None of them may fail."""
    is_over = threading.Event()

    def repeat(job):
        while not is_over.is_set():
            job()

    with ThreadPoolExecutor(len(jobs)) as pool:
        running = [pool.submit(repeat, job) for job in jobs]
        try:
            yield
        finally:
            is_over.set()
    for each in running:
        each.result()


def sql(statements):
    """Sends them straight to the database, and returns the rows as lines of text."""
    psql = ["psql", "-XqAt", "-v", "ON_ERROR_STOP=1", "-d", os.environ["DATABASE_URL"]]
    done = subprocess.run(psql, input=statements, stdout=subprocess.PIPE, text=True, check=True)
    return done.stdout.splitlines()


def insert_failures(serials, day, is_in_warranty):
    """Saves claims straight to the database, since a request for each would take most of a minute."""
    saved = sql(f"""
        insert into claim (serial, batch_id, failed_on, symptom, is_in_warranty, logged_by)
        select serial, batch_id, '{day}', 'Relay stuck', {is_in_warranty}, 2 from meter
        where serial = any('{{{",".join(serials)}}}') order by serial returning id""")
    return [int(line) for line in saved]


def wait_until_up(port):
    for _ in range(600):
        try:
            connection = http.client.HTTPConnection("127.0.0.1", port, timeout=5)
            connection.request("GET", "/healthz")
            if connection.getresponse().status == 200:
                return
        except OSError:
            pass
        time.sleep(0.1)
    raise SystemExit("the server didn't start")


@contextmanager
def serving(copies, **settings):
    env = {**os.environ, **settings, "ADMIN_TOKEN": ADMIN}
    servers = [
        subprocess.Popen(
            [os.environ["PROGRAM"]], env={**env, "PORT": str(port)}, stdout=subprocess.DEVNULL
        )
        for port in PORTS[:copies]
    ]
    try:
        for port in PORTS[:copies]:
            wait_until_up(port)
        local.connections = {}  # Any that are open were to an earlier server.
        yield
    finally:
        for server in servers:
            server.terminate()
        for server in servers:
            server.wait()


def add_team():
    """Returns the tokens of a technician, stores and the factory."""
    return [
        must(ADMIN, "POST", "/accounts", {"name": role, "role": role})["token"]
        for role in ("technician", "stores", "factory")
    ]
