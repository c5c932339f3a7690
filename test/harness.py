"""What the scripts in test/ and slow/ share: starting the built server, calling it and running psql.

`stet test --scripts` sets PROGRAM and PORT. The defaults are for running a script by hand.
"""
import json
import os
import subprocess
import time
import urllib.error
import urllib.request
from contextlib import contextmanager
from pathlib import Path

PROJECT = Path(__file__).resolve().parent.parent
PROGRAM = os.environ.get("PROGRAM", PROJECT / "tmp/main")
PORT = os.environ.get("PORT", "8091")
URL = f"http://127.0.0.1:{PORT}"
DATABASE = os.environ["DATABASE_URL"]
ADMIN = "the-admin-token-for-this-script"

# Each request that `call` has sent, and how many seconds it took.
timings = []


@contextmanager
def serving(database=DATABASE, log=None):
    """Runs the server for as long as the block does."""
    settings = {"ADMIN_TOKEN": ADMIN, "PORT": PORT, "DATABASE_URL": database}
    server = subprocess.Popen([PROGRAM], env={**os.environ, **settings}, stdout=log, stderr=log)
    try:
        wait_until_up()
        yield
    finally:
        server.terminate()
        server.wait()


def wait_until_up():
    for _ in range(600):
        try:
            return urllib.request.urlopen(URL + "/healthz")
        except OSError:
            time.sleep(0.1)
    raise SystemExit("the server didn't start, and its log should say why")


def send(method, path, body=None, token=ADMIN):
    """Returns the reply's status and JSON. With a token of None, the caller is the public."""
    data = None if body is None else json.dumps(body).encode()
    headers = {"content-type": "application/json"}
    if token is not None:
        headers["authorization"] = f"Bearer {token}"
    try:
        reply = urllib.request.urlopen(urllib.request.Request(URL + path, data, headers, method=method))
    except urllib.error.HTTPError as refusal:
        reply = refusal
    return reply.status, json.loads(reply.read() or "null")


def call(status, method, path, body=None, token=ADMIN):
    """Like `send`, but expects that status, and returns just the JSON."""
    started = time.monotonic()
    got, reply = send(method, path, body, token)
    request, seconds = f"{method} {path[:60]}", time.monotonic() - started
    timings.append((request, seconds))
    if seconds > 1:
        print(f"  {request}: {seconds:.1f} s", flush=True)
    assert got == status, (method, path, got, reply)
    return reply


def look_up(path):
    """Reads a path as the public does."""
    return call(200, "GET", path, token=None)


def petition(parcels, title="To urban"):
    return {"title": title, "petitioner": 1, "parcels": parcels}


def file_petition(parcels, title="To urban", token=ADMIN):
    """Files a petition by party 1, and returns its case's number."""
    return call(201, "POST", "/petitions", petition(parcels, title), token)["number"]


def psql(statements):
    """Runs these until one fails, and returns the rows that they select."""
    command = ["psql", "-XqAt", "-v", "ON_ERROR_STOP=1", DATABASE]
    return subprocess.run(command, input=statements, check=True, text=True, stdout=subprocess.PIPE).stdout.strip()
