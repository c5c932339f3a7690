#!/usr/bin/env python3
"""Backs up a docket, goes on using it and restores the backup, around the built server."""
import json
import os
import subprocess
import time
import urllib.error
import urllib.request
from contextlib import contextmanager

URL, DATABASE = os.environ["URL"], os.environ["DATABASE_URL"]
ADMIN = "the-admin-token-for-this-script"


def send(method, path, body=None, token=ADMIN):
    data = None if body is None else json.dumps(body).encode()
    headers = {"content-type": "application/json", "authorization": f"Bearer {token}"}
    try:
        reply = urllib.request.urlopen(urllib.request.Request(URL + path, data, headers, method=method))
    except urllib.error.HTTPError as refusal:
        reply = refusal
    return reply.status, json.loads(reply.read() or "null")


def call(status, method, path, body=None, token=ADMIN):
    got, reply = send(method, path, body, token)
    assert got == status, (method, path, got, reply)
    return reply


def wait_until_up():
    for _ in range(600):
        try:
            return urllib.request.urlopen(URL + "/healthz")
        except OSError:
            time.sleep(0.1)
    raise SystemExit("the server didn't start")


@contextmanager
def serving():
    server = subprocess.Popen([os.environ["PROGRAM"]], env={**os.environ, "ADMIN_TOKEN": ADMIN})
    try:
        wait_until_up()
        yield
    finally:
        server.terminate()
        server.wait()


def psql(*arguments):
    command = ["psql", "-XqAt", "-v", "ON_ERROR_STOP=1", *arguments, DATABASE]
    return subprocess.run(command, check=True, text=True, stdout=subprocess.PIPE).stdout.strip()


def empty_database():
    """A script may not create a database, so this one stands in for a new one."""
    psql("-c", "drop owned by current_user")


def back_up(backup):
    subprocess.run(["pg_dump", "--format=custom", f"--file={backup}", DATABASE], check=True)


def restore(backup, highest):
    empty_database()
    subprocess.run(["pg_restore", "--no-owner", "--no-privileges", "--dbname", DATABASE, backup], check=True)


def issue_token(clerk):
    return call(201, "POST", f"/clerks/{clerk}/token")["token"]


def add_clerk(name):
    return issue_token(call(201, "POST", "/clerks", {"name": name})["id"])


def petition(parcel, token=ADMIN):
    body = {"title": "To urban", "petitioner": 1, "parcels": [parcel]}
    return call(201, "POST", "/petitions", body, token)["number"]


def expect_lee_and_pua_restored(tokens, first_case):
    """The backup had those two clerks and case 1, and the highest number since then was 3."""
    with serving():
        for token in tokens:
            call(401, "POST", "/parties", {"name": "Pali Ranch"}, token)
        clerks = call(200, "GET", "/clerks")["items"]
        assert [(clerk["name"], clerk["has_token"]) for clerk in clerks] == [("Lee", False), ("Pua", False)]
        assert call(200, "GET", "/cases/1") == first_case
        pua = issue_token(2)
        call(201, "POST", "/parties", {"name": "Pali Ranch"}, pua)
    with serving():
        assert petition("5-1", pua) > 3
        call(404, "GET", "/cases/2")


def revoked_token_stays_revoked():
    with serving():
        call(201, "POST", "/parties", {"name": "Mauka Farms"})
        tokens = [add_clerk("Lee"), add_clerk("Pua")]
        first_case = call(200, "GET", f"/cases/{petition('4-1')}")
        back_up("docket.dump")
        call(204, "DELETE", "/clerks/1/token")
        assert [petition("4-2"), petition("4-3")] == [2, 3]
    restore("docket.dump", 3)
    expect_lee_and_pua_restored(tokens, first_case)


revoked_token_stays_revoked()
