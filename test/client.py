"""Starts the built server for a script, and calls it."""
import json
import os
import subprocess
import time
import urllib.error
import urllib.request
from collections import namedtuple

ADMIN = "the admin's token for this script"
Person = namedtuple("Person", "id token")


def send(token, method, path, body=None):
    """Returns the reply's status and its body."""
    request = urllib.request.Request(
        os.environ["URL"] + path,
        method=method,
        data=None if body is None else json.dumps(body).encode(),
        headers={"Authorization": f"Bearer {token}", "Content-Type": "application/json"},
    )
    try:
        reply = urllib.request.urlopen(request, timeout=60)
    except urllib.error.HTTPError as refusal:
        reply = refusal
    return reply.status, reply.read()


def call(token, method, path, body=None, status=200):
    found, text = send(token, method, path, body)
    assert found == status, (method, path, found, text[:500])
    return json.loads(text) if text else None


def add_person(name, *roles):
    account = call(ADMIN, "POST", "/accounts", {"name": name, "roles": roles}, 201)
    issued = call(ADMIN, "POST", f"/accounts/{account['id']}/token", status=201)
    return Person(account["id"], issued["token"])


def wait_until_up(server):
    for _ in range(600):
        assert server.poll() is None, "the server ended"
        try:
            return urllib.request.urlopen(os.environ["URL"] + "/healthz", timeout=5)
        except OSError:
            time.sleep(0.1)
    raise AssertionError("the server never answered")


def serve(main):
    with open("server.log", "w") as log:
        server = subprocess.Popen(
            [os.environ["PROGRAM"]], env={**os.environ, "ADMIN_TOKEN": ADMIN}, stderr=log
        )
        try:
            wait_until_up(server)
            main()
        finally:
            server.terminate()
            server.wait()
