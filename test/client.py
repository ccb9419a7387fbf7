"""Starts the built server and calls it, for the scripts beside this file."""
import contextlib
import http.client
import json
import os
import subprocess
import threading
import time
from decimal import Decimal

ADMIN_TOKEN = "the admin's token for these scripts"
per_thread = threading.local()


def call(method, path, body=None, token=None):
    if not hasattr(per_thread, "connection"):
        per_thread.connection = http.client.HTTPConnection("127.0.0.1", int(os.environ["PORT"]))
    headers = {"content-type": "application/json"}
    if token:
        headers["authorization"] = f"Bearer {token}"
    per_thread.connection.request(method, path, body and json.dumps(body), headers)
    response = per_thread.connection.getresponse()
    text = response.read()
    assert response.status in (200, 201), (method, path, response.status, text)
    return json.loads(text, parse_float=Decimal)


def timed_get(path):
    began = time.monotonic()
    reply = call("GET", path)
    print(f"{time.monotonic() - began:.2f} s  {path}")
    return reply


def reconnect():
    """Call this after a pause, since the server may have closed an idle connection."""
    del per_thread.connection


def wait_until_serving(server):
    for _ in range(600):
        assert server.poll() is None, "the server stopped"
        try:
            return call("GET", "/styles")
        except ConnectionError:
            reconnect()
            time.sleep(0.1)
    raise AssertionError("the server didn't start")


@contextlib.contextmanager
def serving():
    with open("server.log", "w") as log:
        settings = {**os.environ, "ADMIN_TOKEN": ADMIN_TOKEN}
        server = subprocess.Popen([os.environ["PROGRAM"]], env=settings, stderr=log)
        try:
            wait_until_serving(server)
            yield
        finally:
            server.terminate()
            server.wait()


def add_member(role):
    account = call("POST", "/accounts", {"name": role, "role": role}, ADMIN_TOKEN)
    return call("POST", f"/accounts/{account['id']}/token", token=ADMIN_TOKEN)["token"]
