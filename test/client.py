"""Starts the built server and calls it, for the scripts beside this file."""
import contextlib
import http.client
import json
import os
import subprocess
import threading
import time
from decimal import Decimal

ADMIN_TOKEN = "the admin's token for these scripts"
per_thread = threading.local()


def connection():
    """Returns this thread's. After a pause it opens again, since the server closes an idle one."""
    if not hasattr(per_thread, "connection"):
        per_thread.connection = http.client.HTTPConnection("127.0.0.1", int(os.environ["PORT"]))
    elif time.monotonic() - per_thread.last_used > 1:
        per_thread.connection.close()
    per_thread.last_used = time.monotonic()
    return per_thread.connection


def call(method, path, body=None, token=None):
    headers = {"content-type": "application/json"}
    if token:
        headers["authorization"] = f"Bearer {token}"
    server = connection()
    server.request(method, path, body and json.dumps(body), headers)
    response = server.getresponse()
    text = response.read()
    assert response.status in (200, 201), (method, path, response.status, text)
    return json.loads(text, parse_float=Decimal)


def timed_get(path):
    began = time.monotonic()
    reply = call("GET", path)
    print(f"{time.monotonic() - began:.2f} s  {path}")
    return reply


def wait_until_serving(server):
    for _ in range(600):
        assert server.poll() is None, "the server stopped"
        try:
            return call("GET", "/styles")
        except ConnectionError:
            connection().close()
            time.sleep(0.1)
    raise AssertionError("the server didn't start")


@contextlib.contextmanager
def serving():
    with open("server.log", "w") as log:
        settings = {**os.environ, "ADMIN_TOKEN": ADMIN_TOKEN}
        server = subprocess.Popen([os.environ["PROGRAM"]], env=settings, stderr=log)
        try:
            wait_until_serving(server)
            yield
        finally:
            server.terminate()
            server.wait()
