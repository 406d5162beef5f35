"""Starts copies of the built program and calls them, for the scripts beside this one."""
import json
import os
import subprocess
import time
import urllib.error
import urllib.request
from contextlib import contextmanager
from functools import partial

PORTS = [int(os.environ["PORT"]), int(os.environ["PORT"]) + 1]
LOGIN = {"name": "ann", "password": "ann sews at night"}


def call(port, token, method, path, body=None, key=None):
    headers = {"content-type": "application/json"}
    if key:
        headers["idempotency-key"] = key
    if token:
        headers["authorization"] = f"Bearer {token}"
    data = None if body is None else json.dumps(body).encode()
    request = urllib.request.Request(f"http://127.0.0.1:{port}{path}", data, headers, method=method)
    try:
        with urllib.request.urlopen(request, timeout=60) as reply:
            return reply.status, reply.read()
    except urllib.error.HTTPError as refusal:
        return refusal.code, refusal.read()


def wait_until_ready(port):
    for _ in range(600):
        try:
            if call(port, None, "GET", "/healthz")[0] == 200:
                return
        except OSError:
            pass
        time.sleep(0.1)
    raise AssertionError("the server didn't start")


@contextmanager
def running(ports, **settings):
    """Runs a copy on each port, with these environment variables added."""
    servers = []
    try:
        for port in ports:
            with open(f"server-{port}.log", "a") as log:
                env = {**os.environ, **settings, "PORT": str(port)}
                servers.append(subprocess.Popen([os.environ["PROGRAM"]], env=env, stdout=log, stderr=log))
        for port in ports:
            wait_until_ready(port)
        yield
    finally:
        for server in servers:
            server.terminate()
            server.wait()


def sign_in(port, path, login=LOGIN):
    """Returns a function that makes calls as a new device."""
    _, body = call(port, None, "POST", path, login)
    token = json.loads(body)["token"]
    return partial(call, port, token)


def join(name):
    """Returns a device of a new quilter's."""
    return sign_in(PORTS[0], "/join", {"name": name, "password": f"{name} sews at night"})


def expect(status, device, method, path, body=None):
    """Returns the reply's text, and prints how long it took."""
    began = time.monotonic()
    got, reply = device(method, path, body)
    text = reply.decode("utf-8-sig")
    assert got == status, (method, path, got, text[:300])
    print(f"{method} {path[:40]}: {len(text)} characters in {time.monotonic() - began:.2f} s")
    return text


def save(device, design):
    """Returns the new design's path."""
    return f"/designs/{json.loads(expect(201, device, 'POST', '/designs', design))['id']}"


def empty_design(name="A"):
    return {"name": name, "blocks": 1, "fabrics": [], "pieces": []}


def session_id(device):
    sessions = json.loads(device("GET", "/sessions")[1])["sessions"]
    [own] = [each["id"] for each in sessions if each["is_current"]]
    return own
