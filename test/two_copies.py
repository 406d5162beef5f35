#!/usr/bin/env python3
"""Runs two copies of the built program on one database, with the laptop on one and the phone on the other."""
import json
import os
import subprocess
import time
import urllib.error
import urllib.request
from concurrent.futures import ThreadPoolExecutor

PORTS = [int(os.environ["PORT"]), int(os.environ["PORT"]) + 1]
LOGIN = {"name": "ann", "password": "ann sews at night"}


def call(port, token, method, path, body=None):
    headers = {"content-type": "application/json"}
    if token:
        headers["authorization"] = f"Bearer {token}"
    data = None if body is None else json.dumps(body).encode()
    request = urllib.request.Request(f"http://127.0.0.1:{port}{path}", data, headers, method=method)
    try:
        with urllib.request.urlopen(request, timeout=60) as reply:
            return reply.status, reply.read()
    except urllib.error.HTTPError as refusal:
        return refusal.code, refusal.read()


def wait_until_ready(port):
    for _ in range(600):
        try:
            if call(port, None, "GET", "/healthz")[0] == 200:
                return
        except OSError:
            pass
        time.sleep(0.1)
    raise AssertionError("the server didn't start")


def sign_in(port, path):
    """Returns a function that makes calls as a new device."""
    _, body = call(port, None, "POST", path, LOGIN)
    token = json.loads(body)["token"]
    return lambda *request: call(port, token, *request)


def design(name):
    return {"name": name, "blocks": 1, "fabrics": [], "pieces": []}


def try_saving_at_once(devices):
    with ThreadPoolExecutor(2) as pool:
        for turn in range(20):
            added = list(pool.map(lambda device: device("POST", "/designs", design("New")), devices))
            assert [status for status, _ in added] == [201, 201], added
            assert sorted(json.loads(body)["id"] for _, body in added) == [2 * turn + 1, 2 * turn + 2]

            edits = [{"version": turn + 1, "design": design(f"{who} {turn}")} for who in ["laptop", "phone"]]
            statuses = list(pool.map(lambda device, edit: device("PUT", "/designs/1", edit)[0], devices, edits))
            assert sorted(statuses) == [200, 409], statuses
            kept = json.loads(devices[0]("GET", "/designs/1")[1])
            assert kept["design"]["name"] == edits[statuses.index(200)]["design"]["name"]


def try_signing_out(laptop, phone):
    """The phone's copy has just seen it, and mustn't go by that."""
    sessions = json.loads(phone("GET", "/sessions")[1])["sessions"]
    [lost] = [each["id"] for each in sessions if each["is_current"]]
    assert laptop("DELETE", f"/sessions/{lost}")[0] == 204
    assert phone("GET", "/designs/1")[0] == 401
    assert laptop("GET", "/designs/1")[0] == 200


def try_signing_out_everywhere():
    phone = sign_in(PORTS[1], "/login")
    assert phone("GET", "/designs/1")[0] == 200
    assert call(PORTS[0], None, "POST", "/logout-everywhere", LOGIN)[0] == 204
    assert phone("GET", "/designs/1")[0] == 401


servers = []
try:
    for port in PORTS:
        with open(f"server-{port}.log", "w") as log:
            settings = {**os.environ, "PORT": str(port)}
            servers.append(subprocess.Popen([os.environ["PROGRAM"]], env=settings, stdout=log, stderr=log))
    for port in PORTS:
        wait_until_ready(port)
    devices = [sign_in(PORTS[0], "/join"), sign_in(PORTS[1], "/login")]
    try_saving_at_once(devices)
    try_signing_out(*devices)
    try_signing_out_everywhere()
finally:
    for server in servers:
        server.terminate()
        server.wait()
