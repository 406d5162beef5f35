#!/usr/bin/env python3
"""Runs two copies of the built program on one database, with the laptop on one and the phone on the other."""
import json
from concurrent.futures import ThreadPoolExecutor

from service import LOGIN, PORTS, call, empty_design, running, session_id, sign_in


def try_saving_at_once(devices):
    with ThreadPoolExecutor(2) as pool:
        for turn in range(20):
            added = list(pool.map(lambda device: device("POST", "/designs", empty_design("New")), devices))
            assert [status for status, _ in added] == [201, 201], added
            assert sorted(json.loads(body)["id"] for _, body in added) == [2 * turn + 1, 2 * turn + 2]

            edits = [{"version": turn + 1, "design": empty_design(f"{who} {turn}")} for who in ["laptop", "phone"]]
            statuses = list(pool.map(lambda device, edit: device("PUT", "/designs/1", edit)[0], devices, edits))
            assert sorted(statuses) == [200, 409], statuses
            kept = json.loads(devices[0]("GET", "/designs/1")[1])
            assert kept["design"]["name"] == edits[statuses.index(200)]["design"]["name"]


def try_signing_out(laptop, phone):
    """The phone's copy has just seen it, and mustn't go by that."""
    assert laptop("DELETE", f"/sessions/{session_id(phone)}")[0] == 204
    assert phone("GET", "/designs/1")[0] == 401
    assert laptop("GET", "/designs/1")[0] == 200


def try_signing_out_everywhere():
    phone = sign_in(PORTS[1], "/login")
    assert phone("GET", "/designs/1")[0] == 200
    assert call(PORTS[0], None, "POST", "/logout-everywhere", LOGIN)[0] == 204
    assert phone("GET", "/designs/1")[0] == 401


with running(PORTS):
    devices = [sign_in(PORTS[0], "/join"), sign_in(PORTS[1], "/login")]
    try_saving_at_once(devices)
    try_signing_out(*devices)
    try_signing_out_everywhere()
