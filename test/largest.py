#!/usr/bin/env python3
"""Sends the largest designs through the built program, and checks its charts against the spec."""
import csv
import io
import json
import math
import os
import random
import subprocess
import time
import urllib.error
import urllib.parse
import urllib.request
from collections import Counter
from concurrent.futures import ThreadPoolExecutor
from fractions import Fraction

token = None


def call(method, path, body=None):
    headers = {"content-type": "application/json"}
    if token:
        headers["authorization"] = f"Bearer {token}"
    data = None if body is None else json.dumps(body).encode()
    request = urllib.request.Request(os.environ["URL"] + path, data, headers, method=method)
    try:
        with urllib.request.urlopen(request, timeout=60) as reply:
            return reply.status, reply.read().decode("utf-8-sig")
    except urllib.error.HTTPError as refusal:
        return refusal.code, refusal.read().decode()


def expect(status, method, path, body=None):
    began = time.monotonic()
    got, text = call(method, path, body)
    assert got == status, (method, path, got, text[:300])
    print(f"{method} {path[:40]}: {len(text)} characters in {time.monotonic() - began:.2f} s")
    return text


def wait_until_ready():
    for _ in range(600):
        try:
            if call("GET", "/healthz")[0] == 200:
                return
        except OSError:
            pass
        time.sleep(0.1)
    raise AssertionError("the server didn't start")


def longest_name(number):
    return f'n{number} "a/b",\n'.ljust(100, "🧵")


def largest_design(fabric_count, is_directional, widest):
    rng = random.Random(1)
    fabrics = [
        {"name": longest_name(n), "usable_width": 1000, "is_directional": is_directional}
        for n in range(fabric_count)
    ]
    pieces = [
        {
            "label": longest_name(n),
            "fabric": longest_name(n % fabric_count),
            "shape": "rectangle",
            "width": rng.randint(1, widest * 8) / 8,
            "height": rng.randint(1, widest * 8) / 8,
            "per_block": rng.randint(1, 10_000),
        }
        for n in range(500)
    ]
    return {"name": longest_name(0), "blocks": 10_000, "fabrics": fabrics, "pieces": pieces}


def amount(cell):
    """Reads a cell such as "2 1/2 in"."""
    return sum(Fraction(part) for part in cell.split()[:-1])


def check_chart(design, text):
    """Follows the chart as a quilter would."""
    fabrics = {fabric["name"]: fabric for fabric in design["fabrics"]}
    pieces = {piece["label"]: piece for piece in design["pieces"]}
    bought, used, made = {}, Counter(), Counter()
    for row in csv.DictReader(io.StringIO(text, newline="")):
        name = row["Fabric"]
        if row["Buy"]:
            bought[name] = amount(row["Buy"])
            continue
        if row["Strips to cut"]:
            copies, length = int(row["Strips to cut"]), amount(row["Strip length"])
            room = fabrics[name]["usable_width"]
            used[name] += copies * length

        piece, count = pieces[row["Piece"]], int(row["Cuts per strip"])
        across, along = amount(row["Across"]), amount(row["Along"])
        size = (piece["width"] + 0.5, piece["height"] + 0.5)
        if row["Rotated"] == "yes":
            assert not fabrics[name]["is_directional"]
            size = size[::-1]
        room -= across * count
        assert piece["fabric"] == name and (across, along) == size and along <= length and room >= 0
        made[row["Piece"]] += copies * count

    assert made == {label: each["per_block"] * design["blocks"] for label, each in pieces.items()}
    assert bought == {name: Fraction(math.ceil(used[name] / 36 * 8), 8) for name in fabrics}


def try_design(design):
    path = f"/designs/{json.loads(expect(201, 'POST', '/designs', design))['id']}"
    design["pieces"].reverse()
    expect(200, "PUT", path, {"version": 1, "design": design})
    assert len(json.loads(expect(200, "GET", path))["design"]["pieces"]) == 500
    expect(200, "GET", f"{path}/yardage")
    check_chart(design, expect(200, "GET", f"{path}/chart.csv"))
    expect(200, "GET", f"{path}/chart.csv?fabric={urllib.parse.quote(longest_name(0), safe='')}")
    expect(204, "DELETE", path)


def try_limits():
    too_many = largest_design(1, False, 10)
    too_many["pieces"].append(too_many["pieces"][0])
    expect(400, "POST", "/designs", too_many)

    def save_empty(_):
        return call("POST", "/designs", {"name": "A", "blocks": 1, "fabrics": [], "pieces": []})[0]

    # The last places are raced for.
    assert Counter(map(save_empty, range(998))) == {201: 998}
    with ThreadPoolExecutor(4) as pool:
        assert Counter(pool.map(save_empty, range(4))) == {201: 2, 409: 2}


with open("server.log", "w") as log:
    server = subprocess.Popen([os.environ["PROGRAM"]], stdout=log, stderr=log)
try:
    wait_until_ready()
    login = {"name": "ann", "password": "ann sews at night"}
    token = json.loads(expect(201, "POST", "/join", login))["token"]
    try_design(largest_design(1, False, 999))
    try_design(largest_design(1, False, 20))
    try_design(largest_design(100, True, 300))
    try_limits()
finally:
    server.terminate()
    server.wait()
