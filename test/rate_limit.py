#!/usr/bin/env python3
"""Makes changes without end. A change's key is kept for a day, even if its design isn't, so only the
rate limit keeps one quilter from filling the database."""
import json
import time
from collections import Counter

from service import PORTS, empty_design, expect, join, running


def add(quilter, n):
    return quilter("POST", "/designs", empty_design(), key=f"add {n}")[0]


def revise(quilter, n, version=1):
    edited = {"version": version, "design": empty_design()}
    return quilter("PUT", f"/designs/{n}", edited, key=f"revise {n} {version}")[0]


def delete(quilter, n):
    return quilter("DELETE", f"/designs/{n}", key=f"delete {n}")[0]


with running(PORTS[:1]):
    ann = join("ann")
    began = time.monotonic()

    # A quilter can bring in a full library, revise all of it and clear it out, without a pause.
    for change, status in [(add, 201), (revise, 200), (delete, 204)]:
        assert Counter(change(ann, n) for n in range(1, 1001)) == {status: 1000}

    assert add(ann, 1001) == 201
    version = 1
    while (status := revise(ann, 1001, version)) == 200:
        assert 3001 + version <= 5000 + (time.monotonic() - began), "one quilter can fill the database"
        version += 1
    assert status == 429

    # They can still read at the fabric counter, and nobody else is held up.
    assert json.loads(expect(200, ann, "GET", "/designs/1001"))["version"] == version
    assert add(join("bo"), 1) == 201
