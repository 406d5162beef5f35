#!/usr/bin/env python3
"""Saves as many designs as a quilter can keep, and pages through them."""
import json
import urllib.parse
from collections import Counter
from concurrent.futures import ThreadPoolExecutor

from service import PORTS, empty_design, expect, join, running


def add(quilter):
    return quilter("POST", "/designs", empty_design())[0]


def listed_ids(quilter):
    ids, query = [], ""
    while query is not None:
        page = json.loads(expect(200, quilter, "GET", f"/designs{query}"))
        ids += [each["id"] for each in page["items"]]
        query = f"?after={urllib.parse.quote(page['next'])}" if page.get("next") else None
    return ids


with running(PORTS[:1]):
    ann = join("ann")

    # The last places are raced for.
    assert Counter(map(add, 998 * [ann])) == {201: 998}
    with ThreadPoolExecutor(4) as pool:
        assert Counter(pool.map(add, 4 * [ann])) == {201: 2, 409: 2}

    # Pages list each design once, oldest first.
    ids = listed_ids(ann)
    assert len(ids) == 1000 and ids == sorted(set(ids))

    # Deleting one makes room for just one, and another quilter's room is their own.
    expect(204, ann, "DELETE", f"/designs/{ids[0]}")
    assert [add(ann), add(ann)] == [201, 409]
    assert add(join("bo")) == 201
