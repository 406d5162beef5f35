#!/usr/bin/env python3
"""Sends the largest designs through the built program, and checks their charts against the model."""
import json
import random
import urllib.parse

from chart_model import check_quote
from service import PORTS, expect, join, running, save


def longest_name(number):
    return f'n{number} "a/b",\n'.ljust(100, "🧵")


def largest_design(fabric_count, is_directional, widest):
    rng = random.Random(1)
    fabrics = [
        {"name": longest_name(n), "usable_width": 1000, "is_directional": is_directional}
        for n in range(fabric_count)
    ]
    pieces = [
        {
            "label": longest_name(n),
            "fabric": longest_name(n % fabric_count),
            "shape": "rectangle",
            "width": rng.randint(1, widest * 8) / 8,
            "height": rng.randint(1, widest * 8) / 8,
            "per_block": rng.randint(1, 10_000),
        }
        for n in range(500)
    ]
    return {"name": longest_name(0), "blocks": 10_000, "fabrics": fabrics, "pieces": pieces}


def longest_design():
    """Needs the most fabric that a design can, since each of its pieces takes a whole strip."""
    design = largest_design(1, True, 1)
    for piece in design["pieces"]:
        piece.update(width=976, height=1000, per_block=10_000)
    return {**design, "seam_allowance": 12}


def with_largest_quilt(design, is_seamless=False):
    """Has ten borders, and finishes at 1,000 inches each way."""
    names = [fabric["name"] for fabric in design["fabrics"]]
    quilt = {
        "width": 1,
        "height": 1,
        "borders": [
            {"fabric": names[n % len(names)], "width": 495 if n == 9 else 1 / 2, "is_seamless": is_seamless}
            for n in range(10)
        ],
        "binding": {"fabric": names[0], "strip_width": 1000 - 1 / 8},
        "backing": {"fabric": names[-1], "overhang": 12},
    }
    return {**design, "quilt": quilt}


def most_joins():
    """Each strip that's joined on adds only an eighth of an inch."""
    fabrics = [{"name": "A", "usable_width": 24 + 1 / 8, "is_directional": False}]
    design = with_largest_quilt({"name": "A", "blocks": 1, "seam_allowance": 12, "fabrics": fabrics, "pieces": []})
    design["quilt"]["binding"]["strip_width"] = 24
    return design


def try_design(quilter, design):
    path = save(quilter, design)
    design["pieces"].reverse()
    expect(200, quilter, "PUT", path, {"version": 1, "design": design})
    assert len(json.loads(expect(200, quilter, "GET", path))["design"]["pieces"]) == 500
    check_quote(quilter, design, path)
    expect(200, quilter, "GET", f"{path}/chart.csv?fabric={urllib.parse.quote(longest_name(0), safe='')}")
    expect(204, quilter, "DELETE", path)


def try_too_many_pieces(quilter):
    design = largest_design(1, False, 10)
    design["pieces"].append(design["pieces"][0])
    expect(400, quilter, "POST", "/designs", design)


with running(PORTS[:1]):
    ann = join("ann")
    try_design(ann, largest_design(1, False, 999))
    try_design(ann, largest_design(1, False, 20))
    try_design(ann, largest_design(100, True, 300))
    try_design(ann, longest_design())
    try_design(ann, with_largest_quilt(largest_design(1, False, 999)))
    try_design(ann, with_largest_quilt(largest_design(100, True, 300)))
    try_design(ann, with_largest_quilt(longest_design()))
    try_design(ann, with_largest_quilt(largest_design(1, False, 999), is_seamless=True))
    try_design(ann, with_largest_quilt(largest_design(100, False, 300), is_seamless=True))
    # These have eight pieces to a fabric, which is the most that are tried every way round.
    try_design(ann, largest_design(63, False, 300))
    try_design(ann, with_largest_quilt(largest_design(63, False, 100), is_seamless=True))
    try_too_many_pieces(ann)
    check_quote(ann, most_joins(), save(ann, most_joins()))
