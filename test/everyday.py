#!/usr/bin/env python3
"""Draws everyday designs at random, and checks the built program's charts and refusals against the model."""
import json
import random
from collections import Counter
from fractions import Fraction

from chart_model import check_quote, field_at_fault
from service import PORTS, expect, join, running, save


def everyday_design(rng, seam):
    """Has every shape in both a plain fabric and a one-way print."""
    fabrics = [
        {"name": name, "usable_width": rng.randint(36 * 8, 60 * 8) / 8, "is_directional": name == "stripe"}
        for name in ["plain", "stripe", "unused"]
    ]
    pieces = []
    for shape in 2 * ["square", "rectangle", "half_square_triangle", "quarter_square_triangle"]:
        for fabric in ["plain", "stripe"]:
            piece = {"label": f"piece {len(pieces)}", "fabric": fabric, "shape": shape}
            piece.update(width=rng.randint(1, 96) / 8, per_block=rng.randint(1, 9))
            if shape == "rectangle":
                piece["height"] = rng.randint(1, 90 * 8) / 8
            pieces.append(piece)
    rng.shuffle(pieces)
    blocks = rng.randint(1, 50)
    return {"name": "A", "blocks": blocks, "seam_allowance": seam, "fabrics": fabrics, "pieces": pieces}


def with_everyday_quilt(rng, design):
    def part(**lengths):
        """Each length is up to that many inches, or is left out."""
        drawn = {name: rng.randint(1, most * 8) / 8 for name, most in lengths.items() if most}
        return {"fabric": rng.choice(["plain", "stripe"]), **drawn}

    most = rng.choice([5, 60, 120])
    quilt = {"width": rng.randint(1, most * 8) / 8, "height": rng.randint(1, most * 8) / 8}
    quilt["borders"] = [part(width=8) for _ in range(rng.randint(0, 4))]
    if rng.random() < 0.8:
        quilt["binding"] = part(strip_width=rng.choice([None, 30]))
    if rng.random() < 0.8:
        quilt["backing"] = part(overhang=rng.choice([None, 12]))
    return {**design, "quilt": quilt}


def try_design(quilter, design, increment=Fraction(1, 8)):
    path = save(quilter, design)
    check_quote(quilter, design, path, increment)
    expect(204, quilter, "DELETE", path)


def try_blocks(quilter):
    rng = random.Random(2)
    for seam in [0, 1 / 8, 1 / 4, 3 / 8, 1 / 2, 5 / 8, 1, 2]:
        for increment in map(Fraction, ["1/8", "1/3", "1"]):
            try_design(quilter, everyday_design(rng, seam), increment)


def try_quilts(quilter):
    rng = random.Random(3)
    for seam in 20 * [0, 1 / 8, 1 / 4, 5 / 8, 2]:
        try_design(quilter, with_everyday_quilt(rng, everyday_design(rng, seam)))


def try_seamless_borders(quilter):
    rng, seen = random.Random(4), Counter()
    for seam in 30 * [0, 1 / 8, 1 / 4, 5 / 8, 2]:
        design = with_everyday_quilt(rng, everyday_design(rng, seam))
        if rng.random() < 0.2:
            design["quilt"]["borders"].append({"fabric": "plain", "width": rng.randint(30 * 8, 60 * 8) / 8})
        for border in design["quilt"]["borders"]:
            border["is_seamless"] = rng.random() < 0.6
        if field := field_at_fault(design):
            assert json.loads(expect(400, quilter, "POST", "/designs", design))["field"] == field
            seen[field.split(".")[-1]] += 1
            continue
        try_design(quilter, design)
        seen.update(border["fabric"] for border in design["quilt"]["borders"] if border["is_seamless"])
    assert set(seen) == {"plain", "stripe", "width", "is_seamless"}, seen


with running(PORTS[:1]):
    ann = join("ann")
    try_blocks(ann)
    try_quilts(ann)
    try_seamless_borders(ann)
