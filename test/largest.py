#!/usr/bin/env python3
"""Sends the largest designs and some everyday ones through the built program, and checks its charts
and its yardage against the spec."""
import csv
import io
import json
import math
import random
import re
import urllib.parse
from collections import Counter
from fractions import Fraction

from service import PORTS, expect, join, running, save


def longest_name(number):
    return f'n{number} "a/b",\n'.ljust(100, "🧵")


def largest_design(fabric_count, is_directional, widest):
    rng = random.Random(1)
    fabrics = [
        {"name": longest_name(n), "usable_width": 1000, "is_directional": is_directional}
        for n in range(fabric_count)
    ]
    pieces = [
        {
            "label": longest_name(n),
            "fabric": longest_name(n % fabric_count),
            "shape": "rectangle",
            "width": rng.randint(1, widest * 8) / 8,
            "height": rng.randint(1, widest * 8) / 8,
            "per_block": rng.randint(1, 10_000),
        }
        for n in range(500)
    ]
    return {"name": longest_name(0), "blocks": 10_000, "fabrics": fabrics, "pieces": pieces}


def longest_design():
    """Needs the most fabric that a design can, since each of its pieces takes a whole strip."""
    design = largest_design(1, True, 1)
    for piece in design["pieces"]:
        piece.update(width=976, height=1000, per_block=10_000)
    return {**design, "seam_allowance": 12}


def everyday_design(rng, seam):
    """Has every shape in both a plain fabric and a one-way print."""
    fabrics = [
        {"name": name, "usable_width": rng.randint(36 * 8, 60 * 8) / 8, "is_directional": name == "stripe"}
        for name in ["plain", "stripe", "unused"]
    ]
    pieces = []
    for shape in 2 * ["square", "rectangle", "half_square_triangle", "quarter_square_triangle"]:
        for fabric in ["plain", "stripe"]:
            piece = {"label": f"piece {len(pieces)}", "fabric": fabric, "shape": shape}
            piece.update(width=rng.randint(1, 96) / 8, per_block=rng.randint(1, 9))
            if shape == "rectangle":
                piece["height"] = rng.randint(1, 90 * 8) / 8
            pieces.append(piece)
    rng.shuffle(pieces)
    blocks = rng.randint(1, 50)
    return {"name": "A", "blocks": blocks, "seam_allowance": seam, "fabrics": fabrics, "pieces": pieces}


def with_largest_quilt(design):
    """Has ten borders, and finishes at 1,000 inches each way."""
    names = [fabric["name"] for fabric in design["fabrics"]]
    quilt = {
        "width": 1,
        "height": 1,
        "borders": [{"fabric": names[n % len(names)], "width": 495 if n == 9 else 1 / 2} for n in range(10)],
        "binding": {"fabric": names[0], "strip_width": 1000 - 1 / 8},
        "backing": {"fabric": names[-1], "overhang": 12},
    }
    return {**design, "quilt": quilt}


def most_joins():
    """Each strip that's joined on adds only an eighth of an inch."""
    fabrics = [{"name": "A", "usable_width": 24 + 1 / 8, "is_directional": False}]
    design = with_largest_quilt({"name": "A", "blocks": 1, "seam_allowance": 12, "fabrics": fabrics, "pieces": []})
    design["quilt"]["binding"]["strip_width"] = 24
    return design


def with_everyday_quilt(rng, design):
    def part(**lengths):
        """Each length is up to that many inches, or is left out."""
        drawn = {name: rng.randint(1, most * 8) / 8 for name, most in lengths.items() if most}
        return {"fabric": rng.choice(["plain", "stripe"]), **drawn}

    most = rng.choice([5, 60, 120])
    quilt = {"width": rng.randint(1, most * 8) / 8, "height": rng.randint(1, most * 8) / 8}
    quilt["borders"] = [part(width=8) for _ in range(rng.randint(0, 4))]
    if rng.random() < 0.8:
        quilt["binding"] = part(strip_width=rng.choice([None, 30]))
    if rng.random() < 0.8:
        quilt["backing"] = part(overhang=rng.choice([None, 12]))
    return {**design, "quilt": quilt}


def with_seamless_borders(design, is_seamless=lambda: True):
    borders = [{**border, "is_seamless": is_seamless()} for border in design["quilt"]["borders"]]
    return {**design, "quilt": {**design["quilt"], "borders": borders}}


def number(text):
    return sum(Fraction(part) for part in text.split())


def amount(cell, unit):
    """Reads a cell such as "2 1/2 in"."""
    assert cell.endswith(f" {unit}"), cell
    return number(cell.removesuffix(unit))


def cut_size(piece, seam):
    slanted_seams = {"half_square_triangle": 1, "quarter_square_triangle": 2}.get(piece["shape"], 0)
    added = 2 * seam + math.ceil(slanted_seams * seam * math.sqrt(2) * 8) / 8
    return piece["width"] + added, piece.get("height", piece["width"]) + added


# The shape that each last step makes, and how many of them a quilter can use.
LAST_STEPS = {
    "cut on one diagonal": ("half_square_triangle", 2),
    "cut on both diagonals": ("quarter_square_triangle", 4),
    "cut on one diagonal and keep the half that points the right way": ("half_square_triangle", 1),
    "cut on both diagonals and keep the quarter that points the right way": ("quarter_square_triangle", 1),
}


def sew_until(length, usable_width, loss):
    """Joins on one strip at a time, and returns how many it took."""
    count, so_far = 1, usable_width
    while so_far < length:
        count, so_far = count + 1, so_far + usable_width - loss
    return count


def sew_quilt(design):
    """Builds the quilt outward. Returns its finished size, the lengths that are cut whole, and what the
    chart has to say of each thing that's joined."""
    quilt, whole, joined = design.get("quilt"), [], {}
    if not quilt:
        return None, whole, joined
    fabrics = {fabric["name"]: fabric for fabric in design["fabrics"]}
    width, height, seams = quilt["width"], quilt["height"], 2 * design.get("seam_allowance", 1 / 4)

    def strips(part, length, loss, along, how, lengths=(), rotated="no"):
        count = sew_until(length, fabrics[part["fabric"]]["usable_width"], loss)
        return part["fabric"], count, along, rotated, how if count > 1 else None, list(lengths)

    for n, border in enumerate(quilt.get("borders", []), 1):
        lengths = [height + seams, width + 2 * border["width"] + seams]
        is_directional = fabrics[border["fabric"]]["is_directional"]
        pair = {**border, "shape": "rectangle", "field": f"quilt.borders[{n - 1}]", "rotated": "no"}
        if is_directional or border.get("is_seamless"):
            whole.append({**pair, "label": f"border {n} sides", "height": height})
            del lengths[0]
        if border.get("is_seamless"):
            pair.update(width=width + 2 * border["width"], height=border["width"])
            whole.append({**pair, "label": f"border {n} top and bottom", "rotated": "no" if is_directional else "yes"})
        else:
            how = "end to end with straight"
            joined[f"border {n}"] = strips(border, 2 * sum(lengths), seams, border["width"] + seams, how, lengths)
        width, height = width + 2 * border["width"], height + 2 * border["width"]

    if binding := quilt.get("binding"):
        along = binding.get("strip_width", 2.5)
        joined["binding"] = strips(binding, 2 * (width + height) + 10, along, along, "end to end with diagonal")

    if backing := quilt.get("backing"):
        wide, high = (side + 2 * backing.get("overhang", 4) + seams for side in (width, height))
        ways = [strips(backing, wide, seams, high, "side by side with straight")]
        if not fabrics[backing["fabric"]]["is_directional"]:
            ways.append(strips(backing, high, seams, wide, "side by side with straight", rotated="yes"))
        joined["backing"] = min(ways, key=lambda way: way[1] * way[2])
    return {"width": width, "height": height}, whole, joined


def field_at_fault(design):
    """Finds the first border with a whole length that's too wide for its fabric, the way it has to lie."""
    usable_widths = {fabric["name"]: fabric["usable_width"] for fabric in design["fabrics"]}
    for pair in sew_quilt(design)[1]:
        across = cut_size(pair, design["seam_allowance"])[pair["rotated"] == "yes"]
        if across > usable_widths[pair["fabric"]]:
            return pair["field"] + (".width" if pair["label"].endswith("sides") else ".is_seamless")
    return None


def read_joining(text):
    """Returns how a "Then" says to join the strips, and the lengths that it says to cut two of."""
    pattern = r"(?:join (.+) seams(?:, then |$))?(?:cut two lengths of (.+? in)(?: and two of (.+ in))?)?"
    how, *lengths = re.fullmatch(pattern, text).groups()
    return how, [amount(length, "in") for length in lengths if length]


def follow_chart(design, text, increment):
    """Follows the chart as a quilter would, and returns the yards bought of each fabric."""
    fabrics = {fabric["name"]: fabric for fabric in design["fabrics"]}
    _, whole, to_join = sew_quilt(design)
    pieces = {piece["label"]: piece for piece in design["pieces"] + whole}
    bought, used, made, per_cut = {}, Counter(), Counter(), {}
    for row in csv.DictReader(io.StringIO(text, newline="")):
        name = row["Fabric"]
        if row["Buy"]:
            assert name not in bought
            bought[name] = amount(row["Buy"], "yd")
            continue
        if row["Strips to cut"]:
            copies, length = int(row["Strips to cut"]), amount(row["Strip length"], "in")
            room = fabrics[name]["usable_width"]
            used[name] += copies * length

        label, count = row["Piece"], int(row["Cuts per strip"])
        across, along = amount(row["Across"], "in"), amount(row["Along"], "in")
        if label in to_join:
            assert (count, across, along) == (1, room, length) and row["Strips to cut"], row
            assert (name, copies, along, row["Rotated"], *read_joining(row["Then"])) == to_join.pop(label), row
            room = 0
            continue

        piece, is_directional = pieces[label], fabrics[name]["is_directional"]
        size = cut_size(piece, design.get("seam_allowance", 1 / 4))
        assert piece not in whole or row["Rotated"] == piece["rotated"], row
        if row["Rotated"] != "no":
            assert row["Rotated"] == "yes" and not is_directional
            size = size[::-1]
        room -= across * count
        assert piece["fabric"] == name and (across, along) == size and along <= length and room >= 0

        if row["Then"]:
            shape, per_cut[label] = LAST_STEPS[row["Then"]]
            assert shape == piece["shape"] and (per_cut[label] == 1) == is_directional
        else:
            assert piece["shape"] in ("square", "rectangle")
            per_cut[label] = 1
        made[label] += copies * count * per_cut[label]

    assert not to_join
    for label, piece in pieces.items():
        spare = made[label] - (2 if piece in whole else piece["per_block"] * design["blocks"])
        assert 0 <= spare < per_cut[label], (piece, spare)
    assert bought == {name: math.ceil(Fraction(used[name], 36) / increment) * increment for name in fabrics}
    return bought


def check_quote(quilter, design, path, increment):
    bought = follow_chart(design, expect(200, quilter, "GET", f"{path}/chart.csv?increment={increment}"), increment)
    quote = json.loads(expect(200, quilter, "GET", f"{path}/yardage?increment={increment}"))
    assert {each["fabric"]: number(each["yards"]) for each in quote["fabrics"]} == bought
    size = {side: number(text) for side, text in quote["quilt"].items()} if "quilt" in quote else None
    assert size == sew_quilt(design)[0]


def try_everyday_designs(quilter):
    rng = random.Random(2)
    for seam in [0, 1 / 8, 1 / 4, 3 / 8, 1 / 2, 5 / 8, 1, 2]:
        for increment in map(Fraction, ["1/8", "1/3", "1"]):
            design = everyday_design(rng, seam)
            path = save(quilter, design)
            check_quote(quilter, design, path, increment)
            expect(204, quilter, "DELETE", path)


def try_whole_quilts(quilter):
    rng = random.Random(3)
    seams = 20 * [0, 1 / 8, 1 / 4, 5 / 8, 2]
    for design in [most_joins()] + [with_everyday_quilt(rng, everyday_design(rng, seam)) for seam in seams]:
        path = save(quilter, design)
        check_quote(quilter, design, path, Fraction(1, 8))
        expect(204, quilter, "DELETE", path)


def try_seamless_borders(quilter):
    rng, seen = random.Random(4), Counter()
    for seam in 30 * [0, 1 / 8, 1 / 4, 5 / 8, 2]:
        design = with_everyday_quilt(rng, everyday_design(rng, seam))
        if rng.random() < 0.2:
            design["quilt"]["borders"].append({"fabric": "plain", "width": rng.randint(30 * 8, 60 * 8) / 8})
        design = with_seamless_borders(design, lambda: rng.random() < 0.6)
        if field := field_at_fault(design):
            assert json.loads(expect(400, quilter, "POST", "/designs", design))["field"] == field
            seen[field.split(".")[-1]] += 1
            continue
        path = save(quilter, design)
        check_quote(quilter, design, path, Fraction(1, 8))
        expect(204, quilter, "DELETE", path)
        seen.update(border["fabric"] for border in design["quilt"]["borders"] if border["is_seamless"])
    assert set(seen) == {"plain", "stripe", "width", "is_seamless"}, seen


def try_design(quilter, design):
    path = save(quilter, design)
    design["pieces"].reverse()
    expect(200, quilter, "PUT", path, {"version": 1, "design": design})
    assert len(json.loads(expect(200, quilter, "GET", path))["design"]["pieces"]) == 500
    check_quote(quilter, design, path, Fraction(1, 8))
    expect(200, quilter, "GET", f"{path}/chart.csv?fabric={urllib.parse.quote(longest_name(0), safe='')}")
    expect(204, quilter, "DELETE", path)


def try_too_many_pieces(quilter):
    design = largest_design(1, False, 10)
    design["pieces"].append(design["pieces"][0])
    expect(400, quilter, "POST", "/designs", design)


with running(PORTS[:1]):
    ann = join("ann")
    try_design(ann, largest_design(1, False, 999))
    try_design(ann, largest_design(1, False, 20))
    try_design(ann, largest_design(100, True, 300))
    try_design(ann, longest_design())
    try_design(ann, with_largest_quilt(largest_design(1, False, 999)))
    try_design(ann, with_largest_quilt(largest_design(100, True, 300)))
    try_design(ann, with_largest_quilt(longest_design()))
    try_design(ann, with_seamless_borders(with_largest_quilt(largest_design(1, False, 999))))
    try_design(ann, with_seamless_borders(with_largest_quilt(largest_design(100, False, 300))))
    # These have eight pieces to a fabric, which is the most that are tried every way round.
    try_design(ann, largest_design(63, False, 300))
    try_design(ann, with_seamless_borders(with_largest_quilt(largest_design(63, False, 100))))
    try_too_many_pieces(ann)
    try_everyday_designs(ann)
    try_whole_quilts(ann)
    try_seamless_borders(ann)
