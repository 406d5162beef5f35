"""A slow model, written from the rules alone, that sews a quilt and follows its chart as a quilter would."""
import csv
import io
import json
import math
import re
from collections import Counter
from fractions import Fraction

from service import expect


def number(text):
    return sum(Fraction(part) for part in text.split())


def amount(cell, unit):
    """Reads a cell such as "2 1/2 in"."""
    assert cell.endswith(f" {unit}"), cell
    return number(cell.removesuffix(unit))


def cut_size(piece, seam):
    slanted_seams = {"half_square_triangle": 1, "quarter_square_triangle": 2}.get(piece["shape"], 0)
    added = 2 * seam + math.ceil(slanted_seams * seam * math.sqrt(2) * 8) / 8
    return piece["width"] + added, piece.get("height", piece["width"]) + added


# The shape that each last step makes, and how many of them a quilter can use.
LAST_STEPS = {
    "cut on one diagonal": ("half_square_triangle", 2),
    "cut on both diagonals": ("quarter_square_triangle", 4),
    "cut on one diagonal and keep the half that points the right way": ("half_square_triangle", 1),
    "cut on both diagonals and keep the quarter that points the right way": ("quarter_square_triangle", 1),
}


def sew_until(length, usable_width, loss):
    """Joins on one strip at a time, and returns how many it took."""
    count, so_far = 1, usable_width
    while so_far < length:
        count, so_far = count + 1, so_far + usable_width - loss
    return count


def sew_quilt(design):
    """Builds the quilt outward. Returns its finished size, the lengths that are cut in one piece, and
    what the chart has to say of each thing that's joined."""
    quilt, unjoined, joined = design.get("quilt"), [], {}
    if not quilt:
        return None, unjoined, joined
    fabrics = {fabric["name"]: fabric for fabric in design["fabrics"]}
    width, height, seams = quilt["width"], quilt["height"], 2 * design.get("seam_allowance", 1 / 4)

    def strips(part, length, loss, along, how, lengths=(), rotated="no"):
        count = sew_until(length, fabrics[part["fabric"]]["usable_width"], loss)
        return part["fabric"], count, along, rotated, how if count > 1 else None, list(lengths)

    for n, border in enumerate(quilt.get("borders", []), 1):
        lengths = [height + seams, width + 2 * border["width"] + seams]
        is_directional = fabrics[border["fabric"]]["is_directional"]
        pair = {**border, "shape": "rectangle", "field": f"quilt.borders[{n - 1}]", "rotated": "no"}
        if is_directional or border.get("is_seamless"):
            unjoined.append({**pair, "label": f"border {n} sides", "height": height})
            del lengths[0]
        if border.get("is_seamless"):
            pair.update(width=width + 2 * border["width"], height=border["width"])
            unjoined.append({**pair, "label": f"border {n} top and bottom", "rotated": "no" if is_directional else "yes"})
        else:
            how = "end to end with straight"
            joined[f"border {n}"] = strips(border, 2 * sum(lengths), seams, border["width"] + seams, how, lengths)
        width, height = width + 2 * border["width"], height + 2 * border["width"]

    if binding := quilt.get("binding"):
        along = binding.get("strip_width", 2.5)
        joined["binding"] = strips(binding, 2 * (width + height) + 10, along, along, "end to end with diagonal")

    if backing := quilt.get("backing"):
        wide, high = (side + 2 * backing.get("overhang", 4) + seams for side in (width, height))
        ways = [strips(backing, wide, seams, high, "side by side with straight")]
        if not fabrics[backing["fabric"]]["is_directional"]:
            ways.append(strips(backing, high, seams, wide, "side by side with straight", rotated="yes"))
        joined["backing"] = min(ways, key=lambda way: way[1] * way[2])
    return {"width": width, "height": height}, unjoined, joined


def field_at_fault(design):
    """Finds the first border with an unjoined length that's too wide for its fabric, the way it has to lie."""
    usable_widths = {fabric["name"]: fabric["usable_width"] for fabric in design["fabrics"]}
    for pair in sew_quilt(design)[1]:
        across = cut_size(pair, design["seam_allowance"])[pair["rotated"] == "yes"]
        if across > usable_widths[pair["fabric"]]:
            return pair["field"] + (".width" if pair["label"].endswith("sides") else ".is_seamless")
    return None


def read_joining(text):
    """Returns how a "Then" says to join the strips, and the lengths that it says to cut two of."""
    pattern = r"(?:join (.+) seams(?:, then |$))?(?:cut two lengths of (.+? in)(?: and two of (.+ in))?)?"
    how, *lengths = re.fullmatch(pattern, text).groups()
    return how, [amount(length, "in") for length in lengths if length]


def follow_chart(design, text, increment):
    """Follows the chart as a quilter would, and returns the yards bought of each fabric."""
    fabrics = {fabric["name"]: fabric for fabric in design["fabrics"]}
    _, unjoined, to_join = sew_quilt(design)
    pieces = {piece["label"]: piece for piece in design["pieces"] + unjoined}
    bought, used, made, per_cut = {}, Counter(), Counter(), {}
    for row in csv.DictReader(io.StringIO(text, newline="")):
        name = row["Fabric"]
        if row["Buy"]:
            assert name not in bought
            bought[name] = amount(row["Buy"], "yd")
            continue
        if row["Strips to cut"]:
            copies, length = int(row["Strips to cut"]), amount(row["Strip length"], "in")
            room = fabrics[name]["usable_width"]
            used[name] += copies * length

        label, count = row["Piece"], int(row["Cuts per strip"])
        across, along = amount(row["Across"], "in"), amount(row["Along"], "in")
        if label in to_join:
            assert (count, across, along) == (1, room, length) and row["Strips to cut"], row
            assert (name, copies, along, row["Rotated"], *read_joining(row["Then"])) == to_join.pop(label), row
            room = 0
            continue

        piece, is_directional = pieces[label], fabrics[name]["is_directional"]
        size = cut_size(piece, design.get("seam_allowance", 1 / 4))
        assert piece not in unjoined or row["Rotated"] == piece["rotated"], row
        if row["Rotated"] != "no":
            assert row["Rotated"] == "yes" and not is_directional
            size = size[::-1]
        room -= across * count
        assert piece["fabric"] == name and (across, along) == size and along <= length and room >= 0

        if row["Then"]:
            shape, per_cut[label] = LAST_STEPS[row["Then"]]
            assert shape == piece["shape"] and (per_cut[label] == 1) == is_directional
        else:
            assert piece["shape"] in ("square", "rectangle")
            per_cut[label] = 1
        made[label] += copies * count * per_cut[label]

    assert not to_join
    for label, piece in pieces.items():
        spare = made[label] - (2 if piece in unjoined else piece["per_block"] * design["blocks"])
        assert 0 <= spare < per_cut[label], (piece, spare)
    assert bought == {name: math.ceil(Fraction(used[name], 36) / increment) * increment for name in fabrics}
    return bought


def check_quote(quilter, design, path, increment=Fraction(1, 8)):
    """Checks the chart and the yardage of the design that's saved at `path`."""
    bought = follow_chart(design, expect(200, quilter, "GET", f"{path}/chart.csv?increment={increment}"), increment)
    quote = json.loads(expect(200, quilter, "GET", f"{path}/yardage?increment={increment}"))
    assert {each["fabric"]: number(each["yards"]) for each in quote["fabrics"]} == bought
    size = {side: number(text) for side, text in quote["quilt"].items()} if "quilt" in quote else None
    assert size == sew_quilt(design)[0]
