#!/usr/bin/env python3
"""Backs up and restores the database with the very commands that README.md gives."""
import os
import re
import subprocess
from pathlib import Path

from service import PORTS, running, session_id, sign_in

README = (Path(__file__).resolve().parent.parent / "README.md").read_text()
DESIGN = {
    "name": "Rails",
    "blocks": 9,
    "fabrics": [{"name": "red", "usable_width": 40, "is_directional": False}],
    "pieces": [{"label": "rail", "fabric": "red", "shape": "rectangle", "width": 2, "height": 6, "per_block": 3}],
    "quilt": {"width": 18, "height": 18, "binding": {"fabric": "red"}},
}


def follow(heading):
    """Runs the commands under one of README.md's headings."""
    section = re.search(rf"^#+ {heading}\n(.*?)^#", README, re.MULTILINE | re.DOTALL)
    assert section, f"README.md has no steps for {heading.lower()}"
    commands = [line for line in section[1].splitlines() if line.startswith("    ")]
    subprocess.run(["sh", "-e", "-c", "\n".join(commands)], check=True)


def restore():
    # A script may not create a database, so it empties its own.
    subprocess.run(["psql", "-X", "-c", "drop owned by current_user", os.environ["DATABASE_URL"]], check=True)
    follow("Restoring")


def statuses(devices):
    return [device("GET", "/designs")[0] for device in devices]


def try_lost_phone():
    with running(PORTS[:1]):
        laptop, phone = sign_in(PORTS[0], "/join"), sign_in(PORTS[0], "/login")
        assert laptop("POST", "/designs", DESIGN)[0] == 201
        saved = laptop("GET", "/designs/1")
        follow("Backing up")
        assert laptop("DELETE", f"/sessions/{session_id(phone)}")[0] == 204

    restore()
    with running(PORTS[:1]):
        assert statuses([laptop, phone]) == [401, 401]
        assert sign_in(PORTS[0], "/login")("GET", "/designs/1") == saved


try_lost_phone()
