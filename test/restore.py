#!/usr/bin/env python3
"""Backs up and restores the database with the very commands that README.md gives."""
import os
import subprocess

from readme import section
from service import LOGIN, PORTS, call, running, session_id, sign_in

DESIGN = {
    "name": "Rails",
    "blocks": 9,
    "fabrics": [{"name": "red", "usable_width": 40, "is_directional": False}],
    "pieces": [{"label": "rail", "fabric": "red", "shape": "rectangle", "width": 2, "height": 6, "per_block": 3}],
    "quilt": {"width": 18, "height": 18, "binding": {"fabric": "red"}},
}


def follow(heading):
    """Runs the commands under one of README.md's headings."""
    commands = [line for line in section(heading).splitlines() if line.startswith("    ")]
    assert commands, f"README.md has no steps for {heading.lower()}"
    subprocess.run(["sh", "-e", "-c", "\n".join(commands)], check=True)


def restore():
    # A script may not create a database, so it empties its own.
    subprocess.run(["psql", "-X", "-c", "drop owned by current_user", os.environ["DATABASE_URL"]], check=True)
    follow("Restoring")


def statuses(devices):
    return [device("GET", "/designs")[0] for device in devices]


def try_lost_phone():
    with running(PORTS[:1]):
        laptop, phone = sign_in(PORTS[0], "/join"), sign_in(PORTS[0], "/login")
        assert laptop("POST", "/designs", DESIGN)[0] == 201
        saved = laptop("GET", "/designs/1")
        follow("Backing up")
        assert laptop("DELETE", f"/sessions/{session_id(phone)}")[0] == 204

    restore()
    with running(PORTS[:1]):
        assert statuses([laptop, phone]) == [401, 401]
        assert sign_in(PORTS[0], "/login")("GET", "/designs/1") == saved


NEW_PASSWORD = "sews at dawn now"

# What can become of a phone's sign-in after the backup.
FATES = {
    "stays": lambda login, laptop, phone: phone("GET", "/designs"),
    "leaves": lambda login, laptop, phone: phone("POST", "/logout"),
    "ended": lambda login, laptop, phone: laptop("DELETE", f"/sessions/{session_id(phone)}"),
    "everywhere": lambda login, laptop, phone: call(PORTS[0], None, "POST", "/logout-everywhere", login),
    "password": lambda login, laptop, phone: laptop(
        "POST", "/password", {"old_password": login["password"], "new_password": NEW_PASSWORD}
    ),
}


def try_every_device():
    """No device that was ever signed in gets in after a restore, on any copy. The second time round,
    the backup is of a database that was itself restored."""
    logins, devices = {name: {**LOGIN, "name": name} for name in FATES}, []
    for path in ["/join", "/login"]:
        with running(PORTS):
            pairs = {
                name: (sign_in(PORTS[0], path, login), sign_in(PORTS[1], "/login", login))
                for name, login in logins.items()
            }
            follow("Backing up")
            for name, fate in FATES.items():
                devices += [*pairs[name], sign_in(PORTS[1], "/login", logins[name])]
                assert fate(logins[name], *pairs[name])[0] == (200 if name in ("stays", "password") else 204)

        restore()
        with running(PORTS):
            assert statuses(devices) == len(devices) * [401], statuses(devices)

            # Passwords are those of the backup.
            assert call(PORTS[0], None, "POST", "/login", {"name": "password", "password": NEW_PASSWORD})[0] == 401
            returned = [sign_in(PORTS[0], "/login", login) for login in logins.values()]

        # Only the first start signs anyone out.
        with running(PORTS):
            assert statuses(returned) == len(returned) * [200]
            assert statuses(devices) == len(devices) * [401]
        devices += returned


try_lost_phone()
try_every_device()
