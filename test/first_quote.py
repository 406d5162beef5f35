#!/usr/bin/env python3
"""Runs README.md's first example, and checks that it prints what the page shows."""
import re
import subprocess

from readme import section
from service import PORTS, running


def blocks(language):
    return re.findall(rf"^```{language}\n(.*?)^```", section("Your first quote"), re.MULTILINE | re.DOTALL)


# A reply needn't end its line, so each command is followed by an echo.
script = "echo\n".join(blocks("sh")).replace("127.0.0.1:8080", f"127.0.0.1:{PORTS[0]}")
with running(PORTS[:1]):
    printed = subprocess.run(["sh", "-e", "-c", script], check=True, stdout=subprocess.PIPE).stdout.decode()

# A chart begins with a byte order mark, which a terminal doesn't show.
lines = [line for line in printed.replace("\ufeff", "").splitlines() if line]
assert lines and lines == "".join(blocks("text")).splitlines(), printed
