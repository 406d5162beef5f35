"""Reads README.md, for the scripts that run its commands."""
import re
from pathlib import Path

README = (Path(__file__).resolve().parent.parent / "README.md").read_text()


def section(heading):
    found = re.search(rf"^#+ {heading}\n(.*?)^#", README, re.MULTILINE | re.DOTALL)
    assert found, f"README.md has no section called {heading}"
    return found[1]
