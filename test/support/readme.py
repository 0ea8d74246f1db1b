"""Reads README.md, for the tests that run its commands."""
import os
import re

# Matches each indented block.
COMMANDS = re.compile(r"(?:^    .*\n)+", re.MULTILINE)


def section(title):
    path = os.path.join(os.path.dirname(__file__), "..", "..", "README.md")
    with open(path, encoding="utf-8") as readme:
        return readme.read().split(f"## {title}\n")[1].split("\n## ")[0]
