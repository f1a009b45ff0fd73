"""Reads README.md's instructions, so that the tests do just what a reader would."""
import os
import re

with open(os.path.join(os.path.dirname(__file__), "..", "..", "README.md")) as file:
    TEXT = file.read()


def starts():
    """Returns the variables that each command to start the server sets, in the order given."""
    commands = [line for line in TEXT.splitlines() if line.startswith("    ") and "tmp/main" in line]
    return [dict(word.split("=") for word in command.partition("tmp/main")[0].split())
            for command in commands]


def memory_settings():
    """Returns each value that it gives for STET_MEMORY."""
    return re.findall(r"STET_MEMORY=(\w+)", TEXT)
