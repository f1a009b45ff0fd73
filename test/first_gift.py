#!/usr/bin/env python3
"""Runs README.md's first example in bash, and compares what it prints with what README.md shows."""
import re
import subprocess

from support import readme
from support.harness import PORT, server

tokens = dict(re.findall(r"(\w+_TOKENS)=(\S+)", readme.code_after("## Sending a first gift")))
assert len(tokens) == 2, tokens
commands = readme.code_after("into another bash shell").replace("/9000", f"/{PORT}")

with server(**tokens | readme.starts()[0]):
    printed = subprocess.check_output(["bash", "-e"], input=commands, text=True, timeout=60)

shown = readme.code_after("It prints these replies")
assert re.sub(r'"id":"[0-9a-f]{32}"', '"id":"…"', printed) == shown, printed
