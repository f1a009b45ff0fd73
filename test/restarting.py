#!/usr/bin/env python3
"""Starts the server as README.md says. Each start that it gives after the first has to find the
saved claims, or else refuse to run and create nothing."""
import glob
import os
import sys

sys.path.insert(0, os.path.join(os.path.dirname(__file__), "support"))
import readme
from harness import GAME_TOKEN, STAFF_TOKEN, Client, server, start

INVENTORY = {"free_slots": 1, "stacks": {"potion": {"stack_size": 10}}}
first_start, *later_starts = readme.starts()
assert later_starts, "README.md doesn't say how to start the server again"


def expect_refusal(settings):
    files = sorted(glob.glob("**", recursive=True))
    process = start(**settings)
    try:
        assert process.stdout.readline() == b"", f"it started with no data, given {settings}"
        assert process.wait() == 2, (settings, process.returncode)
    finally:
        process.kill()
    assert sorted(glob.glob("**", recursive=True)) == files, settings


with server(**first_start | {"DATA": "saved"}) as process:
    staff, game = Client(STAFF_TOKEN), Client(GAME_TOKEN)
    game.do("record", facts=[
        {"player": "bo", "stat": "level", "value": 8, "at": "2026-05-20T12:00:00Z"},
    ])
    staff.do("post", id="clean", subject="s", items={"potion": 25}, as_of="2026-06-01T00:00:00Z",
             conditions=[])
    claim = game.call("collect", player="bo", mailing="clean", inventory=INVENTORY)
    process.terminate()
    assert process.wait() == 0

os.mkdir("empty")
os.symlink("unmounted", "link")
for later_start in later_starts:
    for folder in ["svaed", "empty", "no/such/folder", "link", ".", "saved/store", "saved ", ""]:
        expect_refusal(later_start | {"DATA": folder})
    expect_refusal({name: value for name, value in later_start.items() if name != "DATA"})

    with server(**later_start | {"DATA": "saved"}):
        mailbox = Client(GAME_TOKEN).call("login", player="bo")
        assert {"reply": "claim"} | mailbox["unconfirmed"] == claim, mailbox
