#!/usr/bin/env python3
"""Starts the server as README.md says. Each start that it gives after the first has to find the
saved claims, or else refuse to run and create nothing."""
import glob
import os

from support import readme
from support.harness import Game, Staff, server, start
from support.samples import fact

first_start, *later_starts = readme.starts()
assert later_starts, "README.md doesn't say how to start the server again"


def expect_refusal(settings):
    files = sorted(glob.glob("**", recursive=True))
    process = start(**settings)
    try:
        assert process.stdout.readline() == b"", f"it started with no data, given {settings}"
        assert process.wait() == 2, (settings, process.returncode)
    finally:
        process.kill()
    assert sorted(glob.glob("**", recursive=True)) == files, settings


with server(**first_start | {"DATA": "saved"}) as process:
    game = Game()
    game.record([fact("bo", "level", 8)])
    Staff().post("clean")
    claim = game.collect("bo", "clean")
    process.terminate()
    assert process.wait() == 0

os.mkdir("empty")
os.symlink("unmounted", "link")
for later_start in later_starts:
    for folder in ["svaed", "empty", "no/such/folder", "link", ".", "saved/store", "saved ", ""]:
        expect_refusal(later_start | {"DATA": folder})
    expect_refusal({name: value for name, value in later_start.items() if name != "DATA"})

    with server(**later_start | {"DATA": "saved"}):
        mailbox = Game().login("bo")
        assert {"reply": "claim"} | mailbox["unconfirmed"] == claim, mailbox
