#!/usr/bin/env python3
"""Serves a full history with the longest names, in the memory that README.md says is enough."""
import os
import sys

sys.path.insert(0, os.path.join(os.path.dirname(__file__), "support"))
import readme
from harness import GAME_TOKEN, STAFF_TOKEN, Client, server

DATE, FACTS = "2026-06-01T00:00:00Z", 100_000
INVENTORY = {"free_slots": 1, "stacks": {"potion": {"stack_size": 10}}}


def name(value):
    return str(value).rjust(64, "0")


# With no setting to go by, a reader would take 64 MB to be plenty for a login of 8.
[memory] = readme.memory_settings() or ["64M"]

with server(STET_MEMORY=memory):
    staff, game = Client(STAFF_TOKEN), Client(GAME_TOKEN)
    staff.do("post", id="gift", subject="s", items={"potion": 25}, as_of=DATE, conditions=[])
    player = name("ann")
    for first in range(0, FACTS, 1_000):
        game.do("record", facts=[{"player": player, "stat": name("xp"), "value": value, "at": DATE}
                                 for value in range(first, first + 1_000)])

    assert [mail["id"] for mail in game.call("login", player=player)["mail"]] == ["gift"]
    claim = game.call("collect", player=player, mailing="gift", inventory=INVENTORY)
    assert claim["items"] == {"potion": 10}, claim
