#!/usr/bin/env python3
"""Serves full histories of each shape, in the memory that README.md says is enough."""
import concurrent.futures
import os
import sys

sys.path.insert(0, os.path.join(os.path.dirname(__file__), "support"))
import readme
from harness import GAME_TOKEN, STAFF_TOKEN, Client, server

DATE, FACTS, MAILINGS = "2026-06-01T00:00:00Z", 100_000, 1_000


def name(value):
    return str(value).rjust(64, "0")


# Each player's stat for their nth fact. No history can be larger than the last.
STATS = {"bo": lambda n: "xp", name("ann"): lambda n: name("xp"), name("cy"): name}

ITEMS = {name(i): 10**12 for i in range(64)}
INVENTORY = {"free_slots": 64, "stacks": {item: {"stack_size": 10**12} for item in ITEMS}}


def log_in_and_collect(player, mailing):
    game = Client(GAME_TOKEN)
    assert len(game.call("login", player=player)["mail"]) == 50
    claim = game.call("collect", player=player, mailing=mailing, inventory=INVENTORY)
    assert claim["items"] == ITEMS, claim
    game.do("confirm", player=player, id=claim["id"])


def serve_everyone_at_once(mailing):
    with concurrent.futures.ThreadPoolExecutor() as pool:
        list(pool.map(lambda player: log_in_and_collect(player, mailing), STATS))


assert len(readme.memory_settings()) == 1, "README.md should give one setting for STET_MEMORY"
[memory] = readme.memory_settings()

with server(STET_MEMORY=memory):
    # Mailings are kept in memory, so these are as many and as large as the limits allow.
    staff, game = Client(STAFF_TOKEN), Client(GAME_TOKEN)
    for i in range(MAILINGS):
        staff.do("post", id=name(i), subject="s" * 256, body="b" * 4096, items=ITEMS, as_of=DATE,
                 conditions=[{"stat": name("xp"), "at_least": 0}] * 8 if i >= 100 else [])
    for player, stat in STATS.items():
        for first in range(0, FACTS, 1_000):
            game.do("record", facts=[
                {"player": player, "stat": stat(n), "value": n - 2**63, "at": DATE}
                for n in range(first, first + 1_000)
            ])
    serve_everyone_at_once(name(0))

with server(STET_MEMORY=memory, DATA_THERE="1"):
    serve_everyone_at_once(name(1))
