#!/usr/bin/env python3
"""Serves full histories of each shape, in the memory that README.md says is enough."""
import concurrent.futures

from support import readme
from support.harness import Game, Staff, server
from support.samples import (
    DATE, LARGEST_ITEMS, MAX_COUNT, MAX_FACTS, MAX_MAILINGS, fact, long_name,
)

# Each player's stat for their nth fact. No history can be larger than the last.
STATS = {
    "bo": lambda n: "xp",
    long_name("ann"): lambda n: long_name("xp"),
    long_name("cy"): long_name,
}

ROOM_FOR_ALL = {"free_slots": 64, "stacks": {it: {"stack_size": MAX_COUNT} for it in LARGEST_ITEMS}}


def log_in_and_collect(player, mailing):
    game = Game()
    assert len(game.mail_ids(player)) == 50
    claim = game.collect(player, mailing, ROOM_FOR_ALL)
    assert claim["items"] == LARGEST_ITEMS, claim
    game.confirm(player, claim)


def serve_everyone_at_once(mailing):
    with concurrent.futures.ThreadPoolExecutor() as pool:
        list(pool.map(lambda player: log_in_and_collect(player, mailing), STATS))


assert len(readme.memory_settings()) == 1, "README.md should give one setting for STET_MEMORY"
[memory] = readme.memory_settings()

with server(STET_MEMORY=memory):
    # Mailings are kept in memory, so these are as many and as large as the limits allow.
    staff, game = Staff(), Game()
    for i in range(MAX_MAILINGS):
        conditions = [{"stat": long_name("xp"), "at_least": 0}] * 8 if i >= 100 else []
        staff.post(long_name(i), *conditions, subject="s" * 256, body="b" * 4096,
                   items=LARGEST_ITEMS)
    for player, stat in STATS.items():
        game.record([fact(player, stat(n), n - 2**63, DATE) for n in range(MAX_FACTS)])
    serve_everyone_at_once(long_name(0))

with server(STET_MEMORY=memory, DATA_THERE="1"):
    serve_everyone_at_once(long_name(1))
