#!/usr/bin/env python3
"""Corrects Cy's ban 1,000 times, while he keeps trying for a gift that excludes the banned."""
import concurrent.futures

from support.harness import Game, Staff, server
from support.samples import NEVER_BANNED, fact, noon

BANS = [fact("cy", "banned", 1, noon(day)) for day in ["05-19", "05-20"]]


def swap_bans():
    game = Game()
    for turn in range(1_000):
        game.withdraw([BANS[turn % 2]], record=[BANS[1 - turn % 2]], count=1)


with server(), concurrent.futures.ThreadPoolExecutor() as pool:
    game = Game()
    game.record([fact("cy", "level", 8), BANS[0]])
    Staff().post("clean", NEVER_BANNED)

    swapping = pool.submit(swap_bans)
    while not swapping.done():
        reply = game.collect("cy", "clean")
        assert reply.get("code") == "no_such_mail", reply
        assert game.mail_ids("cy") == []
    swapping.result()
