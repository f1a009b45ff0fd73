#!/usr/bin/env python3
"""Corrects Cy's ban 1,000 times, while he keeps trying for a gift that excludes the banned."""
import concurrent.futures
import os
import sys

sys.path.insert(0, os.path.join(os.path.dirname(__file__), "support"))
from harness import GAME_TOKEN, STAFF_TOKEN, Client, server

INVENTORY = {"free_slots": 1, "stacks": {"potion": {"stack_size": 10}}}
LEVEL = {"player": "cy", "stat": "level", "value": 8, "at": "2026-05-20T12:00:00Z"}
BANS = [LEVEL | {"stat": "banned", "value": 1, "at": f"2026-05-{day}T12:00:00Z"}
        for day in [19, 20]]


def swap_bans():
    game = Client(GAME_TOKEN)
    for turn in range(1_000):
        reply = game.call("withdraw", facts=[BANS[turn % 2]], record=[BANS[1 - turn % 2]])
        assert reply == {"reply": "withdrawn", "count": 1}, reply


with server(), concurrent.futures.ThreadPoolExecutor() as pool:
    staff, game = Client(STAFF_TOKEN), Client(GAME_TOKEN)
    game.do("record", facts=[LEVEL, BANS[0]])
    staff.do("post", id="clean", subject="s", items={"potion": 25}, as_of="2026-06-01T00:00:00Z",
             conditions=[{"stat": "banned", "at_least": 1, "exclude": True}])

    swapping = pool.submit(swap_bans)
    while not swapping.done():
        reply = game.call("collect", player="cy", mailing="clean", inventory=INVENTORY)
        assert reply.get("code") == "no_such_mail", reply
        assert game.call("login", player="cy")["mail"] == []
    swapping.result()
