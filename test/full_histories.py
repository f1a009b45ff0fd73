#!/usr/bin/env python3
"""Fills histories to the real limit, and checks which players a refused batch names."""
import os
import sys

sys.path.insert(0, os.path.join(os.path.dirname(__file__), "support"))
from harness import GAME_TOKEN, STAFF_TOKEN, Client, server

DATE, MAY = "2026-06-01T00:00:00Z", "2026-05-20T00:00:00Z"
LIMIT = 100_000


def fact(player, value, stat="xp"):
    return {"player": player, "stat": stat, "value": value, "at": MAY}


def refused_players(game, facts):
    reply = game.call("record", facts=facts)
    assert reply.get("code") == "history_full" and "players" in reply, reply
    return reply["players"]


def mail_ids(game, player):
    return [mail["id"] for mail in game.call("login", player=player)["mail"]]


with server():
    staff, game = Client(STAFF_TOKEN), Client(GAME_TOKEN)
    staff.do("post", id="cup", subject="s", items={"gem": 500}, as_of=DATE,
             conditions=[{"stat": "rank", "at_most": 100}])
    staff.do("post", id="entrant", subject="s", items={"badge": 1}, as_of=DATE,
             conditions=[{"stat": "rank"}])
    for player, size in [("zed", LIMIT), ("max", LIMIT - 1), ("pat", LIMIT - 1)]:
        for first in range(0, size, 1_000):
            values = range(first, min(first + 1_000, size))
            game.do("record", facts=[fact(player, value) for value in values])

    batch = [
        fact("zed", -1),
        fact("cy", 3, stat="rank"),
        fact("max", -1),
        fact("max", -2),
        fact("pat", -1),
        fact("pat", -1),
        fact("zed", -2),
    ]
    assert refused_players(game, batch) == ["max", "zed"]
    assert mail_ids(game, "cy") == []

    game.do("record", facts=[it for it in batch if it["player"] not in ("max", "zed")])
    assert mail_ids(game, "cy") == ["cup", "entrant"]

    # Max still has room for one, since the refused batch stored neither of his.
    game.do("record", facts=[fact("zed", 0), fact("max", -3)])
    assert refused_players(game, [fact("zed", 0), fact("pat", -2)]) == ["pat"]

    # No other error has `players`.
    assert list(staff.call("recall", id="other")) == ["reply", "code", "message"]
