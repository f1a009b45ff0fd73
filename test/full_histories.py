#!/usr/bin/env python3
"""Fills histories to the real limit, and checks which players a refused batch names, and
that a withdrawal makes room, even for its own `record`."""
import os
import sys

sys.path.insert(0, os.path.join(os.path.dirname(__file__), "support"))
from harness import GAME_TOKEN, STAFF_TOKEN, Client, server

DATE, MAY = "2026-06-01T00:00:00Z", "2026-05-20T00:00:00Z"
LIMIT = 100_000


def fact(player, value, stat="xp", at=MAY):
    return {"player": player, "stat": stat, "value": value, "at": at}


def noon(day):
    return f"2026-{day}T12:00:00Z"


def refused_players(game, facts):
    reply = game.call("record", facts=facts)
    assert reply.get("code") == "history_full" and "players" in reply, reply
    return reply["players"]


def mail_ids(game, player):
    return [mail["id"] for mail in game.call("login", player=player)["mail"]]


with server():
    staff, game = Client(STAFF_TOKEN), Client(GAME_TOKEN)
    staff.do("post", id="cup", subject="s", items={"gem": 500}, as_of=DATE,
             conditions=[{"stat": "rank", "at_most": 100}])
    staff.do("post", id="entrant", subject="s", items={"badge": 1}, as_of=DATE,
             conditions=[{"stat": "rank"}])
    for player, size in [("zed", LIMIT), ("max", LIMIT - 1), ("pat", LIMIT - 1)]:
        for first in range(0, size, 1_000):
            values = range(first, min(first + 1_000, size))
            game.do("record", facts=[fact(player, value) for value in values])

    batch = [
        fact("zed", -1),
        fact("cy", 3, stat="rank"),
        fact("max", -1),
        fact("max", -2),
        fact("pat", -1),
        fact("pat", -1),
        fact("zed", -2),
    ]
    assert refused_players(game, batch) == ["max", "zed"]
    assert mail_ids(game, "cy") == []

    game.do("record", facts=[it for it in batch if it["player"] not in ("max", "zed")])
    assert mail_ids(game, "cy") == ["cup", "entrant"]

    # Max still has room for one, since the refused batch stored neither of his.
    game.do("record", facts=[fact("zed", 0), fact("max", -3)])
    assert refused_players(game, [fact("zed", 0), fact("pat", -2)]) == ["pat"]

    # No other error has `players`.
    assert list(staff.call("recall", id="other")) == ["reply", "code", "message"]

# A withdrawal makes room for a ban. Ann starts as the withdrawals in src/main.tests leave her.
os.mkdir("withdrawing")
os.chdir("withdrawing")
with server():
    staff, game = Client(STAFF_TOKEN), Client(GAME_TOKEN)
    game.do("record", facts=[fact("zed", 0, "banned")])
    for mailing, condition in [
        ("vet", {"stat": "level", "at_least": 60}),
        ("new", {"stat": "level", "measure": "latest", "at_most": 9}),
        ("exact", {"stat": "points", "measure": "total", "at_least": 110, "at_most": 110}),
        ("clean", {"stat": "banned", "at_least": 1, "exclude": True}),
    ]:
        staff.do("post", id=mailing, subject="s", items={"potion": 25}, as_of=DATE,
                 conditions=[condition])
    points = fact("ann", 60, "points", noon("05-11"))
    game.do("record", facts=[
        fact("ann", 8, "level", noon("05-01")), fact("ann", 50, "points", noon("05-10")), points,
    ])
    assert mail_ids(game, "ann") == ["clean", "exact", "new"]

    sessions = [fact("max", value, "session", noon("05-02")) for value in range(1, LIMIT + 1)]
    for first in range(0, LIMIT, 1_000):
        game.do("record", facts=sessions[first:first + 1_000])
    assert mail_ids(game, "max") == ["clean"]
    ban = fact("max", 1, "banned", noon("05-25"))
    assert refused_players(game, [ban]) == ["max"]

    assert game.call("withdraw", facts=[sessions[0], points]) == {"reply": "withdrawn", "count": 2}
    assert mail_ids(game, "ann") == ["clean", "new"]
    game.do("record", facts=[ban])
    assert mail_ids(game, "max") == []
    assert refused_players(game, [sessions[0]]) == ["max"]

# The limit applies to the result of a correction, and a refused one changes nothing.
os.mkdir("../correcting")
os.chdir("../correcting")
with server():
    staff, game = Client(STAFF_TOKEN), Client(GAME_TOKEN)
    gift = dict(subject="s", items={"potion": 25}, as_of=DATE)
    game.do("record", facts=[fact("cy", 1, "banned")])
    staff.do("post", id="clean", **gift,
             conditions=[{"stat": "banned", "at_least": 1, "exclude": True}])
    for first in range(0, LIMIT, 1_000):
        game.do("record", facts=sessions[first:first + 1_000])

    refused = game.call("withdraw", facts=[sessions[0]], record=[ban, fact("max", 1, "muted")])
    assert (refused.get("code"), refused.get("players")) == ("history_full", ["max"]), refused
    assert mail_ids(game, "max") == ["clean"]
    quiet = staff.call("post", id="quiet", conditions=[{"stat": "muted", "exclude": True}], **gift)
    assert quiet["code"] == "unknown_stat", quiet

    reply = game.call("withdraw", facts=[sessions[0]], record=[ban])
    assert reply == {"reply": "withdrawn", "count": 1}, reply
    assert mail_ids(game, "max") == []
