#!/usr/bin/env python3
"""Fills histories to the real limit. Each scenario has a server with data of its own."""
from support.harness import Game, Staff, server
from support.samples import MAX_FACTS, NEVER_BANNED, fact

BAN = fact("max", "banned", 1)


def session(player, number):
    return fact(player, "session", number)


def fill_history(game, player, size=MAX_FACTS):
    """Gives the player the sessions from 0 to size - 1."""
    game.record([session(player, number) for number in range(size)])


def overfilled_players(reply):
    assert reply.get("code") == "history_full" and "players" in reply, reply
    return reply["players"]


def post_gift_for_the_unbanned(staff, game):
    game.record([fact("zed", "banned", 0)])  # so that a mailing can exclude by this stat
    staff.post("clean", NEVER_BANNED)


def a_refused_batch_names_the_players_it_would_overfill(staff, game):
    staff.post("cup", {"stat": "rank", "at_most": 100})
    staff.post("entrant", {"stat": "rank"})
    for player, size in [("zed", MAX_FACTS), ("max", MAX_FACTS - 1), ("pat", MAX_FACTS - 1)]:
        fill_history(game, player, size)

    batch = [
        session("zed", -1),
        fact("cy", "rank", 3),
        session("max", -1),
        session("max", -2),
        session("pat", -1),
        session("pat", -1),
        session("zed", -2),
    ]
    assert overfilled_players(game.call("record", facts=batch)) == ["max", "zed"]
    assert game.mail_ids("cy") == []

    game.record([it for it in batch if it["player"] not in ("max", "zed")])
    assert game.mail_ids("cy") == ["cup", "entrant"]

    # Max still has room for one, since the refused batch stored neither of his.
    game.record([session("zed", 0), session("max", -3)])
    refused = game.call("record", facts=[session("zed", 0), session("pat", -2)])
    assert overfilled_players(refused) == ["pat"]

    # No other error has `players`.
    assert list(staff.call("recall", id="other")) == ["reply", "code", "message"]


def a_withdrawal_makes_room_for_a_ban(staff, game):
    post_gift_for_the_unbanned(staff, game)
    staff.post("vet", {"stat": "level", "at_least": 60})
    staff.post("new", {"stat": "level", "measure": "latest", "at_most": 9})
    staff.post("exact", {"stat": "points", "measure": "total", "at_least": 110, "at_most": 110})

    # Ann's history is short. The request that makes room for Max also takes 60 of her 110 points.
    points = fact("ann", "points", 60)
    game.record([fact("ann", "level", 8), fact("ann", "points", 50), points])
    assert game.mail_ids("ann") == ["clean", "exact", "new"]

    fill_history(game, "max")
    assert game.mail_ids("max") == ["clean"]
    assert overfilled_players(game.call("record", facts=[BAN])) == ["max"]

    game.withdraw([session("max", 0), points], count=2)
    assert game.mail_ids("ann") == ["clean", "new"]
    game.record([BAN])
    assert game.mail_ids("max") == []
    assert overfilled_players(game.call("record", facts=[session("max", 0)])) == ["max"]


def the_limit_applies_to_the_result_of_a_correction(staff, game):
    post_gift_for_the_unbanned(staff, game)
    fill_history(game, "max")

    # One that's refused withdraws nothing, and records no fact or stat.
    too_many = [BAN, fact("max", "muted", 1)]
    refused = game.call("withdraw", facts=[session("max", 0)], record=too_many)
    assert overfilled_players(refused) == ["max"]
    assert game.mail_ids("max") == ["clean"]
    quiet = staff.try_to_post("quiet", {"stat": "muted", "exclude": True})
    assert quiet["code"] == "unknown_stat", quiet

    game.withdraw([session("max", 0)], record=[BAN], count=1)
    assert game.mail_ids("max") == []


for scenario in [
    a_refused_batch_names_the_players_it_would_overfill,
    a_withdrawal_makes_room_for_a_ban,
    the_limit_applies_to_the_result_of_a_correction,
]:
    with server(DATA=scenario.__name__):
        scenario(Staff(), Game())
