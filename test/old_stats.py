#!/usr/bin/env python3
"""Starts the server on data that was saved before it kept a table of stats.

The build at commit aef34f3 wrote support/data_before_stats.zip. Ann and Cy are at level 8, and Cy
is banned. Bo has 10,000 sessions, so the survey doesn't reach that ban in its first change. The
mailing "typo" excludes by the stat "baned".
"""
from support.harness import Game, Staff, server, unpack_data
from support.samples import NEVER_BANNED, fact


def excluding(stat):
    return NEVER_BANNED | {"stat": stat}


unpack_data("data_before_stats.zip")

with server(DATA_THERE="1"):
    staff, game = Staff(), Game()
    refused = staff.try_to_post("clean", excluding("baned"))
    assert (refused.get("code"), refused.get("stats")) == ("unknown_stat", ["baned"]), refused
    staff.post("clean", excluding("banned"))

    # A mailing that's already posted stays as it is, and can be posted again.
    staff.post("typo", excluding("baned"))
    assert (game.mail_ids("ann"), game.mail_ids("cy")) == (["clean", "typo"], ["typo"])

    game.withdraw([fact(player, "level", 8) for player in ["ann", "cy"]], count=2)

with server(DATA_THERE="1"):
    for stat in ["level", "session", "banned"]:
        Staff().post(f"no-{stat}", excluding(stat))
