#!/usr/bin/env python3
"""Starts the server on data that was saved before it kept a table of stats.

The build at commit aef34f3 wrote support/data_before_stats.zip. Ann and Cy are at level 8, and Cy
is banned. Bo has 10,000 sessions, so the survey doesn't reach that ban in its first change. The
mailing "typo" excludes by the stat "baned".
"""
import os
import sys
import zipfile

SUPPORT = os.path.join(os.path.dirname(__file__), "support")
sys.path.insert(0, SUPPORT)
from harness import GAME_TOKEN, OK, STAFF_TOKEN, Client, server


def post(mailing, excluded):
    return Client(STAFF_TOKEN).call(
        "post", id=mailing, subject="s", items={"potion": 25}, as_of="2026-06-01T00:00:00Z",
        conditions=[{"stat": excluded, "at_least": 1, "exclude": True}])


def mail_ids(player):
    return [mail["id"] for mail in Client(GAME_TOKEN).call("login", player=player)["mail"]]


with zipfile.ZipFile(os.path.join(SUPPORT, "data_before_stats.zip")) as saved:
    saved.extractall("data")

with server(DATA_THERE="1"):
    refused = post("clean", "baned")
    assert (refused.get("code"), refused.get("stats")) == ("unknown_stat", ["baned"]), refused
    assert post("clean", "banned") == OK

    # A mailing that's already posted stays as it is, and can be posted again.
    assert post("typo", "baned") == OK
    assert (mail_ids("ann"), mail_ids("cy")) == (["clean", "typo"], ["typo"])

    level = {"stat": "level", "value": 8, "at": "2026-05-20T12:00:00Z"}
    levels = [level | {"player": player} for player in ["ann", "cy"]]
    assert Client(GAME_TOKEN).call("withdraw", facts=levels)["count"] == 2

with server(DATA_THERE="1"):
    for stat in ["level", "session", "banned"]:
        assert post(f"no-{stat}", stat) == OK
