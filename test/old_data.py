#!/usr/bin/env python3
"""Starts the server on data that was saved before it had measures, exclusions or groups.

The build at commit 6d8fb76 wrote support/data_before_tiers.zip. Ann was at level 5 and then 80, the
mailing "old" was posted, and she collected 10 of its potions without confirming.
"""
from support.harness import Game, Staff, server, unpack_data
from support.samples import fact, noon

CLAIM = {"id": "06647bef37b380394317a07056ff8a6e", "mailing": "old", "items": {"potion": 10}}
OLD_MAIL = {"id": "old", "subject": "s", "body": "", "items": {"potion": 15}}
NEW_MAIL = {"id": "new", "subject": "s", "body": "", "items": {"potion": 25}, "group": "old"}
NEWCOMER = {"stat": "level", "at_most": 9}

unpack_data("data_before_tiers.zip")

with server():
    staff, game = Staff(), Game()
    mailbox = game.login("ann")
    assert mailbox == {"reply": "mailbox", "unconfirmed": CLAIM, "mail": [OLD_MAIL]}, mailbox

    staff.post("old", NEWCOMER)
    staff.post("old", NEWCOMER | {"measure": "any"})

    # A group has nothing to do with a mailing of the same name.
    staff.post("new", group="old")
    assert game.login("ann")["mail"] == [NEW_MAIL, OLD_MAIL]
    game.confirm("ann", CLAIM)
    claim = game.collect("ann", "new")
    assert (claim["mailing"], claim["items"]) == ("new", {"potion": 10}), claim

    # Her old facts can be withdrawn, and she keeps the gifts that she has begun.
    levels = [fact("ann", "level", 5, noon("05-01")), fact("ann", "level", 80, noon("05-20"))]
    game.withdraw(levels, count=2)

with server():
    mail = Game().login("ann")["mail"]
    assert mail == [NEW_MAIL | {"items": {"potion": 15}}, OLD_MAIL], mail
