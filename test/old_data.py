#!/usr/bin/env python3
"""Starts the server on data that was saved before it had measures, exclusions or groups.

The build at commit 6d8fb76 wrote support/data_before_tiers.zip. Ann was at level 5 and then 80, the
mailing "old" was posted, and she collected 10 of its potions without confirming.
"""
import os
import sys
import zipfile

SUPPORT = os.path.join(os.path.dirname(__file__), "support")
sys.path.insert(0, SUPPORT)
from harness import GAME_TOKEN, STAFF_TOKEN, Client, server

CLAIM = {"id": "06647bef37b380394317a07056ff8a6e", "mailing": "old", "items": {"potion": 10}}
OLD_MAIL = {"id": "old", "subject": "s", "body": "", "items": {"potion": 15}}
NEW_MAIL = {"id": "new", "subject": "s", "body": "", "items": {"potion": 25}, "group": "old"}
INVENTORY = {"free_slots": 1, "stacks": {"potion": {"stack_size": 10}}}

gift = dict(subject="s", items={"potion": 25}, as_of="2026-06-01T00:00:00Z")
newcomer = {"stat": "level", "at_most": 9}

with zipfile.ZipFile(os.path.join(SUPPORT, "data_before_tiers.zip")) as saved:
    saved.extractall("data")

with server():
    staff, game = Client(STAFF_TOKEN), Client(GAME_TOKEN)
    mailbox = game.call("login", player="ann")
    assert mailbox == {"reply": "mailbox", "unconfirmed": CLAIM, "mail": [OLD_MAIL]}, mailbox

    staff.do("post", id="old", conditions=[newcomer], **gift)
    staff.do("post", id="old", conditions=[newcomer | {"measure": "any"}], **gift)

    # A group has nothing to do with a mailing of the same name.
    staff.do("post", id="new", group="old", conditions=[], **gift)
    assert game.call("login", player="ann")["mail"] == [NEW_MAIL, OLD_MAIL]
    game.do("confirm", player="ann", id=CLAIM["id"])
    claim = game.call("collect", player="ann", mailing="new", inventory=INVENTORY)
    assert (claim["mailing"], claim["items"]) == ("new", {"potion": 10}), claim

    # Her old facts can be withdrawn, and she keeps the gifts that she has begun.
    levels = [{"player": "ann", "stat": "level", "value": value, "at": f"2026-{day}T12:00:00Z"}
              for value, day in [(5, "05-01"), (80, "05-20")]]
    reply = game.call("withdraw", facts=levels)
    assert reply == {"reply": "withdrawn", "count": 2}, reply

with server():
    mail = Client(GAME_TOKEN).call("login", player="ann")["mail"]
    assert mail == [NEW_MAIL | {"items": {"potion": 15}}, OLD_MAIL], mail
