#!/usr/bin/env python3
"""Sends the largest requests that the limits allow to the built server."""
import os
import sys

sys.path.insert(0, os.path.join(os.path.dirname(__file__), "support"))
from harness import GAME_TOKEN, OK, STAFF_TOKEN, Client, server, timed

DATE = "2020-06-01T00:00:00Z"
MAILINGS, FACTS, MOST = 1_000, 100_000, 10**12


def name(value):
    return str(value).rjust(64, "0")


player, stat = name("ann"), name("score")
items = {name(i): MOST for i in range(64)}

# Each condition has to look at the whole history. Until its last fact is recorded, all but the last
# condition are met, so that a login can't give up on a mailing early.
conditions = [{"stat": stat, "at_least": FACTS - 2}] * 7 + [{"stat": stat, "at_least": FACTS - 1}]
gift = dict(subject="\1" * 256, body="\1" * 4096, items=items, as_of=DATE, conditions=conditions)


def facts(values):
    return [{"player": player, "stat": stat, "value": value, "at": DATE} for value in values]


with server():
    staff, game = Client(STAFF_TOKEN), Client(GAME_TOKEN)
    with timed("posting the most mailings"):
        for i in range(MAILINGS):
            staff.do("post", id=name(i), **gift)
    assert staff.call("post", id="more", **gift)["code"] == "too_many_open"
    typos = [{"stat": name(i), "exclude": True} for i in range(8)]
    refused = staff.call("post", id="more", **gift | {"conditions": typos})
    assert (refused["code"], refused["stats"]) == ("unknown_stat", [name(i) for i in range(8)])
    with timed("listing a page"):
        assert len(staff.call("list")["mailings"]) == 50

    with timed("recording the longest history"):
        for first in range(0, FACTS - 1, 1_000):
            game.do("record", facts=facts(range(first, min(first + 1_000, FACTS - 1))))

    # A batch that's refused saves none of its facts, so the player still isn't eligible.
    for size in [2, 1_000]:
        refused = game.call("record", facts=facts(range(FACTS - 1, FACTS - 1 + size)))
        assert (refused["code"], refused["players"]) == ("history_full", [player])
    with timed("a login that checks every mailing"):
        assert game.call("login", player=player)["mail"] == []

    game.do("record", facts=facts([FACTS - 1]))
    with timed("a login with a full page"):
        mailbox = game.call("login", player=player)
    assert [mail["items"] for mail in mailbox["mail"]] == [items] * 50

    stacks = {name(i): {"stack_size": 1} for i in range(10_000)}
    inventory = {"free_slots": 2**63 - 1, "stacks": stacks}
    with timed("claiming the largest gift"):
        claim = game.call("collect", player=player, mailing=name(0), inventory=inventory,
                          key=name("key"))
    assert claim["items"] == items
    game.do("confirm", player=player, id=claim["id"])

    # The other measures look at every fact. Only a mailing's last condition turns the player away.
    open_ids = [name(i) for i in range(MAILINGS)]
    for measure, value in [("latest", FACTS - 1), ("total", sum(range(FACTS)))]:
        for listed in open_ids:
            staff.do("recall", id=listed)
        exactly = {"stat": stat, "measure": measure, "at_least": value, "at_most": value}
        tier = gift | {"group": name(measure), "conditions": [exactly] * 8}
        closed = tier | {"conditions": [exactly] * 7 + [exactly | {"exclude": True}]}
        open_ids = [name(f"{measure}-{i:03}") for i in range(MAILINGS)]
        for listed in open_ids[:-2]:
            staff.do("post", id=listed, **closed)
        for listed in open_ids[-2:]:
            staff.do("post", id=listed, **tier)

        with timed(f"a login that checks the {measure} for every mailing"):
            mailbox = game.call("login", player=player)
        assert [mail["id"] for mail in mailbox["mail"]] == open_ids[-2:]
        with timed(f"claiming the largest gift by the {measure}"):
            claim = game.call("collect", player=player, mailing=open_ids[-1], inventory=inventory)
        assert claim["items"] == items
        game.do("confirm", player=player, id=claim["id"])
        other = game.call("collect", player=player, mailing=open_ids[-2], inventory=inventory)
        assert other["code"] == "no_such_mail"

    def withdraw(batch):
        reply = game.call("withdraw", facts=batch)
        assert reply == {"reply": "withdrawn", "count": len(batch)}, reply

    crowd = [{"player": name(i), "stat": stat, "value": -2**63, "at": DATE} for i in range(1_000)]
    game.do("record", facts=crowd)
    with timed("withdrawing a fact from each of the most players"):
        withdraw(crowd)
    with timed("the largest correction of a full history, and back"):
        for wrong, right in [(range(1_000), range(-1_000, 0)), (range(-1_000, 0), range(1_000))]:
            reply = game.call("withdraw", facts=facts(wrong), record=facts(right))
            assert reply == {"reply": "withdrawn", "count": 1_000}, reply
    with timed("withdrawing the longest history"):
        for first in range(0, FACTS, 1_000):
            withdraw(facts(range(first, first + 1_000)))
    with timed("a login after that"):
        assert game.call("login", player=player)["mail"] == []

    empty_batch = b'{"op":"record","facts":[]}'
    assert game.send(empty_batch.ljust(1 << 20)) == OK
    assert game.send(empty_batch.ljust((1 << 20) + 1))["code"] == "too_long"
    assert Client(GAME_TOKEN).call("record", facts=facts([0] * 1_001))["code"] == "bad_request"
