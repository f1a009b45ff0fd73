#!/usr/bin/env python3
"""Sends the largest requests that the limits allow to the built server."""
from support.harness import OK, Game, Staff, server, timed
from support.samples import DATE, LARGEST_ITEMS, MAX_FACTS, MAX_MAILINGS, fact, long_name

player, stat = long_name("ann"), long_name("score")
largest = dict(subject="\1" * 256, body="\1" * 4096, items=LARGEST_ITEMS)

# Each condition has to look at the whole history. Until its last fact is recorded, all but the last
# condition are met, so that a login can't give up on a mailing early.
conditions = [{"stat": stat, "at_least": least} for least in [MAX_FACTS - 2] * 7 + [MAX_FACTS - 1]]


def facts(values):
    return [fact(player, stat, value, DATE) for value in values]


with server():
    staff, game = Staff(), Game()
    with timed("posting the most mailings"):
        for i in range(MAX_MAILINGS):
            staff.post(long_name(i), *conditions, **largest)
    assert staff.try_to_post("more", *conditions, **largest)["code"] == "too_many_open"
    typos = [long_name(i) for i in range(8)]
    refused = staff.try_to_post("more", *({"stat": it, "exclude": True} for it in typos), **largest)
    assert (refused["code"], refused["stats"]) == ("unknown_stat", typos)
    with timed("listing a page"):
        assert len(staff.call("list")["mailings"]) == 50

    with timed("recording the longest history"):
        game.record(facts(range(MAX_FACTS - 1)))

    # A batch that's refused saves none of its facts, so the player still isn't eligible.
    for size in [2, 1_000]:
        refused = game.call("record", facts=facts(range(MAX_FACTS - 1, MAX_FACTS - 1 + size)))
        assert (refused["code"], refused["players"]) == ("history_full", [player])
    with timed("a login that checks every mailing"):
        assert game.mail_ids(player) == []

    game.record(facts([MAX_FACTS - 1]))
    with timed("a login with a full page"):
        mailbox = game.login(player)
    assert [mail["items"] for mail in mailbox["mail"]] == [LARGEST_ITEMS] * 50

    stacks = {long_name(i): {"stack_size": 1} for i in range(10_000)}
    inventory = {"free_slots": 2**63 - 1, "stacks": stacks}
    with timed("claiming the largest gift"):
        claim = game.collect(player, long_name(0), inventory, key=long_name("key"))
    assert claim["items"] == LARGEST_ITEMS
    game.confirm(player, claim)

    # The other measures look at every fact. Only a mailing's last condition turns the player away.
    open_ids = [long_name(i) for i in range(MAX_MAILINGS)]
    for measure, value in [("latest", MAX_FACTS - 1), ("total", sum(range(MAX_FACTS)))]:
        for listed in open_ids:
            staff.do("recall", id=listed)
        exactly = {"stat": stat, "measure": measure, "at_least": value, "at_most": value}
        tier = largest | {"group": long_name(measure)}
        open_ids = [long_name(f"{measure}-{i:03}") for i in range(MAX_MAILINGS)]
        for listed in open_ids[:-2]:
            staff.post(listed, *[exactly] * 7, exactly | {"exclude": True}, **tier)
        for listed in open_ids[-2:]:
            staff.post(listed, *[exactly] * 8, **tier)

        with timed(f"a login that checks the {measure} for every mailing"):
            assert game.mail_ids(player) == open_ids[-2:]
        with timed(f"claiming the largest gift by the {measure}"):
            claim = game.collect(player, open_ids[-1], inventory)
        assert claim["items"] == LARGEST_ITEMS
        game.confirm(player, claim)
        assert game.collect(player, open_ids[-2], inventory)["code"] == "no_such_mail"

    crowd = [fact(long_name(i), stat, -2**63, DATE) for i in range(1_000)]
    game.record(crowd)
    with timed("withdrawing a fact from each of the most players"):
        game.withdraw(crowd, count=1_000)
    with timed("the largest correction of a full history, and back"):
        for wrong, right in [(range(1_000), range(-1_000, 0)), (range(-1_000, 0), range(1_000))]:
            game.withdraw(facts(wrong), record=facts(right), count=1_000)
    with timed("withdrawing the longest history"):
        for first in range(0, MAX_FACTS, 1_000):
            game.withdraw(facts(range(first, first + 1_000)), count=1_000)
    with timed("a login after that"):
        assert game.mail_ids(player) == []

    empty_batch = b'{"op":"record","facts":[]}'
    assert game.send(empty_batch.ljust(1 << 20)) == OK
    assert game.send(empty_batch.ljust((1 << 20) + 1))["code"] == "too_long"
    assert Game().call("record", facts=facts([0] * 1_001))["code"] == "bad_request"
