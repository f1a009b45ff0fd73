#!/usr/bin/env python3
"""Provokes each refusal, and checks its whole reply, since clients match on these."""
from support import readme
from support.harness import Game, Staff, server
from support.samples import MAX_FACTS, MAX_MAILINGS, fact, inventory


def expect(reply, code, message, **details):
    wanted = {"reply": "error", "code": code, "message": message} | details
    assert list(reply.items()) == list(wanted.items()), reply
    assert f"| `{code}` |" in readme.TEXT, f"README.md doesn't list {code}"


with server():
    staff, game = Staff(), Game()
    expect(game.call("list"), "forbidden", "this token can't send that request")

    staff.post("kit", items={"potion": 25, "sword": 1})
    expect(staff.try_to_post("kit"), "id_in_use", "a different mailing has this id")
    reordered = {"sword": 1, "potion": 25}
    expect(staff.try_to_post("kit", items=reordered),
           "order_differs", "this gift is already posted, with its items in their first order")
    staff.do("recall", id="kit")
    expect(staff.try_to_post("kit", items=reordered),
           "recalled", "this mailing has been recalled, and it stays recalled")
    expect(staff.try_to_post("odd", {"stat": "level", "at_least": 2, "at_most": 1}),
           "impossible", "nobody could meet one of these conditions")
    expect(staff.try_to_post("typo", {"stat": "baned", "exclude": True}),
           "unknown_stat", "no fact about these stats has ever been recorded, so check their "
           "spelling", stats=["baned"])
    for i in range(MAX_MAILINGS):
        staff.post(f"gift-{i}")
    expect(staff.try_to_post("more"),
           "too_many_open", "the server has as many open mailings as it allows, so recall an old "
           "one")
    expect(staff.call("recall", id="more"), "no_such_mailing", "no mailing has this id")

    game.record([fact("ann", "level", n) for n in range(MAX_FACTS)])
    expect(game.call("record", facts=[fact("ann", "level", -1)]),
           "history_full", "this batch would take these players past the limit on facts, so none "
           "of it was saved", players=["ann"])

    expect(game.collect("bo", "gift-0"), "no_such_mail", "this player has no such mail")
    expect(game.collect("ann", "gift-0", inventory(free_slots=0)),
           "no_room", "nothing that's left of this gift fits the inventory")
    game.confirm("ann", game.collect("ann", "gift-0", inventory(free_slots=3), key="k1"))
    expect(game.collect("ann", "gift-0", key="k1"),
           "key_used", "a request with this key has already been answered with a claim")
    expect(game.collect("ann", "gift-0"),
           "nothing_left", "this player has claimed all of this gift")
    expect(game.call("confirm", player="ann", id="guess"),
           "no_such_claim", "this player has no such claim")
