#!/usr/bin/env python3
"""Tries the edges of the protocol, one step after another on one server."""
import json

from support.harness import GAME_TOKEN, OK, PORT, STAFF_TOKEN, Client, Game, Staff, server, start
from support.samples import NEVER_BANNED, fact, inventory


def an_exclusion_with_no_bound_leaves_out_a_zero(staff, game):
    game.withdraw([], record=[fact("ann", "level", 8), fact("bo", "banned", 0)], count=0)
    staff.post("bare", {"stat": "banned", "exclude": True})
    staff.post("clean", NEVER_BANNED)
    assert (game.mail_ids("ann"), game.mail_ids("bo")) == (["bare", "clean"], ["clean"])


def a_total_needs_a_recorded_stat_only_if_zero_would_meet_it(staff, game):
    gold = {"stat": "gold", "measure": "total"}
    mailbox = game.login("ann")
    staff.post("debt", gold | {"at_most": -1}, gold | {"measure": "latest", "at_most": 0})
    assert game.login("ann") == mailbox

    refused = staff.try_to_post(
        "zero", gold | {"at_least": 0, "at_most": 0}, {"stat": "Level", "exclude": True})
    assert (refused["code"], refused["stats"]) == ("unknown_stat", ["Level", "gold"]), refused


def a_used_key_settles_no_group_and_its_case_matters(staff, game):
    for mailing in ["red", "blue"]:
        staff.post(mailing, group="color")
    claim = game.collect("ann", "bare", key="k1")
    assert claim["items"] == {"potion": 10}, claim
    game.confirm("ann", claim)
    staff.do("recall", id="bare")

    for mailing in ["bare", "red"]:
        assert game.collect("ann", mailing, key="k1")["code"] == "key_used"
    assert game.mail_ids("ann") == ["blue", "clean", "red"]

    claim = game.collect("ann", "blue", key="K1")
    assert (claim["mailing"], claim["items"]) == ("blue", {"potion": 10}), claim
    assert game.mail_ids("ann") == ["blue", "clean"]


def a_date_is_the_same_in_any_zone_and_after_can_be_any_name(staff, game):
    staff.post("zone", as_of="2026-06-01T02:00:00+02:00")
    staff.post("zone")
    [listed] = [it["mailing"] for it in staff.call("list", after="s")["mailings"]]
    assert (listed["id"], listed["as_of"]) == ("zone", "2026-06-01T00:00:00.000Z"), listed
    assert game.mail_ids("bo", after="d") == ["red", "zone"]


def a_field_that_is_just_past_its_limit_is_refused(staff, game):
    staff.post("wide", subject="é" * 128)
    for fields in [
        {"subject": "é" * 128 + "s"},
        {"subject": ""},
        {"body": "b" * 4_097},
        {"items": {f"item-{i}": 1 for i in range(65)}},
        {"group": "g" * 65},
    ]:
        assert Staff().try_to_post("over", **fields)["code"] == "bad_request", fields

    for impossible in [
        inventory(free_slots=-1),
        inventory() | {"stacks": {"potion": {"stack_size": 0}}},
        inventory() | {"stacks": {"potion": {"stack_size": 10, "room": -1}}},
    ]:
        assert Game().collect("bo", "clean", impossible)["code"] == "bad_request", impossible

    assert "over" not in game.mail_ids("bo") and "unconfirmed" not in game.login("bo")


def a_line_may_end_in_a_carriage_return_and_hello_comes_once(_staff, game):
    other = Game()
    assert other.send(b'{"op":"login","player":"ann"}\r') == game.login("ann")
    assert other.call("hello", token=STAFF_TOKEN)["code"] == "bad_request"
    assert other.is_closed()

    hello = json.dumps({"op": "hello", "token": GAME_TOKEN}).encode()
    assert Client().send(hello.ljust(1_024)) == OK
    assert Client().send(hello.ljust(1_025))["code"] == "too_long"


def a_second_server_refuses_data_that_is_in_use(_staff, game):
    second = start(port=PORT + 1)
    try:
        assert second.wait(timeout=60) == 3, second.returncode
    finally:
        second.kill()
    assert game.login("ann")["unconfirmed"]["mailing"] == "blue"


with server():
    connections = Staff(), Game()
    an_exclusion_with_no_bound_leaves_out_a_zero(*connections)
    a_total_needs_a_recorded_stat_only_if_zero_would_meet_it(*connections)
    a_used_key_settles_no_group_and_its_case_matters(*connections)
    a_date_is_the_same_in_any_zone_and_after_can_be_any_name(*connections)
    a_field_that_is_just_past_its_limit_is_refused(*connections)
    a_line_may_end_in_a_carriage_return_and_hello_comes_once(*connections)
    a_second_server_refuses_data_that_is_in_use(*connections)
