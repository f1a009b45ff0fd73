#!/usr/bin/env python3
"""Posts one gift for two million players, and has many game servers collect it at once.

It takes minutes. Run it in an empty folder, with the built server in PROGRAM and a port in PORT.
"""
import multiprocessing
import os
import sys

sys.path.insert(0, os.path.join(os.path.dirname(__file__), "..", "test"))
from support.harness import Game, Staff, server, timed
from support.samples import fact, inventory

PLAYERS, CALLERS, GAME_SERVERS = 2_000_000, 100_000, 32
BEFORE, DATE, AFTER = "2020-01-01T00:00:00Z", "2020-06-01T00:00:00Z", "2020-07-01T00:00:00Z"


def player(number):
    """Scatters the names, as real ones are, so that they don't arrive in the order of the keys."""
    return f"player-{number * 2_654_435_761 % 2**32:08x}"


def record_histories(share):
    """Even-numbered players reach level 30 by the date, and the others just miss it."""
    game = Game()
    for first in range(share * 500, PLAYERS, GAME_SERVERS * 500):
        game.record([
            fact(player(number), "level", value, at)
            for number in range(first, first + 500)
            for value, at in [(1, BEFORE), (30, AFTER if number % 2 else DATE)]
        ])


def callers(share):
    return range(share, PLAYERS, GAME_SERVERS * PLAYERS // CALLERS)


def log_in(share, potions):
    game = Game()
    for number in callers(share):
        found = [mail["items"] for mail in game.login(player(number))["mail"]]
        assert found == ([] if number % 2 else [{"potion": potions}]), (number, found)


def collect(share):
    game = Game()
    for number in callers(share):
        claim = game.collect(player(number), "gift", inventory(free_slots=2))
        if number % 2:
            assert claim["code"] == "no_such_mail", claim
        else:
            assert claim["items"] == {"potion": 20}, claim
            game.confirm(player(number), claim)


def on_every_game_server(what, work, *arguments):
    with multiprocessing.Pool(GAME_SERVERS) as pool, timed(what):
        pool.starmap(work, [(share, *arguments) for share in range(GAME_SERVERS)], chunksize=1)


if __name__ == "__main__":
    with server() as process:
        on_every_game_server(f"recording {2 * PLAYERS} facts", record_histories)
        staff = Staff()
        with timed("posting the gift"):
            staff.post("gift", {"stat": "level", "at_least": 30}, as_of=DATE)
        on_every_game_server(f"{CALLERS} logins", log_in, 25)
        on_every_game_server(f"{CALLERS} collections, half of them confirmed", collect)
        with open(f"/proc/{process.pid}/status") as status:
            print(*(line for line in status if line.startswith("VmHWM")), end="")

    with timed("restarting after a kill, and the same logins"), server():
        on_every_game_server(f"{CALLERS} logins", log_in, 5)
