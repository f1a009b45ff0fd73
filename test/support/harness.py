"""Starts the built server and talks to it. The test runner sets PROGRAM and PORT."""
import contextlib
import json
import os
import socket
import subprocess
import time
import zipfile

from . import samples

STAFF_TOKEN = "staff-0123456789abcdef"
GAME_TOKEN = "game-0123456789abcdef"
OK = {"reply": "ok"}
PORT = int(os.environ["PORT"])


def start(port=PORT, **settings):
    """Starts the server with these extra environment variables."""
    tokens = {"STAFF_TOKENS": f"sam:{STAFF_TOKEN}", "GAME_TOKENS": f"eu1:{GAME_TOKEN}"}
    command = [os.environ["PROGRAM"], "--listen", f"127.0.0.1:{port}"]
    return subprocess.Popen(command, env=os.environ | tokens | settings, stdout=subprocess.PIPE)


@contextlib.contextmanager
def server(**settings):
    """Runs the server, and kills it afterward. Its data is in `data`, unless DATA is given."""
    process = start(**settings)
    try:
        assert process.stdout.readline().startswith(b"listening"), "the server didn't start"
        yield process
    finally:
        process.kill()
        process.wait()


def unpack_data(archive):
    """Fills `data` with what an older build saved, from an archive in this folder."""
    with zipfile.ZipFile(os.path.join(os.path.dirname(__file__), archive)) as saved:
        saved.extractall("data")


class Client:
    """A connection. `call` returns any reply, and `do` expects `ok`."""

    def __init__(self):
        self.stream = socket.create_connection(("127.0.0.1", PORT), timeout=120).makefile("rwb")

    def is_closed(self):
        return self.stream.readline() == b""

    def send(self, line):
        self.stream.write(line + b"\n")
        self.stream.flush()
        return json.loads(self.stream.readline())

    def call(self, op, **fields):
        return self.send(json.dumps({"op": op, **fields}).encode())

    def do(self, op, **fields):
        reply = self.call(op, **fields)
        assert reply == OK, reply


class Staff(Client):
    def __init__(self):
        super().__init__()
        self.do("hello", token=STAFF_TOKEN)

    def post(self, id, *conditions, **fields):
        self.do("post", **samples.gift(id, *conditions, **fields))

    def try_to_post(self, id, *conditions, **fields):
        return self.call("post", **samples.gift(id, *conditions, **fields))


class Game(Client):
    def __init__(self):
        super().__init__()
        self.do("hello", token=GAME_TOKEN)

    def record(self, facts):
        """Records any number of facts, in batches that are as large as the limit allows."""
        for first in range(0, len(facts), samples.MAX_BATCH):
            self.do("record", facts=facts[first:first + samples.MAX_BATCH])

    def withdraw(self, facts, count, **fields):
        """Withdraws the facts, and expects the reply to have this count."""
        reply = self.call("withdraw", facts=facts, **fields)
        assert reply == {"reply": "withdrawn", "count": count}, reply

    def login(self, player, **fields):
        return self.call("login", player=player, **fields)

    def mail_ids(self, player, **fields):
        return [mail["id"] for mail in self.login(player, **fields)["mail"]]

    def collect(self, player, mailing, inventory=samples.inventory(), **fields):
        return self.call("collect", player=player, mailing=mailing, inventory=inventory, **fields)

    def confirm(self, player, claim):
        self.do("confirm", player=player, id=claim["id"])


@contextlib.contextmanager
def timed(what):
    start = time.monotonic()
    yield
    print(f"{what}: {time.monotonic() - start:.3f} s", flush=True)
