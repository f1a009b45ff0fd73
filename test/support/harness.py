"""Starts the built server and talks to it. The test runner sets PROGRAM and PORT."""
import contextlib
import json
import os
import socket
import subprocess
import time

STAFF_TOKEN = "staff-0123456789abcdef"
GAME_TOKEN = "game-0123456789abcdef"
OK = {"reply": "ok"}
PORT = int(os.environ["PORT"])


def start(**settings):
    """Starts the server with these extra environment variables."""
    tokens = {"STAFF_TOKENS": f"sam:{STAFF_TOKEN}", "GAME_TOKENS": f"eu1:{GAME_TOKEN}"}
    command = [os.environ["PROGRAM"], "--listen", f"127.0.0.1:{PORT}"]
    return subprocess.Popen(command, env=os.environ | tokens | settings, stdout=subprocess.PIPE)


@contextlib.contextmanager
def server(**settings):
    """Runs the server on the data in the current folder, and kills it afterward."""
    process = start(**settings)
    try:
        assert process.stdout.readline().startswith(b"listening"), "the server didn't start"
        yield process
    finally:
        process.kill()
        process.wait()


class Client:
    def __init__(self, token):
        self.stream = socket.create_connection(("127.0.0.1", PORT), timeout=120).makefile("rwb")
        assert self.call("hello", token=token) == OK

    def send(self, line):
        self.stream.write(line + b"\n")
        self.stream.flush()
        return json.loads(self.stream.readline())

    def call(self, op, **fields):
        return self.send(json.dumps({"op": op, **fields}).encode())

    def do(self, op, **fields):
        reply = self.call(op, **fields)
        assert reply == OK, reply


@contextlib.contextmanager
def timed(what):
    start = time.monotonic()
    yield
    print(f"{what}: {time.monotonic() - start:.3f} s", flush=True)
