#!/usr/bin/env python3
"""Opens more connections to the built server than fit, which a scenario test has no limit on.

Neither strangers nor one club may shut the others out, whatever their connections are doing. The
test runner sets PROGRAM.
"""
import hashlib
import os
import socket
import subprocess
import tempfile
import time
from concurrent.futures import ThreadPoolExecutor
from contextlib import ExitStack, contextmanager

MEMORY, SLOTS, CROWD = "64M", 64, 100
EDITION = "2020-01-01T00:00:00Z"
PIECE = "x" * (256 << 10)
HASH = hashlib.sha256(PIECE.encode()).hexdigest()


def token(name):
    return f"{name}-0123456789abcdef"


OPERATOR = f"OPERATOR {token('operator')}\n"
BAY, REEF = f"CLUB {token('bay')}\n", f"CLUB {token('reef')}\n"

# What each connection of a crowd sends, before it stops sending and reading.
CROWDS = {
    "silent strangers": "",
    "strangers partway through a line": "CL",
    "strangers with a wrong token": "CLUB guess\n",
    "an idle club": BAY,
    "a club partway through a line": BAY + "PLA",
    "a club that doesn't read": BAY + f"GET {HASH}\n" * 100,
}


@contextmanager
def small_server():
    """Gives a function that connects, sends some text, and returns the stream of replies."""
    env = dict(
        os.environ,
        STET_MEMORY=MEMORY,
        OPERATORS=f"operator:{token('operator')}",
        CLUBS=f"bay:{token('bay')},reef:{token('reef')}",
    )
    with ExitStack() as stack:
        folder = stack.enter_context(tempfile.TemporaryDirectory(dir="."))
        command = [os.environ["PROGRAM"], "--listen", "127.0.0.1:0", "--data", folder]
        server = stack.enter_context(subprocess.Popen(command, env=env, stdout=subprocess.PIPE))
        stack.callback(server.kill)
        port = int(server.stdout.readline().split(b":")[-1])

        def connect(text):
            connection = stack.enter_context(socket.create_connection(("127.0.0.1", port), 60))
            connection.sendall(text.encode())
            return stack.enter_context(connection.makefile())

        yield connect


def expect(replies, lines, context):
    for line in lines:
        reply = replies.readline().strip()
        assert reply == line, (context, reply)


def serve_despite(crowd):
    with small_server() as connect:
        upload = f"PUT {len(PIECE)}\n{PIECE}PUBLISH {EDITION} {HASH}\n"
        expect(connect(OPERATOR + upload), ["OK", f"OK {HASH}", "OK"], crowd)
        for _ in range(CROWD):
            connect(CROWDS[crowd])

        # A stranger has five seconds before a newcomer may take its place.
        time.sleep(7)
        expect(connect(OPERATOR + "EDITIONS\n"), ["OK", "OK 1"], crowd)
        for club in [REEF, BAY]:
            expect(connect(club + "PLAN 5\n"), ["OK", f"OK {EDITION} start"], crowd)


def turn_away_when_all_have_signed_in():
    with small_server() as connect:
        for _ in range(SLOTS):
            expect(connect(OPERATOR), ["OK"], "operators")
        assert connect(BAY).read() == "ERR full\n"


turn_away_when_all_have_signed_in()
with ThreadPoolExecutor(len(CROWDS)) as pool:
    runs = [pool.submit(serve_despite, crowd) for crowd in CROWDS]
failures = [run.exception() for run in runs if run.exception()]
assert not failures, failures
