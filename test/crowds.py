#!/usr/bin/env python3
"""Opens more connections to the built server than fit, which a scenario test has no limit on.

Neither strangers nor one club may shut the others out, whatever their connections are doing.
"""
import time
from concurrent.futures import ThreadPoolExecutor

from harness import MAX_PIECE_SIZE, edition, hash_of, piece, running_server, sign_in_line

MEMORY, SLOTS, CROWD = "64M", 64, 100
CLUBS = ["reef", "bay"]
PIECE = piece(0, MAX_PIECE_SIZE)
BAY = sign_in_line("bay") + "\n"

# What each connection of a crowd sends, before it stops sending and reading.
CROWDS = {
    "silent strangers": "",
    "strangers partway through a line": "CL",
    "strangers with a wrong token": "CLUB guess\n",
    "an idle club": BAY,
    "a club partway through a line": BAY + "PLA",
    "a club that doesn't read": BAY + f"GET {hash_of(PIECE)}\n" * 100,
}


def serve_despite(crowd):
    with running_server(MEMORY, CLUBS) as server:
        operator = server.sign_in("operator")
        operator.publish(edition(0), [operator.put(PIECE)])
        for _ in range(CROWD):
            server.connect().socket.sendall(CROWDS[crowd].encode())

        # A stranger has five seconds before a newcomer may take its place.
        time.sleep(7)
        assert len(server.sign_in("operator").listing("EDITIONS")) == 1
        for name in CLUBS:
            assert server.sign_in(name).ask("PLAN 5") == [edition(0), "start"]


def turn_away_when_all_have_signed_in():
    with running_server(MEMORY, CLUBS) as server:
        for _ in range(SLOTS):
            server.sign_in("operator")
        latecomer = server.connect()
        latecomer.socket.sendall(BAY.encode())
        assert latecomer.replies.read() == b"ERR full\n"


turn_away_when_all_have_signed_in()
with ThreadPoolExecutor(len(CROWDS)) as pool:
    runs = {crowd: pool.submit(serve_despite, crowd) for crowd in CROWDS}
failures = {crowd: run.exception() for crowd, run in runs.items() if run.exception()}
assert not failures, failures
