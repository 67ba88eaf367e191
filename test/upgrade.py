#!/usr/bin/env python3
"""Starts the built server on data from a release whose window was always six hours.

In that data, the bay club shows the first of nine editions, and has been told to start the second.
They're the `series` of src/main.tests. The test runner sets PROGRAM and PORT.
"""
import os
import socket
import subprocess
import tarfile
from pathlib import Path

PORT = int(os.environ["PORT"])
OPERATOR_TOKEN, CLUB_TOKEN = "operator-0123456789abcdef", "bay-0123456789abcdef"


def ask(sign_in, request):
    """Returns the lines of the reply."""
    with socket.create_connection(("127.0.0.1", PORT), timeout=60) as connection:
        connection.sendall(f"{sign_in}\n{request}\n".encode())
        replies = connection.makefile()
        assert replies.readline() == "OK\n"
        first = replies.readline().strip()
        count = int(first.split()[1]) if request.startswith("WHY") else 0
        return [first] + [replies.readline().strip() for _ in range(count)]


def why(count):
    return ask(f"OPERATOR {OPERATOR_TOKEN}", f"WHY bay {count}")[1:]


def lags(record):
    return [line.split("lag=")[1] for line in record[2:]]


with tarfile.open(Path(__file__).parent / "data" / "six_hour_window.tar.xz") as archive:
    archive.extractall("data")

server = subprocess.Popen(
    [os.environ["PROGRAM"], "--listen", f"127.0.0.1:{PORT}", "--data", "data"],
    env=dict(os.environ, OPERATORS=f"operator:{OPERATOR_TOKEN}", CLUBS=f"bay:{CLUB_TOKEN}"),
    stdout=subprocess.PIPE,
)
try:
    assert server.stdout.readline().startswith(b"listening on")

    old = why(1)
    assert old[0].endswith(
        ": 2027-01-01T06:00:00Z start, because the display lags 42:00:00 on average,"
        " against 48:00:00 with 2027-01-01T12:00:00Z"
    ), old
    assert old[1].endswith(" window_opens=12:00:00 window_closes=18:00:00"), old
    assert lags(old) == ["42:00:00"] + ["48:00:00"] * 7, old

    assert ask(f"CLUB {CLUB_TOKEN}", "PLAN 5") == ["OK 2027-01-03T00:00:00Z skip"]
    new = why(1)
    assert ": 2027-01-03T00:00:00Z skip, because" in new[0], new
    assert new[1].endswith(" window_opens=12:00:00 window_closes=48:00:00"), new
    assert why(2) == new + old
finally:
    server.kill()
