#!/usr/bin/env python3
"""Starts the built server on data from earlier releases. The test runner sets PROGRAM and PORT."""
import contextlib
import hashlib
import os
import socket
import subprocess
import tarfile
from pathlib import Path

PORT = int(os.environ["PORT"])
OPERATOR_TOKEN, CLUB_TOKEN = "operator-0123456789abcdef", "bay-0123456789abcdef"
OPERATOR, CLUB = f"OPERATOR {OPERATOR_TOKEN}", f"CLUB {CLUB_TOKEN}"
LISTINGS = ["WHY", "CLUBS", "EDITIONS", "REGIONS"]


def ask(sign_in, request, body=""):
    """Returns the lines of the reply."""
    with socket.create_connection(("127.0.0.1", PORT), timeout=60) as connection:
        connection.sendall(f"{sign_in}\n{request}\n{body}".encode())
        replies = connection.makefile()
        assert replies.readline() == "OK\n"
        first = replies.readline().strip()
        count = int(first.split()[1]) if request.split()[0] in LISTINGS else 0
        return [first] + [replies.readline().strip() for _ in range(count)]


def why(count):
    return ask(OPERATOR, f"WHY bay {count}")[1:]


def lags(record):
    return [line.split("lag=")[1] for line in record[2:]]


def server_on(name, folder=None):
    with tarfile.open(Path(__file__).parent / "data" / f"{name}.tar.xz") as archive:
        archive.extractall(folder or name)
    return server_in(folder or name)


@contextlib.contextmanager
def server_in(folder):
    server = subprocess.Popen(
        [os.environ["PROGRAM"], "--listen", f"127.0.0.1:{PORT}", "--data", folder],
        env=dict(os.environ, OPERATORS=f"operator:{OPERATOR_TOKEN}", CLUBS=f"bay:{CLUB_TOKEN}"),
        stdout=subprocess.PIPE,
    )
    try:
        assert server.stdout.readline().startswith(b"listening on")
        yield
    finally:
        server.kill()
        server.wait()


def publish_unrelated(number):
    """Publishes the same edition as its namesake in src/main.tests."""
    contents = f"{number:02}" * ({6: 36_000, 8: 39_600}.get(number, 43_200) // 2)
    piece = hashlib.sha256(contents.encode()).hexdigest()
    assert ask(OPERATOR, f"PUT {len(contents)}", contents) == [f"OK {piece}"]
    name = f"2027-01-{1 + number // 4:02}T{number % 4 * 6:02}:00:00Z"
    assert ask(OPERATOR, f"PUBLISH {name} {piece}") == ["OK"]


# This release's window was always six hours. The bay club shows the first of nine editions, and has
# been told to start the second. They're the `series` of src/main.tests.
with server_on("six_hour_window"):
    old = why(1)
    assert old[0].endswith(
        ": 2027-01-01T06:00:00Z start, because the display lags 42:00:00 on average,"
        " against 48:00:00 with 2027-01-01T12:00:00Z"
    ), old
    assert old[1].endswith(" window_opens=12:00:00 window_closes=18:00:00"), old
    assert lags(old) == ["42:00:00"] + ["48:00:00"] * 7, old

    assert ask(CLUB, "PLAN 5") == ["OK 2027-01-03T00:00:00Z skip"]
    new = why(1)
    assert ": 2027-01-03T00:00:00Z skip, because" in new[0], new
    assert new[1].endswith(" window_opens=12:00:00 window_closes=48:00:00"), new
    assert why(2) == new + old

# This release saved no time for a blank display. The bay club has never activated, and has been
# told to start edition 0, which is the only one.
with server_on("blank_download"):
    old = why(1)
    assert old[1].endswith(" window_opens=12:00:00 window_closes=18:00:00"), old
    for number in range(1, 10):
        publish_unrelated(number)

    assert ask(CLUB, "PLAN 1") == ["OK 2027-01-03T00:00:00Z skip"]
    new = why(1)
    assert lags(new)[-2:] == ["10:42:52", "11:08:35"], new
    assert ask(CLUB, "PLAN 1") == ["OK 2027-01-03T00:00:00Z finish"]
    assert why(2) == new + old

# This release had one series of editions, and gave these very listings. The bay club shows E0,
# which is the pieces a and b. It has started E1, which is c and d, and holds c.
with server_on("one_series"):
    E0, E1 = "2027-01-01T00:00:00Z", "2027-01-01T06:00:00Z"
    assert ask(OPERATOR, "CLUBS") == ["OK 1", f"bay active={E0} download={E1} switches=0/2 held=3"]
    assert ask(OPERATOR, "EDITIONS") == [
        "OK 2",
        f"{E0} pieces=2 bytes=7200 committed=0",
        f"{E1} pieces=2 bytes=7200 committed=1",
    ]
    assert ask(OPERATOR, "REGIONS") == ["OK 1", f"main newest={E1} clubs=1 behind=1"]
    old = []
    for started, shown in [(E1, E0), (E0, "none")]:
        old += [
            f"at 2027-01-09T12:43:33Z: {started} start,"
            " because there is no other edition to choose",
            f"active={shown} download=none switches=0/2 speed=1"
            " window_opens=2:00:00 window_closes=8:00:00",
            f"option {started} missing=7200 ready=2:00:00 newest_ready=2:00:00 lag=0:00:00",
        ]
    assert why(10) == old

    assert ask(CLUB, "PLAN 1") == [f"OK {E1} finish"]
    assert why(10) == old
    assert ask(CLUB, f"GOT {hashlib.sha256(b'd' * 3_600).hexdigest()}") == ["OK"]
    assert ask(CLUB, f"ACTIVATE {E1}") == ["OK"]

# The same club is moved, and the server is killed and started again on the upgraded data.
with server_on("one_series", "moved"):
    piece = hashlib.sha256(b"c" * 3_600).hexdigest()
    assert ask(OPERATOR, f"PUBLISH north/{E1} {piece}") == ["OK"]
    assert ask(OPERATOR, "ASSIGN bay north") == ["OK"]

with server_in("moved"):
    assert ask(CLUB, "PLAN 1") == [f"OK north/{E1} switch"]
    assert why(10)[3:] == old
    assert ask(CLUB, f"ACTIVATE north/{E1}") == ["OK"]

# The same club's download is withdrawn, and the server is killed and started again.
E2 = "2027-01-01T12:00:00Z"
with server_on("one_series", "withdrawn"):
    assert ask(OPERATOR, f"PUBLISH {E2} {piece}") == ["OK"]
    assert ask(OPERATOR, f"WITHDRAW {E1}") == ["OK"]

with server_in("withdrawn"):
    assert ask(OPERATOR, "EDITIONS")[2] == f"{E1} pieces=2 bytes=7200 committed=1 withdrawn"
    assert ask(CLUB, "PLAN 1") == [f"OK {E2} switch"]
    assert why(10)[0].endswith("because its download was withdrawn")
    assert why(10)[3:] == old
