#!/usr/bin/env python3
"""Runs the built server on real sockets: the largest bundle, a kill, many clubs and regions,
and full memory.

The test runner sets PROGRAM and PORT.
"""
import hashlib
import os
import socket
import subprocess
import time
from concurrent.futures import ThreadPoolExecutor

MAX_PIECES, MAX_PIECE_SIZE, CLUB_COUNT, REGION_COUNT = 1000, 256 << 10, 100, 500
LONGEST_NAMES = ["x" * 32, "y" * 32]
PORT = int(os.environ["PORT"])


def token(name):
    return f"{name}-0123456789abcdef"


def edition(hour):
    return f"2020-01-01T{hour:02}:00:00Z"


def start_server(folder="data", **settings):
    clubs = ",".join(f"club{i}:{token(f'club{i}')}" for i in range(CLUB_COUNT))
    env = dict(os.environ, OPERATORS=f"operator:{token('operator')}", CLUBS=clubs, **settings)
    command = [os.environ["PROGRAM"], "--listen", f"127.0.0.1:{PORT}", "--data", folder]
    server = subprocess.Popen(command, env=env, stdout=subprocess.PIPE)
    assert server.stdout.readline().startswith(b"listening on")
    return server


class Caller:
    def __init__(self, name):
        self.socket = socket.create_connection(("127.0.0.1", PORT), timeout=60)
        self.replies = self.socket.makefile("rb")
        self.ask(f"{'OPERATOR' if name == 'operator' else 'CLUB'} {token(name)}")

    def ask(self, request, body=b""):
        """Returns the words after OK."""
        self.socket.sendall(request.encode() + b"\n" + body)
        words = self.replies.readline().decode().split()
        assert words[:1] == ["OK"], (request[:80], words)
        return words[1:]

    def listing(self, request):
        [count] = self.ask(request)
        return [self.replies.readline().decode().split() for _ in range(int(count))]

    def put(self, piece):
        [name] = self.ask(f"PUT {len(piece)}", piece)
        assert name == hashlib.sha256(piece).hexdigest()
        return name

    def publish(self, hour, names):
        self.ask(f"PUBLISH {edition(hour)} {' '.join(names)}")

    def fetch(self, hour, limit=MAX_PIECES):
        """Fetches and checks the pieces that are needed, and returns how many there were."""
        manifest = self.listing(f"MANIFEST {edition(hour)}")
        needed = [name for name, _, status in manifest if status == "needed"][:limit]
        for name in needed:
            [size] = self.ask(f"GET {name}")
            assert hashlib.sha256(self.replies.read(int(size))).hexdigest() == name
            self.ask(f"GOT {name}")
        return len(needed)


def largest_piece(number):
    return number.to_bytes(4, "big") * (MAX_PIECE_SIZE // 4)


def begin_largest_bundle():
    operator, club = Caller("operator"), Caller("club0")
    names = [operator.put(largest_piece(i)) for i in range(MAX_PIECES)]
    operator.publish(0, names)
    assert club.ask("PLAN 1") == [edition(0), "start"]
    assert club.fetch(0, limit=600) == 600

    # Each of these changes one of the pieces that the club still needs.
    for hour in range(1, 9):
        names[-hour] = operator.put(largest_piece(MAX_PIECES + hour))
        operator.publish(hour, names)


def finish_largest_bundle():
    operator, club = Caller("operator"), Caller("club0")
    assert club.ask("PLAN 1000000000000") == [edition(8), "skip"]
    assert club.fetch(8) == 400
    club.ask(f"ACTIVATE {edition(8)}")
    assert len(operator.listing("WHY club0 1")) == 2 + 9
    assert len(operator.listing("EDITIONS")) >= 8


def repair_largest_bundle():
    club = Caller("club0")
    for name, _, _ in club.listing(f"MANIFEST {edition(8)}")[-100:]:
        club.ask(f"LOST {name}")
    assert club.fetch(8) == 100
    assert club.fetch(8) == 0
    assert club.ask("PLAN 1") == ["current"]


def serve_many_clubs():
    operator = Caller("operator")
    operator.publish(9, [operator.put(bytes([i]) * 1000) for i in range(10)])

    def catch_up(number):
        club = Caller(f"club{number}")
        assert club.ask("PLAN 500")[0] == edition(9)
        assert club.fetch(9) == 10
        club.ask(f"ACTIVATE {edition(9)}")

    with ThreadPoolExecutor(CLUB_COUNT) as pool:
        list(pool.map(catch_up, range(CLUB_COUNT)))
    clubs = operator.listing("CLUBS")
    assert [row[1] for row in clubs] == [f"active={edition(9)}"] * CLUB_COUNT


def serve_many_regions():
    operator = Caller("operator")
    piece = operator.put(b"swell")
    regions = [f"coast-{number:026}" for number in range(REGION_COUNT)]

    def publish_series(region):
        caller = Caller("operator")
        for hour in range(10, 19):
            caller.ask(f"PUBLISH {region}/{edition(hour)} {piece}")
        caller.socket.close()

    with ThreadPoolExecutor(20) as pool:
        list(pool.map(publish_series, regions))
    for number in range(CLUB_COUNT):
        operator.ask(f"ASSIGN club{number} {regions[number]}")
        club = Caller(f"club{number}")
        assert club.ask("PLAN 500") == [f"{regions[number]}/{edition(18)}", "skip"]
    assert [row[0] for row in operator.listing("REGIONS")] == ["main"] + regions + LONGEST_NAMES
    assert len(operator.listing("EDITIONS")) >= 8 * REGION_COUNT


def move_during_largest_bundle():
    """The longest line that PUBLISH can have, and a switch from one largest bundle to another."""
    operator, club = Caller("operator"), Caller("club0")
    names = [name for name, _, _ in club.listing(f"MANIFEST {edition(8)}")]
    for region in LONGEST_NAMES:
        for hour in range(9, 17):
            operator.ask(f"PUBLISH {region}/{edition(hour)} {' '.join(names)}")
        operator.ask(f"ASSIGN club0 {region}")
        assert club.ask("PLAN 1") == [f"{region}/{edition(16)}", "skip"]
    operator.ask("ASSIGN club0 main")


def withdraw_largest_bundles():
    operator, region = Caller("operator"), LONGEST_NAMES[0]
    for hour in range(9, 16):
        operator.ask(f"WITHDRAW {region}/{edition(hour)}")


def find_largest_bundles_withdrawn():
    region = LONGEST_NAMES[0]
    names = [row[0] for row in Caller("operator").listing("EDITIONS")]
    assert [name for name in names if name.startswith(region)] == [f"{region}/{edition(16)}"]


def finish_when_full():
    operator = Caller("operator")
    names = [operator.put(largest_piece(i)) for i in range(10)]
    operator.publish(0, names)
    operator.ask(f"PUBLISH north/{edition(0)} {' '.join(names)}")
    for hour in range(2):
        operator.ask(f"PUBLISH east/{edition(hour)} {' '.join(names * (MAX_PIECES // 10))}")
    for number in range(10, MAX_PIECES):
        operator.socket.sendall(f"PUT {MAX_PIECE_SIZE}\n".encode() + largest_piece(number))
        reply = operator.replies.readline()
        if not reply.startswith(b"OK"):
            break
    assert reply == b"ERR full\n"

    operator.ask(f"WITHDRAW east/{edition(0)}")
    assert f"east/{edition(0)}" not in [row[0] for row in operator.listing("EDITIONS")]

    for number in range(20):
        club = Caller(f"club{number}")
        assert club.ask("PLAN 500") == [edition(0), "start"]
        assert club.fetch(0) == 10
        club.ask(f"ACTIVATE {edition(0)}")

    operator.ask("ASSIGN club20 north")
    assert Caller("club20").ask("PLAN 500") == [f"north/{edition(0)}", "start"]


def timed(step):
    began = time.monotonic()
    result = step()
    print(f"{step.__name__}: {time.monotonic() - began:.1f} s")
    return result


server = start_server()
try:
    timed(begin_largest_bundle)
    server.kill()
    server.wait()
    server = timed(start_server)
    timed(finish_largest_bundle)
    timed(repair_largest_bundle)
    timed(move_during_largest_bundle)
    timed(serve_many_clubs)
    timed(serve_many_regions)
    timed(withdraw_largest_bundles)
    server.kill()
    server.wait()
    server = timed(start_server)
    timed(find_largest_bundles_withdrawn)
    server.terminate()
    assert server.wait(timeout=30) == 0

    server = start_server("small", STET_MEMORY="128M")
    timed(finish_when_full)
finally:
    server.kill()
