#!/usr/bin/env python3
"""Fills memory, and then has as many clubs as README.md allows hold all the pieces that a club can:
those of its display, and of three downloads that share none.

It takes minutes. Run `stet build`, and then `PROGRAM=tmp/main slow/most_pieces.py`.
"""
import sys
from concurrent.futures import ThreadPoolExecutor
from pathlib import Path

sys.path.append(str(Path(__file__).parent.parent / "test"))
from harness import edition, piece, server

CLUB_COUNT = 256 // 12

with server("256M", CLUB_COUNT) as sign_in, ThreadPoolExecutor(CLUB_COUNT) as pool:
    operator = sign_in("operator")
    for coast in range(4):
        names = [operator.put(piece(coast * 1000 + number, 2000)) for number in range(1000)]
        for number in range(8):
            operator.ask(f"PUBLISH coast-{coast}/{edition(coast * 8 + number)} {' '.join(names)}")
    largest = operator.put(piece(0, 256 << 10))
    operator.fill_memory()
    operator.fill_memory(2000)

    # Each club also has a connection that's stuck partway through a piece.
    clubs = [sign_in(f"club{number}") for number in range(CLUB_COUNT)]
    for number in range(CLUB_COUNT):
        sign_in(f"club{number}").socket.sendall(f"GET {largest}\n".encode() * 100)

    def download(club, activates):
        name, _ = club.ask("PLAN 300")
        club.report_all(name)
        assert club.ask("PLAN 300") == [name, "finish"]
        if activates:
            club.ask(f"ACTIVATE {name}")

    for coast, activates in enumerate([True, False, False, True]):
        for number in range(CLUB_COUNT):
            operator.ask(f"ASSIGN club{number} coast-{coast}")
        list(pool.map(download, clubs, [activates] * CLUB_COUNT))
