#!/usr/bin/env python3
"""Fills memory, and then has as many clubs as README.md allows hold all the pieces that a club can:
those of its display, and of three downloads that share none.

It takes minutes. Run `stet build`, and then `PROGRAM=tmp/main slow/most_pieces.py`.
"""
import sys
from concurrent.futures import ThreadPoolExecutor
from pathlib import Path

sys.path.append(str(Path(__file__).parent.parent / "test"))
from harness import MAX_PIECE_SIZE, club_names, edition, piece, running_server

CLUBS = club_names(256 // 12)

with running_server("256M", CLUBS) as server, ThreadPoolExecutor(len(CLUBS)) as pool:
    operator = server.sign_in("operator")
    for coast in range(4):
        names = [operator.put(piece(coast * 1000 + number, 2000)) for number in range(1000)]
        for number in range(8):
            operator.publish(edition(coast * 8 + number, f"coast-{coast}"), names)
    largest = operator.put(piece(0, MAX_PIECE_SIZE))
    operator.fill_memory()
    operator.fill_memory(2000)

    # Each club also has a connection that's stuck partway through a piece.
    clubs = [server.sign_in(name) for name in CLUBS]
    for name in CLUBS:
        server.sign_in(name).socket.sendall(f"GET {largest}\n".encode() * 100)

    def download(club, activates):
        name, _ = club.ask("PLAN 300")
        club.report_all(name)
        assert club.ask("PLAN 300") == [name, "finish"]
        if activates:
            club.ask(f"ACTIVATE {name}")

    for coast, activates in enumerate([True, False, False, True]):
        for name in CLUBS:
            operator.ask(f"ASSIGN {name} coast-{coast}")
        list(pool.map(download, clubs, [activates] * len(CLUBS)))
