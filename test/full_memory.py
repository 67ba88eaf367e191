#!/usr/bin/env python3
"""Fills the built server's memory, which a scenario test has no limit on, and has clubs finish."""
from concurrent.futures import ThreadPoolExecutor

from harness import edition, piece, server


def finish_together(sign_in, club_count):
    def finish(number):
        club = sign_in(f"club{number}")
        name, _ = club.ask("PLAN 300")
        club.report_all(name)
        club.ask(f"ACTIVATE {name}")

    with ThreadPoolExecutor(club_count) as pool:
        list(pool.map(finish, range(club_count)))


def one_club_finishes_200_pieces():
    with server("1G") as sign_in:
        operator = sign_in("operator")
        names = [operator.put(piece(number, 100_000)) for number in range(200)]
        operator.ask(f"PUBLISH {edition(0)} {' '.join(names)}")
        operator.fill_memory()
        finish_together(sign_in, 1)


def twenty_clubs_finish_1000_pieces():
    with server("256M") as sign_in:
        operator = sign_in("operator")
        assert operator.publish_series(8) == 8
        operator.fill_memory()
        finish_together(sign_in, 20)


one_club_finishes_200_pieces()
twenty_clubs_finish_1000_pieces()
