#!/usr/bin/env python3
"""Runs the built server on real sockets: the largest bundle, a kill, and many clubs and regions.

The steps share one server, and each goes on from where the last left it.
"""
import time
from concurrent.futures import ThreadPoolExecutor

from harness import MAX_PIECE_SIZE, MAX_PIECES, Server, club_names, edition, piece, running_server

CLUBS = club_names(100)
REGION_COUNT = 500
LONGEST_NAMES = ["x" * 32, "y" * 32]


def begin_largest_bundle(server):
    operator, club = server.sign_in("operator"), server.sign_in("club0")
    names = [operator.put(piece(number, MAX_PIECE_SIZE)) for number in range(MAX_PIECES)]
    operator.publish(edition(0), names)
    assert club.ask("PLAN 1") == [edition(0), "start"]
    assert club.fetch(edition(0), limit=600) == 600

    # Each of these changes one of the pieces that the club still needs.
    for number in range(1, 9):
        names[-number] = operator.put(piece(MAX_PIECES + number, MAX_PIECE_SIZE))
        operator.publish(edition(number), names)


def finish_largest_bundle(server):
    operator, club = server.sign_in("operator"), server.sign_in("club0")
    assert club.ask("PLAN 1000000000000") == [edition(8), "skip"]
    assert club.fetch(edition(8)) == 400
    club.ask(f"ACTIVATE {edition(8)}")
    assert len(operator.listing("WHY club0 1")) == 2 + 9
    assert len(operator.listing("EDITIONS")) >= 8


def repair_largest_bundle(server):
    club = server.sign_in("club0")
    for name, _, _ in club.listing(f"MANIFEST {edition(8)}")[-100:]:
        club.ask(f"LOST {name}")
    assert club.fetch(edition(8)) == 100
    assert club.fetch(edition(8)) == 0
    assert club.ask("PLAN 1") == ["current"]


def move_during_largest_bundle(server):
    """The longest line that PUBLISH can have, and a switch from one largest bundle to another."""
    operator, club = server.sign_in("operator"), server.sign_in("club0")
    names = [name for name, _, _ in club.listing(f"MANIFEST {edition(8)}")]
    for region in LONGEST_NAMES:
        for number in range(9, 17):
            operator.publish(edition(number, region), names)
        operator.ask(f"ASSIGN club0 {region}")
        assert club.ask("PLAN 1") == [edition(16, region), "skip"]
    operator.ask("ASSIGN club0 main")


def serve_many_clubs(server):
    operator = server.sign_in("operator")
    operator.publish(edition(9), [operator.put(piece(number, 1000)) for number in range(10)])

    def catch_up(name):
        club = server.sign_in(name)
        assert club.ask("PLAN 500")[0] == edition(9)
        assert club.fetch(edition(9)) == 10
        club.ask(f"ACTIVATE {edition(9)}")

    with ThreadPoolExecutor(len(CLUBS)) as pool:
        list(pool.map(catch_up, CLUBS))
    assert [row[1] for row in operator.listing("CLUBS")] == [f"active={edition(9)}"] * len(CLUBS)


def serve_many_regions(server):
    operator = server.sign_in("operator")
    names = [operator.put(b"swell")]
    regions = [f"coast-{number:026}" for number in range(REGION_COUNT)]

    def publish_nine(region):
        caller = server.sign_in("operator")
        for number in range(10, 19):
            caller.publish(edition(number, region), names)
        caller.close()

    with ThreadPoolExecutor(20) as pool:
        list(pool.map(publish_nine, regions))
    for club, region in zip(CLUBS, regions):
        operator.ask(f"ASSIGN {club} {region}")
        assert server.sign_in(club).ask("PLAN 500") == [edition(18, region), "skip"]
    assert [row[0] for row in operator.listing("REGIONS")] == ["main"] + regions + LONGEST_NAMES
    assert len(operator.listing("EDITIONS")) >= 8 * REGION_COUNT


def withdraw_largest_bundles(server):
    operator = server.sign_in("operator")
    for number in range(9, 16):
        operator.ask(f"WITHDRAW {edition(number, LONGEST_NAMES[0])}")


def find_largest_bundles_withdrawn(server):
    region = LONGEST_NAMES[0]
    names = [row[0] for row in server.sign_in("operator").listing("EDITIONS")]
    assert [name for name in names if name.startswith(region)] == [edition(16, region)]


STEPS = [
    begin_largest_bundle,
    Server.restart,
    finish_largest_bundle,
    repair_largest_bundle,
    move_during_largest_bundle,
    serve_many_clubs,
    serve_many_regions,
    withdraw_largest_bundles,
    Server.restart,
    find_largest_bundles_withdrawn,
    Server.stop,
]

with running_server(clubs=CLUBS) as server:
    for step in STEPS:
        began = time.monotonic()
        step(server)
        print(f"{step.__name__}: {time.monotonic() - began:.1f} s")
