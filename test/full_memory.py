#!/usr/bin/env python3
"""Fills the built server's memory, which a scenario test has no limit on, and has clubs finish."""
import threading
from concurrent.futures import ThreadPoolExecutor

from harness import MAX_PIECE_SIZE, MAX_PIECES, club_names, edition, piece, running_server


def finish_together(server, club_count):
    def finish(number):
        club = server.sign_in(f"club{number}")
        name, _ = club.ask("PLAN 300")
        club.report_all(name)
        club.ask(f"ACTIVATE {name}")

    with ThreadPoolExecutor(club_count) as pool:
        list(pool.map(finish, range(club_count)))


def one_club_finishes_200_pieces():
    with running_server("1G") as server:
        operator = server.sign_in("operator")
        names = [operator.put(piece(number, 100_000)) for number in range(200)]
        operator.publish(edition(0), names)
        operator.fill_memory()
        finish_together(server, 1)


def twenty_clubs_finish_1000_pieces():
    with running_server("256M") as server:
        operator = server.sign_in("operator")
        assert operator.publish_series(8) == 8
        operator.fill_memory()
        finish_together(server, 20)


def largest_download_is_withdrawn():
    with running_server("256M") as server:
        operator, club = server.sign_in("operator"), server.sign_in("club0")
        assert operator.publish_series(1) == 1
        assert club.ask("PLAN 300") == [edition(0), "start"]
        operator.publish(edition(1), [operator.put(b"swell")])
        operator.fill_memory()
        operator.fill_memory(2000)
        operator.ask(f"WITHDRAW {edition(0)}")
        assert operator.listing("EDITIONS")[0][-2:] == ["committed=1", "withdrawn"]
        club.report_all(edition(0))
        assert club.ask("PLAN 300") == [edition(1), "switch"]


def clubs_finish_in_turn_on_a_small_server():
    """The operator can also withdraw an edition of the most pieces, and move a club."""
    clubs = club_names(100)
    with running_server("128M", clubs) as server:
        operator = server.sign_in("operator")
        names = [operator.put(piece(number, MAX_PIECE_SIZE)) for number in range(10)]
        for name in [edition(0), edition(0, "north")]:
            operator.publish(name, names)
        for number in range(2):
            operator.publish(edition(number, "east"), names * (MAX_PIECES // 10))
        assert operator.fill_memory() < 990

        operator.ask(f"WITHDRAW {edition(0, 'east')}")
        assert edition(0, "east") not in [row[0] for row in operator.listing("EDITIONS")]

        for name in clubs[:20]:
            club = server.sign_in(name)
            assert club.ask("PLAN 500") == [edition(0), "start"]
            assert club.fetch(edition(0)) == 10
            club.ask(f"ACTIVATE {edition(0)}")
            club.close()

        operator.ask("ASSIGN club20 north")
        assert server.sign_in("club20").ask("PLAN 500") == [edition(0, "north"), "start"]


def uploads_are_refused_and_a_move_is_saved():
    """PUT is refused whatever it sends, and PUBLISH only if nothing else is wrong with it."""
    with running_server("264M") as server:
        operator = server.sign_in("operator")
        a, b = [operator.put(piece(number, 3600)) for number in range(2)]
        north = edition(0, "north")
        operator.publish(edition(0), [a])
        operator.publish(north, [b])
        operator.fill_memory()

        # The measure of memory in use wavers, so right at the mark an upload may yet be accepted.
        # With a little less memory, the server stays past it.
        server.settings["STET_MEMORY"] = "256M"
        server.restart()
        operator = server.sign_in("operator")
        assert operator.fill_memory() == 0
        assert operator.send("PUT 3600", piece(0, 3600)) == ["ERR", "full"]
        assert operator.send(f"PUBLISH {edition(1)} {a}") == ["ERR", "full"]
        assert operator.send(f"PUBLISH {edition(0)} {b}") == ["ERR", "taken"]
        assert operator.send(f"PUBLISH {edition(0, year=2207)} {a}") == ["ERR", "future"]
        assert operator.send(f"WITHDRAW {edition(0)}") == ["ERR", "newest"]
        operator.ask("ASSIGN club0 north")

        server.restart()
        club = server.sign_in("club0")
        assert club.ask("PLAN 1") == [north, "start"]
        club.ask(f"GOT {b}")
        club.ask(f"ACTIVATE {north}")


def clubs_finish_during_a_flood(request_for):
    """As many operators as README.md allows fill memory at once, and go on trying."""
    with running_server("256M") as server, ThreadPoolExecutor(64) as pool:
        operator = server.sign_in("operator")
        is_full, is_over = threading.Event(), threading.Event()
        assert operator.publish_series(8) == 8
        names = [row[0] for row in server.sign_in("club0").listing(f"MANIFEST {edition(0)}")]

        def flood(sender):
            caller, number = server.sign_in("operator") if sender else operator, 0
            while not is_over.is_set():
                number += 1
                if caller.offer(*request_for(sender, number, names)) is None:
                    is_full.set()
                    is_over.wait(1)

        floods = [pool.submit(flood, sender) for sender in range(64)]
        try:
            assert is_full.wait(120)
            finish_together(server, 5)
        finally:
            is_over.set()
        for each in floods:
            each.result()


def new_piece(size):
    return lambda sender, number, _: (f"PUT {size}", piece(sender << 32 | number, size))


def new_edition(sender, number, names):
    return (f"PUBLISH {edition(number, f'coast-{sender}')} {' '.join(names)}",)


def half_of_memory_is_accepted(size):
    """README.md's advice on room. A piece that's just over a power of two wastes the most."""
    with running_server("256M") as server:
        assert server.sign_in("operator").fill_memory(size) * (size + 300) >= 128 << 20, size


one_club_finishes_200_pieces()
twenty_clubs_finish_1000_pieces()
largest_download_is_withdrawn()
clubs_finish_in_turn_on_a_small_server()
uploads_are_refused_and_a_move_is_saved()
for request_for in [new_piece(MAX_PIECE_SIZE), new_piece(20_000), new_edition]:
    clubs_finish_during_a_flood(request_for)
for size in [16_385, 65_537, 131_073]:
    half_of_memory_is_accepted(size)
