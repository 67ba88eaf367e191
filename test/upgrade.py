#!/usr/bin/env python3
"""Starts the built server on data from earlier releases, which is in data/."""
from pathlib import Path

from harness import edition, hash_of, running_server

# That data has the editions and pieces of the tests in src/scenarios/.
E = [edition(number, year=2027) for number in range(10)]
PIECE_C, PIECE_D = hash_of(b"c" * 3_600), hash_of(b"d" * 3_600)


def server_on(name):
    return running_server(clubs=["bay"], archive=Path(__file__).parent / "data" / f"{name}.tar.xz")


def operator_and_bay(server):
    return server.sign_in("operator"), server.sign_in("bay")


def lags(record):
    return [line.split("lag=")[1] for line in record[2:]]


def old_choice_keeps_its_six_hour_window():
    """This release's window was always six hours. The bay club shows the first of nine editions,
    and has been told to start the second. They're the `series` of src/scenarios/choosing.tests."""
    with server_on("six_hour_window") as server:
        operator, bay = operator_and_bay(server)
        old = operator.lines("WHY bay 1")
        assert old[0].endswith(
            f": {E[1]} start, because the display lags 42:00:00 on average,"
            f" against 48:00:00 with {E[2]}"
        ), old
        assert old[1].endswith(" window_opens=12:00:00 window_closes=18:00:00"), old
        assert lags(old) == ["42:00:00"] + ["48:00:00"] * 7, old

        assert bay.ask("PLAN 5") == [E[8], "skip"]
        new = operator.lines("WHY bay 1")
        assert f": {E[8]} skip, because" in new[0], new
        assert new[1].endswith(" window_opens=12:00:00 window_closes=48:00:00"), new
        assert operator.lines("WHY bay 2") == new + old


def blank_club_can_repeat_a_plan():
    """This release saved no time for a blank display. The bay club has never activated, and has
    been told to start edition 0, which is the only one."""
    with server_on("blank_download") as server:
        operator, bay = operator_and_bay(server)
        old = operator.lines("WHY bay 1")
        assert old[1].endswith(" window_opens=12:00:00 window_closes=18:00:00"), old

        # These are the editions of `publish_unrelated` in src/scenarios/harness.tests.
        for number in range(1, 10):
            size = {6: 36_000, 8: 39_600}.get(number, 43_200)
            operator.publish(E[number], [operator.put(b"%02d" % number * (size // 2))])

        assert bay.ask("PLAN 1") == [E[8], "skip"]
        new = operator.lines("WHY bay 1")
        assert lags(new)[-2:] == ["10:42:52", "11:08:35"], new
        assert bay.ask("PLAN 1") == [E[8], "finish"]
        assert operator.lines("WHY bay 2") == new + old


def record_of_start(started, shown):
    return [
        f"at 2027-01-09T12:43:33Z: {started} start, because there is no other edition to choose",
        f"active={shown} download=none switches=0/2 speed=1"
        " window_opens=2:00:00 window_closes=8:00:00",
        f"option {started} missing=7200 ready=2:00:00 newest_ready=2:00:00 lag=0:00:00",
    ]


# The rest use "one_series", from a release that had no regions. The bay club shows edition 0, which
# is the pieces a and b. It has started edition 1, which is c and d, and holds c.
ONE_SERIES_RECORDS = record_of_start(E[1], E[0]) + record_of_start(E[0], "none")


def one_series_opens_in_main():
    """That release gave these very replies to CLUBS, EDITIONS and WHY."""
    with server_on("one_series") as server:
        operator, bay = operator_and_bay(server)
        assert operator.lines("CLUBS") == [f"bay active={E[0]} download={E[1]} switches=0/2 held=3"]
        assert operator.lines("EDITIONS") == [
            f"{E[0]} pieces=2 bytes=7200 committed=0",
            f"{E[1]} pieces=2 bytes=7200 committed=1",
        ]
        assert operator.lines("REGIONS") == [f"main newest={E[1]} clubs=1 behind=1"]
        assert operator.lines("WHY bay 10") == ONE_SERIES_RECORDS

        assert bay.ask("PLAN 1") == [E[1], "finish"]
        assert operator.lines("WHY bay 10") == ONE_SERIES_RECORDS
        assert bay.ask(f"GOT {PIECE_D}") == []
        assert bay.ask(f"ACTIVATE {E[1]}") == []


def move_in_old_data_survives_a_kill():
    north = edition(1, "north", year=2027)
    with server_on("one_series") as server:
        operator = server.sign_in("operator")
        operator.publish(north, [PIECE_C])
        assert operator.ask("ASSIGN bay north") == []

        server.restart()
        operator, bay = operator_and_bay(server)
        assert bay.ask("PLAN 1") == [north, "switch"]
        assert operator.lines("WHY bay 10")[3:] == ONE_SERIES_RECORDS
        assert bay.ask(f"ACTIVATE {north}") == []


def withdrawal_in_old_data_survives_a_kill():
    with server_on("one_series") as server:
        operator = server.sign_in("operator")
        operator.publish(E[2], [PIECE_C])
        assert operator.ask(f"WITHDRAW {E[1]}") == []

        server.restart()
        operator, bay = operator_and_bay(server)
        assert operator.lines("EDITIONS")[1] == f"{E[1]} pieces=2 bytes=7200 committed=1 withdrawn"
        assert bay.ask("PLAN 1") == [E[2], "switch"]
        records = operator.lines("WHY bay 10")
        assert records[0].endswith("because its download was withdrawn")
        assert records[3:] == ONE_SERIES_RECORDS


old_choice_keeps_its_six_hour_window()
blank_club_can_repeat_a_plan()
one_series_opens_in_main()
move_in_old_data_survives_a_kill()
withdrawal_in_old_data_survives_a_kill()
