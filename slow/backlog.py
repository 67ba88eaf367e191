#!/usr/bin/env python3
"""Publishes an archive between two sweeps, and watches it go while a club is busy.

It waits for real sweeps, so it takes minutes. Run `stet build`, and then
`PROGRAM=tmp/main slow/backlog.py`.
"""
import sys
import time
from concurrent.futures import ThreadPoolExecutor
from pathlib import Path

sys.path.append(str(Path(__file__).parent.parent / "test"))
from harness import edition, piece, running_server


def clear_backlog(memory, count):
    with running_server(memory) as server:
        operator, club = server.sign_in("operator"), server.sign_in("club0")
        names = [operator.put(piece(number, 3600)) for number in range(3)]
        north = [edition(number, "north") for number in range(9)]
        for name in north:
            operator.publish(name, names)
        operator.ask("ASSIGN club0 north")
        assert club.ask("PLAN 1") == [north[8], "skip"]

        accepted = operator.publish_series(count)
        assert memory or accepted == count
        kept = [edition(number) for number in range(accepted - 8, accepted)] + north[1:]
        began, slowest = time.monotonic(), 0
        while [row[0] for row in operator.listing("EDITIONS")] != kept:
            assert time.monotonic() - began < 300, (memory, "the backlog is still there")
            for verb in ["GOT", "LOST"] * 5:
                asked = time.monotonic()
                club.ask(f"{verb} {names[0]}")
                slowest = max(slowest, time.monotonic() - asked)
                assert slowest < 2, (memory, f"the club waited {slowest:.0f} s")
                time.sleep(0.2)

        # The room that was freed can be used again.
        operator.publish(edition(accepted), names)
        took = time.monotonic() - began
        print(f"{memory}: {accepted} editions, gone in {took:.0f} s, longest wait {slowest:.2f} s")


CASES = [(None, 2920), ("256M", 1460), ("64M", 1460)]
with ThreadPoolExecutor() as pool:
    runs = [pool.submit(clear_backlog, *case) for case in CASES]
failures = [run.exception() for run in runs if run.exception()]
assert not failures, failures
