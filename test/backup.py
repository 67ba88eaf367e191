#!/usr/bin/env python3
"""Takes a backup and restores it, as README.md says to."""
import shutil
import tempfile

from harness import edition, piece, running_server

with running_server(clubs=["bay"]) as server, tempfile.TemporaryDirectory(dir=".") as spare:
    backup = f"{spare}/backup"
    operator, bay = server.sign_in("operator"), server.sign_in("bay")
    a, b, c = [operator.put(piece(number, 3600)) for number in range(3)]
    operator.publish(edition(0), [a, b])
    assert bay.ask("PLAN 1") == [edition(0), "start"]
    bay.ask(f"GOT {a}")

    server.stop()
    shutil.copytree(server.folder, backup)
    server.start()

    # The restore loses all of this.
    operator, bay = server.sign_in("operator"), server.sign_in("bay")
    bay.ask(f"GOT {b}")
    bay.ask(f"ACTIVATE {edition(0)}")
    operator.publish(edition(1), [c])

    server.stop()
    shutil.rmtree(server.folder)
    shutil.copytree(backup, server.folder)
    server.start()

    operator, bay = server.sign_in("operator"), server.sign_in("bay")
    assert operator.lines("EDITIONS") == [f"{edition(0)} pieces=2 bytes=7200 committed=1"]
    assert bay.ask("STATUS") == ["active=none", f"download={edition(0)}", "switches=0/2"]
    assert bay.lines(f"MANIFEST {edition(0)}") == [f"{a} 3600 held", f"{b} 3600 needed"]
