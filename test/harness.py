"""Starts the built server for a script, and talks to it. PROGRAM names the build."""
import datetime
import hashlib
import os
import socket
import subprocess
import tarfile
import tempfile
from contextlib import contextmanager

MAX_PIECES, MAX_PIECE_SIZE = 1000, 256 << 10


def token(name):
    return f"{name}-0123456789abcdef"


def sign_in_line(name):
    return f"{'OPERATOR' if name == 'operator' else 'CLUB'} {token(name)}"


def club_names(count):
    return [f"club{number}" for number in range(count)]


def edition(number, region=None, year=2024):
    """Editions are six hours apart, from the start of a year. The default leaves time for
    thousands of them before today."""
    issued = datetime.datetime(year, 1, 1) + datetime.timedelta(hours=6 * number)
    return f"{region}/{issued.isoformat()}Z" if region else f"{issued.isoformat()}Z"


def piece(number, size):
    return number.to_bytes(8, "big").ljust(size, b"x")


def hash_of(contents):
    return hashlib.sha256(contents).hexdigest()


class Caller:
    """One connection to the server."""

    def __init__(self, address):
        self.socket = socket.create_connection(address, timeout=60)
        self.replies = self.socket.makefile("rb")

    def close(self):
        self.replies.close()
        self.socket.close()

    def send(self, request, body=b""):
        """Returns the words of the reply."""
        self.socket.sendall(request.encode() + b"\n" + body)
        return self.replies.readline().decode().split()

    def ask(self, request, body=b""):
        """Returns the words after OK."""
        words = self.send(request, body)
        assert words[:1] == ["OK"], (request[:80], words)
        return words[1:]

    def offer(self, request, body=b""):
        """Like `ask`, but returns None if the server is full."""
        words = self.send(request, body)
        assert words[:1] == ["OK"] or words == ["ERR", "full"], (request[:80], words)
        return words[1:] if words[0] == "OK" else None

    def lines(self, request):
        """Returns the lines of a listing."""
        [count] = self.ask(request)
        return [self.replies.readline().decode().strip() for _ in range(int(count))]

    def listing(self, request):
        """Returns the words of each line of a listing."""
        return [line.split() for line in self.lines(request)]

    def put(self, contents):
        """Returns the piece's name."""
        [name] = self.ask(f"PUT {len(contents)}", contents)
        assert name == hash_of(contents)
        return name

    def publish(self, name, piece_names):
        assert self.ask(f"PUBLISH {name} {' '.join(piece_names)}") == []

    def publish_series(self, count):
        """Publishes editions of 1,000 pieces, each with one new piece in place of one of the
        last's. Returns how many were accepted."""
        names = [self.put(piece(number, 2000)) for number in range(1000)]
        for number in range(count):
            stored = self.offer("PUT 2000", piece(1000 + number, 2000))
            if stored is None:
                return number
            [names[number % 1000]] = stored
            if self.offer(f"PUBLISH {edition(number)} {' '.join(names)}") is None:
                return number
        return count

    def fill_memory(self, size=MAX_PIECE_SIZE):
        """Uploads different pieces until one is refused. Returns how many were accepted."""
        count = 0
        while self.offer(f"PUT {size}", piece(10**9 + count, size)):
            count += 1
        return count

    def fetch(self, name, limit=MAX_PIECES):
        """Fetches, checks and reports an edition's needed pieces. Returns how many there were."""
        manifest = self.listing(f"MANIFEST {name}")
        needed = [piece_name for piece_name, _, status in manifest if status == "needed"][:limit]
        for piece_name in needed:
            [size] = self.ask(f"GET {piece_name}")
            assert hash_of(self.replies.read(int(size))) == piece_name
            self.ask(f"GOT {piece_name}")
        return len(needed)

    def report_all(self, name):
        """Sends GOT for each of an edition's pieces, without fetching them."""
        for piece_name, _, _ in self.listing(f"MANIFEST {name}"):
            self.ask(f"GOT {piece_name}")


class Server:
    """The built server on one data folder. It can be stopped and started again."""

    def __init__(self, folder, settings):
        self.folder, self.settings = folder, settings
        self.process, self.address, self.callers = None, None, []

    def start(self):
        command = [os.environ["PROGRAM"], "--listen", "127.0.0.1:0", "--data", self.folder]
        env = os.environ | self.settings
        self.process = subprocess.Popen(command, env=env, stdout=subprocess.PIPE)
        greeting = self.process.stdout.readline()
        assert greeting.startswith(b"listening on"), greeting
        self.address = ("127.0.0.1", int(greeting.split(b":")[-1]))

    def stop(self):
        """Asks it to shut down, which it has to do cleanly."""
        self.process.terminate()
        assert self.process.wait(timeout=30) == 0

    def kill(self):
        if self.process:
            self.process.kill()
            self.process.wait()
        while self.callers:
            self.callers.pop().close()

    def restart(self):
        """Kills it, and starts it again on the same folder."""
        self.kill()
        self.start()

    def connect(self):
        """Returns a caller who hasn't signed in."""
        caller = Caller(self.address)
        self.callers.append(caller)
        return caller

    def sign_in(self, name):
        """The name is "operator", or a club's."""
        caller = self.connect()
        assert caller.ask(sign_in_line(name)) == []
        return caller


@contextmanager
def running_server(memory=None, clubs=club_names(20), archive=None):
    """Gives a Server that has been started on a new folder, and kills it afterward. The folder is
    empty, unless there's an archive to unpack in it."""
    settings = {
        "OPERATORS": f"operator:{token('operator')}",
        "CLUBS": ",".join(f"{name}:{token(name)}" for name in clubs),
    }
    if memory:
        settings["STET_MEMORY"] = memory
    with tempfile.TemporaryDirectory(dir=".") as folder:
        if archive:
            with tarfile.open(archive) as contents:
                contents.extractall(folder)
        server = Server(folder, settings)
        try:
            server.start()
            yield server
        finally:
            server.kill()
