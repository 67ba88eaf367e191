"""Starts the built server for a script, and talks to it. PROGRAM names the build."""
import datetime
import os
import socket
import subprocess
import tempfile
from contextlib import ExitStack, contextmanager


def token(name):
    return f"{name}-0123456789abcdef"


def edition(number, region=""):
    issued = datetime.datetime(2024, 1, 1) + datetime.timedelta(hours=6 * number)
    return f"{region}{issued.isoformat()}Z"


def piece(number, size):
    return number.to_bytes(8, "big").ljust(size, b"x")


class Caller:
    def __init__(self, connection, name):
        self.socket, self.replies = connection, connection.makefile("rb")
        self.ask(f"{'OPERATOR' if name == 'operator' else 'CLUB'} {token(name)}")

    def send(self, request, body=b""):
        """Returns the words of the reply."""
        self.socket.sendall(request.encode() + b"\n" + body)
        return self.replies.readline().decode().split()

    def ask(self, request, body=b""):
        """Returns the words after OK."""
        words = self.send(request, body)
        assert words[:1] == ["OK"], (request[:80], words)
        return words[1:]

    def offer(self, request, body=b""):
        """Like `ask`, but returns None if the server is full."""
        words = self.send(request, body)
        assert words[:1] == ["OK"] or words == ["ERR", "full"], (request[:80], words)
        return words[1:] if words[0] == "OK" else None

    def listing(self, request):
        [count] = self.ask(request)
        return [self.replies.readline().decode().split() for _ in range(int(count))]

    def put(self, contents):
        [name] = self.ask(f"PUT {len(contents)}", contents)
        return name

    def publish_series(self, count):
        """Publishes editions of 1,000 pieces, each with one new piece in place of one of the
        last's. Returns how many were accepted."""
        names = [self.put(piece(number, 2000)) for number in range(1000)]
        for number in range(count):
            stored = self.offer("PUT 2000", piece(1000 + number, 2000))
            if stored is None:
                return number
            [names[number % 1000]] = stored
            if self.offer(f"PUBLISH {edition(number)} {' '.join(names)}") is None:
                return number
        return count

    def fill_memory(self, size=256 << 10):
        """Uploads different pieces until one is refused. Returns how many were accepted."""
        count = 0
        while self.offer(f"PUT {size}", piece(10**9 + count, size)):
            count += 1
        return count

    def report_all(self, name):
        for piece_name, _, _ in self.listing(f"MANIFEST {name}"):
            self.ask(f"GOT {piece_name}")


@contextmanager
def server(memory=None, clubs=20):
    """Gives a function that signs in as "operator", or as "club0", "club1" and so on."""
    env = dict(
        os.environ,
        OPERATORS=f"operator:{token('operator')}",
        CLUBS=",".join(f"club{i}:{token(f'club{i}')}" for i in range(clubs)),
        **({"STET_MEMORY": memory} if memory else {}),
    )
    with ExitStack() as stack:
        folder = stack.enter_context(tempfile.TemporaryDirectory(dir="."))
        command = [os.environ["PROGRAM"], "--listen", "127.0.0.1:0", "--data", folder]
        process = stack.enter_context(subprocess.Popen(command, env=env, stdout=subprocess.PIPE))
        stack.callback(process.kill)
        address = ("127.0.0.1", int(process.stdout.readline().split(b":")[-1]))
        yield lambda name: Caller(stack.enter_context(socket.create_connection(address, 120)), name)
