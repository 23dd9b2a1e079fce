"""Runs two built servers on real sockets and a real disk, for the scripts in test/ and slow/.

PROGRAM is the built server's path. The servers listen on PORT and the port after it.
"""
import contextlib
import os
import random
import socket
import subprocess
import tempfile
import time
from concurrent.futures import ThreadPoolExecutor

PROGRAM = os.environ["PROGRAM"]
PORT = int(os.environ["PORT"])
TOKENS = {role: os.urandom(16).hex() for role in ("operator", "client", "peer")}
MAX_BLOCKS = MIB = 1 << 20
MAX_BLOCK_SIZE = 512 << 10
LONGEST_HISTORY = ",".join(f"{turn:032}:{(1 << 62) - 255 + turn}" for turn in range(256))
NEW_COPY = {
    "blocks": None,  # A caller has to give its size.
    "block_size": None,
    "active": "false",
    "discards": "false",
    "history": "-",
    "agreed": "blank:0",
    "changed": "-",
    "writing": "-",
    "missing": "-",
}


class Connection:
    def __init__(self, port, role):
        self.stream = socket.create_connection(("127.0.0.1", port), timeout=300).makefile("rwb")
        self.expect(f"AUTH {TOKENS[role]}", f"OK {role}")

    def send(self, line, data=b""):
        self.stream.write(line.encode() + b"\n" + data)
        self.stream.flush()

    def reply(self):
        return self.stream.readline().decode().strip()

    def expect(self, line, expected="OK", data=b""):
        self.send(line, data)
        reply = self.reply()
        assert reply == expected, f"{line[:80]} gave {reply[:200]}"

    def timed(self, line, data=b""):
        """Returns how many seconds it took to get an OK."""
        began = time.monotonic()
        self.expect(line, data=data)
        return time.monotonic() - began

    def meet(self, volume, expected, **fields):
        """Presents a report, which is that of a new copy on standby but for those fields."""
        report = " ".join(f"{name}={value}" for name, value in {**NEW_COPY, **fields}.items())
        self.expect(f"MEET {volume} {report}", expected)


class Server:
    def __init__(self, name, port, peer_port):
        self.name, self.port, self.peer_port = name, port, peer_port
        self.process = None
        self.folder = tempfile.TemporaryDirectory(prefix=f"{name}-", dir=".")

    def __enter__(self):
        return self

    def __exit__(self, *_):
        if self.process:
            self.kill()
        self.folder.cleanup()

    def start(self, **settings):
        tokens = ",".join(f"{role}:{token}" for role, token in TOKENS.items())
        self.process = subprocess.Popen(
            [PROGRAM, "--listen", f"127.0.0.1:{self.port}", "--peer", f"127.0.0.1:{self.peer_port}"],
            env=dict(os.environ, DATA=self.folder.name, TOKENS=tokens, PEER_TOKEN=TOKENS["peer"], **settings),
            stdout=subprocess.PIPE,
        )
        assert self.process.stdout.readline().startswith(b"listening")
        self.connect()

    def connect(self):
        self.operator = Connection(self.port, "operator")
        self.client = Connection(self.port, "client")

    def kill(self):
        self.process.kill()
        self.process.wait()

    def restart(self, **settings):
        self.kill()
        self.start(**settings)

    def replace_disk(self):
        self.kill()
        self.folder.cleanup()
        os.mkdir(self.folder.name)
        self.start()

    def write(self, volume, first, data):
        self.client.expect(f"WRITE {volume} {first} {len(data)}", data=data)

    def read(self, volume, first, size):
        self.client.expect(f"READ {volume} {first} {size}", f"OK {size}")
        return self.client.stream.read(size + 1)[:-1]

    def folder_size(self):
        total = 0
        for folder, _, names in os.walk(self.folder.name):
            for name in names:
                with contextlib.suppress(FileNotFoundError):  # The store may have just merged it.
                    total += os.path.getsize(os.path.join(folder, name))
        return total

    def status(self, volume):
        self.client.send(f"STATUS {volume}")
        return dict(field.split("=") for field in self.client.reply().split()[1:])


def create(east, west, volume, blocks, block_size):
    for server in (east, west):
        server.operator.expect(f"CREATE {volume} {blocks} {block_size}")
    east.operator.expect(f"PROMOTE {volume}")


def wait_for_room(most_bytes, seconds):
    """Waits until each server's data folder takes no more than its number of bytes."""
    deadline = time.monotonic() + seconds
    while any(server.folder_size() > most for server, most in most_bytes.items()):
        assert time.monotonic() < deadline
        time.sleep(1)


class BusyClients:
    """Four clients that keep writing 1 MiB within a volume's first 32 MiB, for a minute at most."""

    def __init__(self, server, volume):
        self.server, self.volume = server, volume
        self.deadline = time.monotonic() + 60
        self.waits = []

    def __enter__(self):
        pool = ThreadPoolExecutor(4)
        self.clients = [pool.submit(self.keep_writing) for _ in range(4)]
        return self

    def __exit__(self, *_):
        self.deadline = 0
        for client in self.clients:
            client.result()

    def are_writing(self):
        return time.monotonic() < self.deadline

    def keep_writing(self):
        client = Connection(self.server.port, "client")
        while self.are_writing():
            first = random.randint(0, 8192 - 256)
            self.waits.append(client.timed(f"WRITE {self.volume} {first} {MIB}", os.urandom(MIB)))

    def longest_of_next(self, count):
        start = len(self.waits)
        while len(self.waits) < start + count:
            assert self.are_writing()
            time.sleep(0.01)
        return max(self.waits[start:])


@contextlib.contextmanager
def stage(name):
    """Prints how long the code inside took."""
    began = time.monotonic()
    yield
    print(f"{name}: {time.monotonic() - began:.1f} s", flush=True)


def run(*checks):
    """Gives each check two new servers, which have to stop cleanly afterward."""
    for check in checks:
        with Server("east", PORT, PORT + 1) as east, Server("west", PORT + 1, PORT) as west:
            east.start()
            west.start()
            with stage(check.__name__):
                check(east, west)

            for server in (east, west):
                server.process.terminate()
                assert server.process.wait(30) == 0
