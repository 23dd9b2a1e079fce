#!/usr/bin/env python3
"""Runs two built servers on real sockets and a real disk. The test runner sets PROGRAM and PORT."""
import contextlib
import os
import random
import socket
import subprocess
import time
from concurrent.futures import ThreadPoolExecutor

PROGRAM = os.environ["PROGRAM"]
PORT = int(os.environ["PORT"])
TOKENS = {role: os.urandom(16).hex() for role in ("operator", "client", "peer")}
MAX_BLOCKS = MIB = 1 << 20
MAX_BLOCK_SIZE = 512 << 10
LONGEST_HISTORY = ",".join(f"{turn:032}:{(1 << 62) - 255 + turn}" for turn in range(256))


class Connection:
    def __init__(self, port, role):
        self.stream = socket.create_connection(("127.0.0.1", port), timeout=300).makefile("rwb")
        self.expect(f"AUTH {TOKENS[role]}", f"OK {role}")

    def send(self, line, data=b""):
        self.stream.write(line.encode() + b"\n" + data)
        self.stream.flush()

    def reply(self):
        return self.stream.readline().decode().strip()

    def expect(self, line, expected="OK", data=b""):
        self.send(line, data)
        reply = self.reply()
        assert reply == expected, f"{line[:80]} gave {reply[:200]}"


class Server:
    def __init__(self, name, port, peer_port):
        self.name, self.port, self.peer_port = name, port, peer_port
        self.process = None

    def __enter__(self):
        return self

    def __exit__(self, *_):
        if self.process:
            self.kill()

    def start(self, **settings):
        tokens = ",".join(f"{role}:{token}" for role, token in TOKENS.items())
        self.process = subprocess.Popen(
            [PROGRAM, "--listen", f"127.0.0.1:{self.port}", "--peer", f"127.0.0.1:{self.peer_port}"],
            env=dict(os.environ, DATA=self.name, TOKENS=tokens, PEER_TOKEN=TOKENS["peer"], **settings),
            stdout=subprocess.PIPE,
        )
        assert self.process.stdout.readline().startswith(b"listening")
        self.connect()

    def connect(self):
        self.operator = Connection(self.port, "operator")
        self.client = Connection(self.port, "client")

    def kill(self):
        self.process.kill()
        self.process.wait()

    def write(self, volume, first, data):
        self.client.expect(f"WRITE {volume} {first} {len(data)}", data=data)

    def read(self, volume, first, size):
        self.client.expect(f"READ {volume} {first} {size}", f"OK {size}")
        return self.client.stream.read(size + 1)[:-1]

    def folder_size(self):
        total = 0
        for folder, _, names in os.walk(self.name):
            for name in names:
                with contextlib.suppress(FileNotFoundError):  # The store may have just merged it.
                    total += os.path.getsize(os.path.join(folder, name))
        return total

    def status(self, volume):
        self.client.send(f"STATUS {volume}")
        return dict(field.split("=") for field in self.client.reply().split()[1:])


def create(east, west, volume, blocks, block_size):
    for server in (east, west):
        server.operator.expect(f"CREATE {volume} {blocks} {block_size}")
    east.operator.expect(f"PROMOTE {volume}")


def repair_survives_a_kill_while_writes_continue(east, west):
    blocks, size = 16384, 4096
    create(east, west, "web", blocks, size)
    image = bytearray(os.urandom(blocks * size))
    east.write("web", 0, image)

    def scribble():
        block, data = random.randrange(blocks), os.urandom(size)
        east.write("web", block, data)
        image[block * size : (block + 1) * size] = data

    west.operator.send("SYNC web")
    while west.status("web")["history"] == "-":
        scribble()
    west.kill()
    west.start()

    east.operator.send("SYNC web")
    for _ in range(200):
        scribble()
    assert east.operator.reply().startswith("OK")
    east.operator.send("SYNC web")
    assert east.operator.reply().startswith("OK")
    assert b"".join(west.read("web", first, 4 * MIB) for first in range(0, blocks, 1024)) == image


def timed_write(client, volume, first, data):
    began = time.monotonic()
    client.expect(f"WRITE {volume} {first} {len(data)}", data=data)
    return time.monotonic() - began


class BusyClients:
    """Four clients that keep writing 1 MiB within a volume's first 32 MiB, for a minute at most."""

    def __init__(self, server, volume):
        self.server, self.volume = server, volume
        self.deadline = time.monotonic() + 60
        self.waits = []

    def __enter__(self):
        pool = ThreadPoolExecutor(4)
        self.clients = [pool.submit(self.keep_writing) for _ in range(4)]
        return self

    def __exit__(self, *_):
        self.deadline = 0
        for client in self.clients:
            client.result()

    def are_writing(self):
        return time.monotonic() < self.deadline

    def keep_writing(self):
        client = Connection(self.server.port, "client")
        while self.are_writing():
            first = random.randint(0, 8192 - 256)
            self.waits.append(timed_write(client, self.volume, first, os.urandom(MIB)))

    def longest_of_next(self, count):
        start = len(self.waits)
        while len(self.waits) < start + count:
            assert self.are_writing()
            time.sleep(0.01)
        return max(self.waits[start:])


def largest_volume_is_repaired_at_its_far_end(east, west):
    create(east, west, "huge", MAX_BLOCKS, MAX_BLOCK_SIZE)
    data = os.urandom(8 * MIB)
    east.write("huge", MAX_BLOCKS - 16, data)
    west.operator.expect("SYNC huge", "OK received=16 copy=partial")
    assert west.read("huge", MAX_BLOCKS - 8, 4 * MIB) == data[4 * MIB :]


def one_read_covers_the_most_blocks(east, west):
    create(east, west, "fine", MAX_BLOCKS, 4)
    east.write("fine", MAX_BLOCKS - 1, b"last")
    assert east.read("fine", 0, 4 * MIB) == bytes(4 * MIB - 4) + b"last"


def longest_report_gets_its_plan(east, west):
    create(east, west, "ragged", MAX_BLOCKS, 512)
    ranges = ",".join(f"{first}-{first + 1}" for first in range(0, MAX_BLOCKS - 1, 3))
    Connection(west.port, "peer").expect(
        f"MEET ragged blocks={MAX_BLOCKS} block_size=512 active=false discards=false"
        f" history={LONGEST_HISTORY} agreed=blank:0 changed={ranges} writing={ranges} missing=-",
        f"OK source=caller copy=partial blocks={ranges}",
    )
    Connection(west.port, "peer").expect(
        f"MEET ragged blocks={MAX_BLOCKS} block_size=512 active=false discards=blank:0"
        f" history={LONGEST_HISTORY} agreed=blank:0 changed={ranges} writing={ranges} missing={ranges}",
        f"OK source=server copy=partial blocks={ranges}",
    )


def new_disk_gets_a_full_copy_of_the_largest_volume(east, west):
    west.kill()
    west.name = "new-disk"
    west.start()
    west.operator.expect(f"CREATE huge {MAX_BLOCKS} {MAX_BLOCK_SIZE}")
    west.operator.expect("SYNC huge", f"OK received={MAX_BLOCKS} copy=full")
    first = MAX_BLOCKS - 20
    assert west.read("huge", first, 4 * MIB) == east.read("huge", first, 4 * MIB)


def small_machine_erases_more_discarded_blocks_than_it_could_hold(east, west):
    west.kill()
    west.start(STET_MEMORY="256M")
    create(east, west, "lost", 1024, MAX_BLOCK_SIZE)
    east.write("lost", 1023, os.urandom(MAX_BLOCK_SIZE))
    west.operator.expect("PROMOTE lost")
    west.write("lost", 0, os.urandom(4 * MIB) * 80)
    west.operator.expect("DEMOTE lost")
    west.operator.expect(f"DISCARD lost {west.status('lost')['history']} {east.status('lost')['history']}")
    east.operator.expect("SYNC lost", "OK sent=641 copy=partial")
    assert west.read("lost", 632, 4 * MIB) == bytes(4 * MIB)


def small_machine_takes_the_largest_batch_of_zeros_from_any_caller(east, west):
    for size in (64 << 10, 300_000):
        volume, written = f"lost-{size}", 256 * MIB // size
        west.operator.expect(f"CREATE {volume} 4096 {size}")
        west.operator.expect(f"PROMOTE {volume}")
        west.write(volume, 0, os.urandom(size) * written)
        west.operator.expect(f"DEMOTE {volume}")
        west.operator.expect(f"DISCARD {volume} {west.status(volume)['history']} a:1")

        peer = Connection(west.port, "peer")
        peer.expect(
            f"MEET {volume} blocks=4096 block_size={size} active=true discards=false"
            " history=a:1 agreed=a:1 changed=- writing=- missing=-",
            "OK source=caller copy=full blocks=0-4095",
        )
        peer.expect("BATCH history=a:1 changed=- blocks=0-4095 zeros=1-4095", data=b"x" * size)
        assert west.read(volume, 0, 2 * size) == b"x" * size + bytes(size)
        assert west.read(volume, written - 1, size) == bytes(size)


def run(*checks):
    with Server("east", PORT, PORT + 1) as east, Server("west", PORT + 1, PORT) as west:
        east.start()
        west.start()
        for check in checks:
            began = time.monotonic()
            check(east, west)
            print(f"{check.__name__}: {time.monotonic() - began:.1f} s", flush=True)

        for server in (east, west):
            server.process.terminate()
            assert server.process.wait(30) == 0


if __name__ == "__main__":
    run(
        repair_survives_a_kill_while_writes_continue,
        largest_volume_is_repaired_at_its_far_end,
        one_read_covers_the_most_blocks,
        longest_report_gets_its_plan,
        new_disk_gets_a_full_copy_of_the_largest_volume,
        small_machine_erases_more_discarded_blocks_than_it_could_hold,
        small_machine_takes_the_largest_batch_of_zeros_from_any_caller,
    )
