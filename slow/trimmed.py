#!/usr/bin/env python3
"""Kills a server as it trims a filled 1 GiB volume, and then waits for the room to come back.

Run this in an empty folder with 10 GB free, and set PROGRAM and PORT as test/servers.py says.
"""
import os
import random
import sys

sys.path.insert(0, os.path.join(os.path.dirname(__file__), "..", "test"))
from servers import MIB, Connection, create, run, stage, wait_for_room

BLOCKS, SIZE = 262_144, 4096
FIRSTS = range(0, BLOCKS, 1024)
TRIM = f"TRIM vm 0 {BLOCKS * SIZE}"


def piece(first):
    return random.Random(first).randbytes(4 * MIB)


def fill_both(east, west):
    create(east, west, "vm", BLOCKS, SIZE)
    for first in FIRSTS:
        east.write("vm", first, piece(first))
    east.operator.expect("SYNC vm", f"OK sent={BLOCKS} copy=partial")


def kill_a_trim_while_another_volume_is_served(east, west):
    create(east, west, "web", 8, 4)
    trimmer = Connection(east.port, "client")
    trimmer.send(TRIM)
    while east.read("vm", BLOCKS // 3, SIZE) != bytes(SIZE):
        assert east.client.timed("WRITE web 0 4", b"east") < 2
    east.restart()


def sync_just_the_freed_blocks(east, west):
    freed = 0
    for first in FIRSTS:
        was, now = piece(first), east.read("vm", first, 4 * MIB)
        for at in range(0, 4 * MIB, SIZE):
            assert now[at : at + SIZE] in (was[at : at + SIZE], bytes(SIZE))
            freed += now[at : at + SIZE] == bytes(SIZE)
    assert 0 < freed < BLOCKS
    east.operator.expect("SYNC vm", f"OK sent={freed} copy=partial")
    assert all(west.read("vm", first, 4 * MIB) == east.read("vm", first, 4 * MIB) for first in FIRSTS)


def trim_and_sync_the_rest(east, west):
    east.operator.expect("PROMOTE vm")
    east.client.expect(TRIM)
    east.operator.send("SYNC vm")
    assert east.operator.reply().endswith("copy=partial")
    assert all(server.read("vm", first, 4 * MIB) == bytes(4 * MIB) for server in (east, west) for first in FIRSTS)


def killed_trim_is_finished_and_its_room_comes_back(east, west):
    fill_both(east, west)
    under_half = {server: (server.folder_size() - 1) // 2 for server in (east, west)}
    kill_a_trim_while_another_volume_is_served(east, west)
    sync_just_the_freed_blocks(east, west)
    trim_and_sync_the_rest(east, west)
    with stage("the room comes back"):
        wait_for_room(under_half, 280)


run(killed_trim_is_finished_and_its_room_comes_back)
