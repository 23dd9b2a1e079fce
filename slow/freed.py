#!/usr/bin/env python3
"""Trims parts of a volume that holds 1 GiB, and waits for their room with no restart or write.

Run this in an empty folder with 5 GB free, and set PROGRAM and PORT as test/servers.py says.
"""
import os
import random
import sys
import time

sys.path.insert(0, os.path.join(os.path.dirname(__file__), "..", "test"))
from servers import MIB, create, run, stage, wait_for_room

SIZE, FIRSTS = 4096, range(0, 262_144, 1024)


def piece(first):
    return random.Random(first).randbytes(4 * MIB)


def trim_and_wait(server, firsts, least_mib):
    before = server.folder_size()
    took = server.client.timed(f"TRIM v {firsts[0]} {len(firsts) * 4 * MIB}")
    wait_for_room({server: before - least_mib * MIB}, 280 - took)


def room_comes_back_and_other_blocks_are_unchanged(east, west):
    create(east, west, "v", 524_288, SIZE)
    for first in FIRSTS:
        east.write("v", first, piece(first))
    time.sleep(70)

    start, middle = FIRSTS[:84], FIRSTS[150:160]
    with stage("the room at the start comes back"):
        trim_and_wait(east, start, 250)
    with stage("the room of a small range comes back"):
        trim_and_wait(east, middle, 30)

    assert east.status("v")["active"] == "true"
    for first in FIRSTS:
        expected = bytes(4 * MIB) if first in start or first in middle else piece(first)
        assert east.read("v", first, 4 * MIB) == expected


run(room_comes_back_and_other_blocks_are_unchanged)
