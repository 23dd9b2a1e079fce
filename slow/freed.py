#!/usr/bin/env python3
"""Trims parts of a volume that holds 1 GiB, and waits for their room with no restart or write.

Run this in an empty folder with 5 GB free, and set PROGRAM and PORT as test/servers.py says.
"""
import os
import random
import sys
import time

sys.path.insert(0, os.path.join(os.path.dirname(__file__), "..", "test"))
from servers import MIB, create, run, wait_for_room

SIZE, FIRSTS = 4096, range(0, 262_144, 1024)
trimmed = set()


def piece(first):
    return bytes(4 * MIB) if first in trimmed else random.Random(first).randbytes(4 * MIB)


def half_is_written(east, west):
    create(east, west, "v", 524_288, SIZE)
    for first in FIRSTS:
        east.write("v", first, piece(first))
    time.sleep(70)


def trim_and_wait(server, firsts, least_mib):
    before = server.folder_size()
    took = server.client.timed(f"TRIM v {firsts[0]} {len(firsts) * 4 * MIB}")
    trimmed.update(firsts)
    wait_for_room({server: before - least_mib * MIB}, 280 - took)


def room_at_the_start_comes_back(east, west):
    trim_and_wait(east, FIRSTS[:84], 250)


def room_of_a_small_range_comes_back(east, west):
    trim_and_wait(east, FIRSTS[150:160], 30)


def other_blocks_are_unchanged(east, west):
    assert east.status("v")["active"] == "true"
    assert all(east.read("v", first, 4 * MIB) == piece(first) for first in FIRSTS)


run(half_is_written, room_at_the_start_comes_back, room_of_a_small_range_comes_back, other_blocks_are_unchanged)
