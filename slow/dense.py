#!/usr/bin/env python3
"""Writes every block of a 4 GiB volume, and repairs the other copy from it.

Run this in an empty folder with 25 GB free, and set PROGRAM and PORT as test/servers.py says.
"""
import os
import sys

sys.path.insert(0, os.path.join(os.path.dirname(__file__), "..", "test"))
from servers import MAX_BLOCKS, MIB, create, run, stage

PATTERN = os.urandom(4 * MIB)


def piece(first):
    return first.to_bytes(4, "big") + PATTERN[4:]


def filled_volume_crosses_whole(east, west):
    create(east, west, "dense", MAX_BLOCKS, 4096)
    with stage("one write fills the volume"):
        east.client.send(f"WRITE dense 0 {MAX_BLOCKS * 4096}")
        for first in range(0, MAX_BLOCKS, 1024):
            east.client.stream.write(piece(first))
        east.client.stream.flush()
        assert east.client.reply() == "OK"

    with stage("the map has every block"):
        assert east.status("dense")["changed"] == f"0-{MAX_BLOCKS - 1}"

    with stage("every block crosses"):
        east.operator.expect("SYNC dense", f"OK sent={MAX_BLOCKS} copy=partial")

    with stage("the repaired copy reads back"):
        for first in range(0, MAX_BLOCKS, 1024):
            assert west.read("dense", first, 4 * MIB) == piece(first)


run(filled_volume_crosses_whole)
