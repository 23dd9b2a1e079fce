#!/usr/bin/env python3
"""Trims four filled volumes of 2 GiB, and repairs them all at once, with and without a kill.

Run this in an empty folder with 40 GB free, and set PROGRAM and PORT as test/servers.py says.
"""
import os
import sys
import time

sys.path.insert(0, os.path.join(os.path.dirname(__file__), "..", "test"))
from servers import MAX_BLOCK_SIZE, MIB, Connection, create, run, stage

VOLUMES = ["v0", "v1", "v2", "v3"]
BLOCKS = 4096


def fill_and_trim(east, west):
    for volume in VOLUMES:
        create(east, west, volume, BLOCKS, MAX_BLOCK_SIZE)
    for volume in VOLUMES:
        east.connect()
        for first in range(0, BLOCKS, 8):
            east.write(volume, first, os.urandom(4 * MIB))
        east.operator.expect(f"SYNC {volume}", f"OK sent={BLOCKS} copy=partial")
    for volume in VOLUMES:
        east.client.expect(f"TRIM {volume} 0 {BLOCKS * MAX_BLOCK_SIZE}")


def begin_syncs(server):
    operators = [Connection(server.port, "operator") for _ in VOLUMES]
    for operator, volume in zip(operators, VOLUMES):
        operator.send(f"SYNC {volume}")
    return operators


def expect_zeros(server):
    server.connect()  # A server closes a connection that's idle for five minutes.
    for volume in VOLUMES:
        assert all(server.read(volume, first, 4 * MIB) == bytes(4 * MIB) for first in range(0, BLOCKS, 8))


def all_cross_at_once(east, west):
    fill_and_trim(east, west)
    with stage("the zeros cross"):
        replies = [operator.reply() for operator in begin_syncs(east)]
    assert replies == [f"OK sent={BLOCKS} copy=partial"] * len(VOLUMES), replies
    expect_zeros(west)


def all_resume_after_a_kill(east, west):
    fill_and_trim(east, west)
    operators = begin_syncs(east)
    time.sleep(20)
    east.restart()
    replies = [operator.reply() for operator in begin_syncs(east)]
    assert all(reply.startswith("OK") for reply in replies), replies
    expect_zeros(west)


run(all_cross_at_once, all_resume_after_a_kill)
