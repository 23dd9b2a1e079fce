#!/usr/bin/env python3
"""Trims the largest ranges on built servers. The test runner sets PROGRAM and PORT."""
import os

from servers import MAX_BLOCK_SIZE, MAX_BLOCKS, MIB, create, run


def sparse_volume_costs_only_its_data_and_then_one_spare_block(east, west):
    create(east, west, "vm", MAX_BLOCKS, 4096)
    written = range(0, 1_000_000, 1000)
    for block in written:
        east.write("vm", block, os.urandom(4096))
    east.operator.expect("SYNC vm", "OK sent=1000 copy=partial")

    assert east.client.timed(f"TRIM vm 0 {MAX_BLOCKS * 4096}") < 2
    east.operator.expect("SYNC vm", "OK sent=1000 copy=partial")
    assert all(server.read("vm", block, 4096) == bytes(4096) for server in (east, west) for block in written)

    # The next night's trims find nothing to free.
    assert east.client.timed(f"TRIM vm 0 {MAX_BLOCKS * 4096}") < 2
    for block in range(0, 1_000_000, 2500):
        east.client.expect(f"TRIM vm {block} {2000 * 4096}")
    east.operator.expect("SYNC vm", "OK sent=1 copy=partial")


def small_machines_free_more_than_they_could_hold(east, west):
    for server in (east, west):
        server.restart(STET_MEMORY="256M")
    size, first, count = MAX_BLOCK_SIZE, MAX_BLOCKS - 640, 640
    create(east, west, "huge", MAX_BLOCKS, size)
    data = os.urandom(4 * MIB)
    east.write("huge", first, data * (count // 8))
    east.operator.expect("SYNC huge", f"OK sent={count} copy=partial")

    east.client.expect(f"TRIM huge 0 {(MAX_BLOCKS - 1) * size}")
    assert east.client.timed(f"TRIM huge 0 {(MAX_BLOCKS - 1) * size}") < 2
    east.operator.expect("SYNC huge", f"OK sent={count - 1} copy=partial")
    for server in (east, west):
        assert server.read("huge", first, 4 * MIB) == bytes(4 * MIB)
        assert server.read("huge", MAX_BLOCKS - 8, 4 * MIB) == bytes(7 * size) + data[-size:]


run(
    sparse_volume_costs_only_its_data_and_then_one_spare_block,
    small_machines_free_more_than_they_could_hold,
)
