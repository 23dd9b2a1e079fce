#!/usr/bin/env python3
"""Keeps and reverts the largest fallbacks on a built server. The test runner sets PROGRAM and PORT."""
import os

from servers import MAX_BLOCK_SIZE, MAX_BLOCKS, MIB, Connection, run


def longest_plan_is_inherited_by_a_reverted_copy(east, west):
    west.operator.expect(f"CREATE torn {MAX_BLOCKS} 512")
    ranges = ",".join(str(block) for block in range(0, MAX_BLOCKS, 2))
    peer = Connection(west.port, "peer")
    report = dict(blocks=MAX_BLOCKS, block_size=512, active="true", writing=ranges)
    peer.meet("torn", f"OK source=caller copy=partial blocks={ranges}", **report)
    peer.expect("BATCH history=- changed=- blocks=0 zeros=-", data=b"x" * 512)
    west.operator.expect("REVERT torn blank:0")
    assert west.status("torn")["writing"] == ranges and west.read("torn", 0, 512) == bytes(512)


def small_machine_keeps_and_reverts_more_than_it_could_hold(east, west):
    west.restart(STET_MEMORY="256M")
    size, first, count = MAX_BLOCK_SIZE, MAX_BLOCKS - 640, 640
    data = os.urandom(4 * MIB)
    west.operator.expect(f"CREATE kept {MAX_BLOCKS} {size}")
    west.operator.expect("PROMOTE kept")
    west.write("kept", first, data * (count // 8))
    west.operator.expect("DEMOTE kept")
    before = west.status("kept")
    version = before["history"]
    west.operator.expect(f"DISCARD kept {version} a:1")

    peer = Connection(west.port, "peer")
    report = dict(blocks=MAX_BLOCKS, block_size=size, active="true", history="a:1", agreed="a:1")
    peer.meet("kept", f"OK source=caller copy=full blocks=0-{MAX_BLOCKS - 1}", **report)
    last = f"{MAX_BLOCKS - 4096}-{MAX_BLOCKS - 1}"
    peer.expect(f"BATCH history=a:1 changed=- blocks={last} zeros={last}")
    west.client.expect("FALLBACK kept", f"OK version={version} replaced=4096")

    west.operator.expect(f"REVERT kept {version}")
    assert west.status("kept") == before
    assert all(west.read("kept", block, 4 * MIB) == data for block in range(first, MAX_BLOCKS, 8))


run(
    longest_plan_is_inherited_by_a_reverted_copy,
    small_machine_keeps_and_reverts_more_than_it_could_hold,
)
