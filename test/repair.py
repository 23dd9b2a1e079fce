#!/usr/bin/env python3
"""Repairs the largest volumes on built servers. The test runner sets PROGRAM and PORT."""
import os
import random

from servers import LONGEST_HISTORY, MAX_BLOCK_SIZE, MAX_BLOCKS, MIB, Connection, create, run


def repair_survives_a_kill_while_writes_continue(east, west):
    blocks, size = 16384, 4096
    create(east, west, "web", blocks, size)
    image = bytearray(os.urandom(blocks * size))
    east.write("web", 0, image)

    def scribble():
        block, data = random.randrange(blocks), os.urandom(size)
        east.write("web", block, data)
        image[block * size : (block + 1) * size] = data

    west.operator.send("SYNC web")
    while west.status("web")["history"] == "-":
        scribble()
    west.restart()

    east.operator.send("SYNC web")
    for _ in range(200):
        scribble()
    assert east.operator.reply().startswith("OK")
    east.operator.send("SYNC web")
    assert east.operator.reply().startswith("OK")
    assert b"".join(west.read("web", first, 4 * MIB) for first in range(0, blocks, 1024)) == image


def repair_far_end_of_largest_volume(east, west):
    """Makes the volume "huge", and returns the bytes of its last 16 blocks."""
    create(east, west, "huge", MAX_BLOCKS, MAX_BLOCK_SIZE)
    data = os.urandom(8 * MIB)
    east.write("huge", MAX_BLOCKS - 16, data)
    west.operator.expect("SYNC huge", "OK received=16 copy=partial")
    return data


def largest_volume_is_repaired_at_its_far_end(east, west):
    data = repair_far_end_of_largest_volume(east, west)
    assert west.read("huge", MAX_BLOCKS - 8, 4 * MIB) == data[4 * MIB :]


def one_read_covers_the_most_blocks(east, west):
    create(east, west, "fine", MAX_BLOCKS, 4)
    east.write("fine", MAX_BLOCKS - 1, b"last")
    assert east.read("fine", 0, 4 * MIB) == bytes(4 * MIB - 4) + b"last"


def longest_report_gets_its_plan(east, west):
    create(east, west, "ragged", MAX_BLOCKS, 512)
    ranges = ",".join(f"{first}-{first + 1}" for first in range(0, MAX_BLOCKS - 1, 3))
    report = dict(blocks=MAX_BLOCKS, block_size=512, history=LONGEST_HISTORY, changed=ranges, writing=ranges)
    Connection(west.port, "peer").meet("ragged", f"OK source=caller copy=partial blocks={ranges}", **report)
    report.update(discards="blank:0", missing=ranges)
    Connection(west.port, "peer").meet("ragged", f"OK source=server copy=partial blocks={ranges}", **report)


def new_disk_gets_a_full_copy_of_the_largest_volume(east, west):
    repair_far_end_of_largest_volume(east, west)
    west.replace_disk()
    west.operator.expect(f"CREATE huge {MAX_BLOCKS} {MAX_BLOCK_SIZE}")
    west.operator.expect("SYNC huge", f"OK received={MAX_BLOCKS} copy=full")
    first = MAX_BLOCKS - 20
    assert west.read("huge", first, 4 * MIB) == east.read("huge", first, 4 * MIB)


def small_machine_erases_more_discarded_blocks_than_it_could_hold(east, west):
    west.restart(STET_MEMORY="256M")
    create(east, west, "lost", 1024, MAX_BLOCK_SIZE)
    east.write("lost", 1023, os.urandom(MAX_BLOCK_SIZE))
    west.operator.expect("PROMOTE lost")
    west.write("lost", 0, os.urandom(4 * MIB) * 80)
    west.operator.expect("DEMOTE lost")
    west.operator.expect(f"DISCARD lost {west.status('lost')['history']} {east.status('lost')['history']}")
    east.operator.expect("SYNC lost", "OK sent=641 copy=partial")
    assert west.read("lost", 632, 4 * MIB) == bytes(4 * MIB)


def small_machine_takes_the_largest_batch_of_zeros_from_any_caller(east, west):
    west.restart(STET_MEMORY="256M")
    for size in (64 << 10, 300_000):
        volume, written = f"lost-{size}", 256 * MIB // size
        west.operator.expect(f"CREATE {volume} 4096 {size}")
        west.operator.expect(f"PROMOTE {volume}")
        west.write(volume, 0, os.urandom(size) * written)
        west.operator.expect(f"DEMOTE {volume}")
        west.operator.expect(f"DISCARD {volume} {west.status(volume)['history']} a:1")

        peer = Connection(west.port, "peer")
        report = dict(blocks=4096, block_size=size, active="true", history="a:1", agreed="a:1")
        peer.meet(volume, "OK source=caller copy=full blocks=0-4095", **report)
        peer.expect("BATCH history=a:1 changed=- blocks=0-4095 zeros=1-4095", data=b"x" * size)
        assert west.read(volume, 0, 2 * size) == b"x" * size + bytes(size)
        assert west.read(volume, written - 1, size) == bytes(size)


run(
    repair_survives_a_kill_while_writes_continue,
    largest_volume_is_repaired_at_its_far_end,
    one_read_covers_the_most_blocks,
    longest_report_gets_its_plan,
    new_disk_gets_a_full_copy_of_the_largest_volume,
    small_machine_erases_more_discarded_blocks_than_it_could_hold,
    small_machine_takes_the_largest_batch_of_zeros_from_any_caller,
)
