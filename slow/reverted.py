#!/usr/bin/env python3
"""Kills the source of a 1 GiB repair, and then the target partway through its REVERT.

Run this in an empty folder with 15 GB free, and set PROGRAM and PORT as test/servers.py says.
"""
import os
import sys
import time

sys.path.insert(0, os.path.join(os.path.dirname(__file__), "..", "test"))
from servers import MIB, create, run, stage

BLOCKS = 262_144
PATTERNS = {name: os.urandom(4 * MIB) for name in ("old", "new")}


def piece(name, first):
    return first.to_bytes(4, "big") + PATTERNS[name][4:]


def fill(server, name):
    for first in range(0, BLOCKS, 1024):
        server.write("vm", first, piece(name, first))


def holds(server, name):
    return all(server.read("vm", first, 4 * MIB) == piece(name, first) for first in range(0, BLOCKS, 1024))


def fallback(server):
    """Returns its version and how many blocks were replaced."""
    server.client.send("FALLBACK vm")
    reply = server.client.reply()
    if reply == "OK none":
        return None, 0
    version, replaced = (field.split("=")[1] for field in reply.split()[1:])
    return version, int(replaced)


def kill_source_after_three_quarters(east, west):
    east.operator.send("SYNC vm")
    while fallback(west)[1] < BLOCKS * 3 // 4:
        time.sleep(0.05)
    east.restart()


def kill_during_revert(west, version):
    west.operator.send(f"REVERT vm {version}")
    while fallback(west)[1] > BLOCKS // 2:
        time.sleep(0.05)
    west.restart()
    assert fallback(west)[0] == version and west.status("vm")["missing"] != "-"


def sync_old_bytes_and_write_new(east, west):
    create(east, west, "vm", BLOCKS, 4096)
    fill(east, "old")
    east.operator.expect("SYNC vm", f"OK sent={BLOCKS} copy=partial")
    fill(east, "new")


def revert_while_another_volume_is_served(east, west):
    create(west, east, "web", 8, 4)
    before = west.status("vm")
    kill_source_after_three_quarters(east, west)
    west.operator.send(f"REVERT vm {before['history']}")
    while fallback(west)[0]:
        assert west.client.timed("WRITE web 0 4", b"west") < 2
    assert west.operator.reply() == "OK"
    assert west.status("vm") == before and holds(west, "old")


def finish_a_killed_revert_with_another(east, west):
    before = west.status("vm")
    kill_source_after_three_quarters(east, west)
    kill_during_revert(west, before["history"])
    west.operator.expect(f"REVERT vm {before['history']}")
    assert west.status("vm") == before and holds(west, "old")


def finish_a_killed_revert_with_a_repair(east, west):
    version = west.status("vm")["history"]
    kill_source_after_three_quarters(east, west)
    kill_during_revert(west, version)
    east.operator.send("SYNC vm")
    assert east.operator.reply().endswith("copy=partial")
    assert fallback(west) == (None, 0) and holds(west, "new")


def copy_is_made_whole_after_each_of_three_cut_repairs(east, west):
    """Each REVERT leaves west with the old bytes, so the next repair has them to replace again."""
    sync_old_bytes_and_write_new(east, west)
    with stage("a REVERT"):
        revert_while_another_volume_is_served(east, west)
    with stage("a killed REVERT, and another"):
        finish_a_killed_revert_with_another(east, west)
    with stage("a killed REVERT, and a repair"):
        finish_a_killed_revert_with_a_repair(east, west)


run(copy_is_made_whole_after_each_of_three_cut_repairs)
