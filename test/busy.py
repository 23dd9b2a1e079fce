#!/usr/bin/env python3
"""Repairs a volume on built servers while clients keep writing. The test runner sets PROGRAM and PORT."""
import os

from servers import MIB, BusyClients, create, run


def repair_ends_while_busy_clients_write(east, west):
    for caller in (east, west):
        volume = f"vm-{caller.name}"
        create(east, west, volume, 32768, 4096)
        east.write(volume, 0, os.urandom(4 * MIB) * 32)
        with BusyClients(east, volume) as clients:
            caller.operator.send(f"SYNC {volume}")
            reply = caller.operator.reply()
            assert reply.startswith("OK") and clients.are_writing(), reply
            assert int(reply.split()[1].split("=")[1]) <= 131072, reply
            assert west.status(volume)["missing"] == "-"

        caller.operator.send(f"SYNC {volume}")
        assert caller.operator.reply().startswith("OK")
        for first in range(0, 32768, 1024):
            assert west.read(volume, first, 4 * MIB) == east.read(volume, first, 4 * MIB)


run(repair_ends_while_busy_clients_write)
