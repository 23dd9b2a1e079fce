#!/usr/bin/env python3
"""Times busy clients' writes while the peer stalls, so it needs a machine that's otherwise quiet.

Run this in an empty folder, and set PROGRAM and PORT as test/servers.py says.
"""
import os
import sys

sys.path.insert(0, os.path.join(os.path.dirname(__file__), "..", "test"))
from servers import MIB, BusyClients, Connection, create, run


def stalled_peer_holds_no_write_for_long(east, west):
    create(east, west, "web", 8, 4)
    create(east, west, "vm", 32768, 4096)
    east.write("vm", 0, os.urandom(4 * MIB) * 32)
    report = west.status("vm")
    with BusyClients(east, "vm") as clients:
        peer = Connection(east.port, "peer")
        peer.meet("vm", "OK source=server copy=partial blocks=0-32767", **report)
        for _ in range(6):
            assert peer.reply().startswith("BATCH")
            peer.stream.read(4 * MIB)
            peer.send("OK")

        # This undoes all that the repair has gained, if the clients haven't yet.
        east.write("vm", 0, bytes(24 * MIB))
        assert clients.longest_of_next(8) > 1
        assert east.client.timed("WRITE web 0 4", b"east") < 1

        peer.stream.close()
        clients.longest_of_next(8)
        assert clients.longest_of_next(40) < 1
        assert max(clients.waits) < 2


run(stalled_peer_holds_no_write_for_long)
