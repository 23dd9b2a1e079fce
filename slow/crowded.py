#!/usr/bin/env python3
"""Restarts a server that has the most volumes, each of them active and with the longest history.

Run this in an empty folder, and set PROGRAM and PORT as test/servers.py says.
"""
import os
import sys

sys.path.insert(0, os.path.join(os.path.dirname(__file__), "..", "test"))
from servers import LONGEST_HISTORY, Connection, run

MAX_VOLUMES = 10_000


def restart_ends_the_most_turns_with_the_longest_histories(east, west):
    peer = Connection(west.port, "peer")
    volumes = [f"v{number}" for number in range(MAX_VOLUMES)]
    for volume in volumes:
        west.operator.expect(f"CREATE {volume} 1 1")
        report = dict(blocks=1, block_size=1, history=LONGEST_HISTORY, changed="0")
        peer.meet(volume, "OK source=caller copy=partial blocks=0", **report)
        peer.expect(f"BATCH history={LONGEST_HISTORY} changed=- blocks=0 zeros=0")
        west.operator.expect(f"PROMOTE {volume}")
    west.operator.expect("CREATE one-more 1 1", "ERR too_many")

    west.restart()
    assert all(west.status(volume)["active"] == "false" for volume in volumes)


run(restart_ends_the_most_turns_with_the_longest_histories)
