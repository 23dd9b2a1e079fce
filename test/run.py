#!/usr/bin/env python3
"""Runs the built server on real sockets and a real disk. The test runner sets PROGRAM and PORT."""
import os
import socket
import subprocess

PROGRAM = os.environ["PROGRAM"]
PORT = int(os.environ["PORT"])

os.environ["TOKENS"] = "operator:0123456789abcdef"
server = subprocess.Popen([PROGRAM, "--listen", f"127.0.0.1:{PORT}"], stdout=subprocess.PIPE)
try:
    assert server.stdout.readline().startswith(b"listening")
    client = socket.create_connection(("127.0.0.1", PORT), timeout=60)
    client.sendall(b"AUTH 0123456789abcdef\n")
    assert client.recv(99) == b"OK operator\n"
    client.sendall(b"CREATE web 8 2\n")
    assert client.recv(99) == b"OK\n"
    server.terminate()
    assert server.wait(30) == 0
finally:
    server.kill()
