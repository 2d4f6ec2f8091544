#!/usr/bin/env python3
"""Sends files that end partway through a line. A scene can't close just its sending side."""
import os
import socket
import subprocess

PORT = int(os.environ["PORT"])


def replies_to(file):
    """Sends the file, closes the sending side, and returns the first line of each reply."""
    with socket.create_connection(("127.0.0.1", PORT), timeout=60) as connection:
        connection.sendall(file)
        connection.shutdown(socket.SHUT_WR)
        replies = connection.makefile(encoding="utf-8").read().split("\n\n")
    return [reply.splitlines()[0] for reply in replies[1:-1]]


def codes_for(file):
    return ["OK" if reply.startswith("OK") else reply.split(":")[0] for reply in replies_to(file)]


command = [os.environ["PROGRAM"], "--listen", f"127.0.0.1:{PORT}", "--data", "data"]
server = subprocess.Popen(command, stdout=subprocess.PIPE)
try:
    assert server.stdout.readline().startswith(b"listening on")
    assert codes_for(b"NEW gate\n") == ["OK"]
    codes = codes_for(b"OPEN gate\nTIMBER sill head east mark up on ground")
    assert codes == ["OK", "ERR cut"], codes
    assert replies_to(b"OPEN gate\nPIECES\n")[1] == "OK 0 pieces"
finally:
    server.kill()
